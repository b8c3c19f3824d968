// How much a spread may put in each of its folders.
import cli
import file_details
import ./locations
import ./report { Refusal, shown }

// Returns each folder's room in KiB.
pub fn of(into: [cli.File], sizes: [Text]) -> List<Int> {
  if sizes.is_empty() { return free_rooms(into) }
  if sizes.size != into.size {
    fail Refusal { message: "give one --room for each --into, or none" }
  }

  sizes.map(size => {
    parse_kib(size) else fail Refusal {
      message: "{shown(size)} isn't a size, which is a whole number with K, M or G",
    }
  })
}

// Folders on one file system share its room. A piece goes to the first folder that it fits in, so
// that's the same as the first of them having it all.
fn free_rooms(into: [cli.File]) -> List<Int> {
  var rooms = List<Int>(), devices = Set<Int>()
  for folder in into {
    nearest = locations.open_nearest(folder)
    free = match Disk.free_space(nearest.handle) {
      :ok(bytes) => bytes
      :failed(reason) => fail Refusal {
        message: "the free space for {shown(folder.text())} can't be told, so give --room: {reason}",
      }
    }

    device = file_details.metadata_of(nearest).device
    usable = free.mul_div(95, 100, :floor) else never
    rooms.push(if devices.has(device) { 0 } else { usable / 1024 })
    devices.add(device)
  }

  rooms
}

fn parse_kib(size: Str) -> Int? {
  for (unit, kib) in [("K", 1), ("M", 1 << 10), ("G", 1 << 20)] {
    if size.strip_suffix(unit) is some(digits) {
      return (try digits.parse_digits(10)).checked_mul(kib)
    }
  }

  none
}

expect ["0K", "10K", "3M", "2G"].map(size => parse_kib(size)) == [0, 10, 3072, 2_097_152]
expect parse_kib(each("", "K", "4096", "4k", "4KB", "1.5M", "-4K", "+4K", "4 K", "1T")) is none
expect parse_kib("9999999999999G") is none
