// Changes that a test makes to the files on the simulated machine.
import file_details
import io
import random
import system { FileTime }
import server/scenarios { main_host, wait }

// Returns this many bytes, in blocks that no other seed's have.
pub fn noise(seed: Int, size: Size) -> List<u8> {
  var rng = random.new(seed)
  List.filled_by(size, _ => u8(rng.below(256)))
}

pub fn on_disk(change: fn()) { main_host().run_function(change) }

// The person at the keyboard isn't kept out by a mode, though the program is.
pub fn as_root(change: fn()) {
  main_host().edit_disk(disk => { disk.ignores_modes = true })
  change()
  main_host().edit_disk(disk => { disk.ignores_modes = false })
}

// Writes a file a little later than anything that's happened so far.
pub fn put(path: Str, contents: [u8]) {
  wait(1s)
  main_host().edit_disk(disk => disk.write_file(path, contents))
}

// Writes a file and gives it the time that all such files have, as a copy from a disc would.
pub fn put_dated(path: Str, contents: [u8]) {
  put(path, contents)
  noon = FileTime.from_seconds(1_775_044_800)
  on_disk(() => file_details.set_metadata(io.Folder.open_to_edit("."), path, modified: noon))
}

pub fn move(from: Str, to: Str) { on_disk(() => io.Folder.open_to_edit(".").rename(from, to)) }

// Removes everything from a drive, as if it weren't mounted.
pub fn wipe(drive: Str) {
  as_root(
    () => on_disk(
      () => for name in io.list_names("./{drive}") { io.remove_tree("./{drive}/{name}") }
    )
  )
}

// Changes a byte of a file, and leaves its size and modification time.
pub fn decay(path: Path, at: Size) {
  on_disk(() => {
    file = io.open_to_write(path)
    time = file.stat().modified
    byte = file.read_exact(at, 1) else panic("past the end")
    file.write_at(at, [~byte[0]])
    file_details.set_times(path, time, time)
  })
}

// Changes what a file holds, with nothing written to it, so that none of its times moves.
pub fn decay_silently(path: Str, contents: [u8]) {
  main_host().edit_disk(disk => { disk.files[path] = contents })
}
