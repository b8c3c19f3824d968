// What's known of the clocks that file systems stamp their files by.
import io
import system { FileTime }
import unix { FileInfo }
import ./trees { Standing, Time }

// How far Linux's times for files may lag behind the clock.
pub const kernel_tick = 10ms

// The coarsest clock that a file system has, which is FAT's.
pub const coarsest_tick = 2s

// FAT's clocks go in steps of 10 ms or more.
pub fn is_coarse(time: FileTime) -> Bool { time.subsecond_nanos % 10_000_000 == 0 }

// Returns whether something that has happened since this moment could have got this time.
pub fn may_be_since(time: FileTime, moment: Moment) -> Bool {
  tick = if is_coarse(time) { coarsest_tick } else { kernel_tick }
  FileTime.of(moment - tick) <= time <= FileTime.of(Clock.now() + tick)
}

// Whether a later file with the same inode would have another time of change. With a coarse clock,
// that needs the tick to have passed. FAT also gives the modification time as the time of change,
// so a copy can have any.
pub fn is_change_time_unique(changed: Time, modified: Time, standing: Standing) -> Bool {
  not is_coarse(changed) or (standing is :settled and changed != modified)
}

// Returns none if the file system doesn't say.
pub fn time_of_creation(file: io.File) -> FileTime? {
  match FileInfo.id_of(file.handle) {
    :ok(found) => FileTime.from_nanos(try found.created)
    :unsupported => none
    :failed(reason) => fail file.error(reason)
  }
}
