// Records the damage that an update only meets after its scan, as it reads blocks or copies.
import io
import ./contents { BlockSize, Checksum, Contents }
import ./locations
import ./trees { Drive, Entry }

// Records what these files hold, if they've decayed, so that they're still known after a rename.
pub fn note_damage(edit drive: Drive, paths: Set<Text>, block_size: BlockSize) {
  claim drive.is_same_but_for_new_damage(old drive)

  // No other file is touched.
  claim every at, was in (old drive).tree.entries {
    paths.has(was.first_name()) or drive.tree.entries[at] == was
  }

  for index in 0..drive.tree.entries.size {
    entry = drive.tree.entries[index]
    if entry.is_damaged() or not paths.has(entry.first_name()) { continue }

    // One that can't be read has been named all the same, and its record stays as it is.
    holds = decayed_checksum(drive, entry, block_size) catch _ { none }
    if holds is some(checksum) and edit drive.tree.entries[index].kind is :file(file) {
      file.standing = :damaged_to(checksum)
    }
  }
}

// Returns none if the file is as recorded, or has been edited.
fn decayed_checksum(drive: Drive, entry: Entry, block_size: BlockSize) -> Checksum? {
  claim if succeeds and result is some(holds) {
    holds != entry.checksum() and last Contents.read returned found and found.checksum == holds
  }

  claim if succeeds and result is not none {
    last io.File.stat returned stat
      and stat.modified == entry.modified
      and entry.kind is :file(was)
      and stat.size == was.contents.size
  }

  :file(was) = entry.kind else return none
  file = locations.open(drive).open(entry.path)
  found = Contents.read(file, was.contents.size, block_size)
  stat = file.stat()
  is_edited = stat.size != was.contents.size or stat.modified != entry.modified
  if is_edited or found.checksum == was.contents.checksum { none } else { found.checksum }
}
