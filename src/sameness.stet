// Every answer to "is this the same file?" that a scan relies on.
//
// No one fact settles it. Copies from one disc can share a size and a time, a new file often gets
// the inode of one that was just removed, and FAT renumbers its inodes. So each question asks for
// as much as a wrong answer would cost:
//
// Is it the file that the last update recorded?
// - `Record.of_lookalike`: it has the size and time, so other contents may be damage.
// - `Record.looks_untouched`: a quick scan needn't read it.
// - `Record.is_surely_untouched`: it's held to that record, though its folder was renamed.
// - `existed_when_recorded`, `is_unedited_since`: it may be held to it, though it was itself moved.
//
// Is it what this scan found a moment ago?
// - `Sighting.is_of_same_thing`: a later walk has nothing to add at that path.
// - `is_as_listed`, `has_left`: what's opened is what was listed, or else its failure doesn't
//   count.
// - `Twin`: it was moved meanwhile, and gets the same verdict in both places.
//
// Is it another name of a file that this scan has found?
// - `Linked.is_surely_same`: it's a hard link, and needn't be read.
// - `are_alike`: it's been read, and is a hard link all the same.
//
// whereabouts.stet and sources.stet only guess where a file went, since they check what they read.
import file_details
import file_trees { WalkEntry }
import io
import system { FileKind, FileTime, Stat }
import unix { Metadata }
import ./clocks { is_change_time_unique, is_coarse, may_be_since, time_of_creation }
import ./contents { Checksum }
import ./trees { Entry, File, Time, last_name }

// Two names with one identity at the same moment are of the same file.
pub data Identity { device: Int, inode: Int }

pub fn Identity.of(found: Metadata) -> Identity {
  Identity { device: found.device, inode: found.inode }
}

pub fn Identity.of_stat(found: Stat) -> Identity {
  Identity { device: found.device, inode: found.inode }
}

// A recorded file, and the path that it had.
pub data Record { path: Str, file: read File }

// Returns the entry's record, if it has the file's size and modification time.
pub fn Record.of_lookalike(entry: Entry, metadata: Metadata) -> Record? {
  from entry

  :file(file) = entry.kind else return none
  if file.contents.size != metadata.size or entry.modified != metadata.modified { return none }
  Record { path: entry.path, file }
}

// Some file systems renumber their inodes at each mount, so the last name has to match too.
pub fn Record.looks_untouched(self, path: Str, metadata: Metadata) -> Bool {
  @file.inode == metadata.inode
    and @file.changed == metadata.changed
    and last_name(@path) == last_name(path)
}

// Returns whether it's of this very file, of which at most the folder has been renamed.
pub fn Record.is_surely_untouched(self, path: Str, metadata: Metadata) -> Bool {
  @looks_untouched(path, metadata)
    and is_change_time_unique(@file.changed, Time(metadata.modified), @file.standing)
}

// Tells the recorded file from a new one with its inode, where the file system keeps times of
// creation.
pub fn existed_when_recorded(file: io.File, was: File) -> Bool {
  time_of_creation(file) is some(created) and created <= was.changed
}

// The entry's file was there when this record was made, and wasn't edited as the scan read it.
pub fn is_unedited_since(was: File, top: io.Folder, entry: Entry) -> Bool {
  file = top.open(entry.path)
  existed_when_recorded(file, was) and file.stat().modified == entry.modified
}

// What a walk found at a path.
pub data Sighting { identity: Identity, changed: FileTime, is_folder: Bool, names: Int }

pub fn Sighting.of(metadata: Metadata) -> Sighting {
  is_folder = metadata.kind is :folder
  Sighting {
    identity: Identity.of(metadata),
    changed: metadata.changed,
    is_folder,
    names: if is_folder { 1 } else { metadata.links },
  }
}

// FAT may renumber its inodes at any time, and is known by its coarse clock.
pub fn Sighting.is_of_same_thing(self, other: Sighting) -> Bool {
  @is_folder == other.is_folder
    and (@identity == other.identity or (@changed == other.changed and is_coarse(@changed)))
}

pub fn is_as_listed(file: io.File, listed: Metadata) -> Bool { file.stat().inode == listed.inode }

// Returns whether the path is known to lead to something else now, or to nothing.
pub fn has_left(top: io.Folder, path: Str, identity: Identity, kind: FileKind) -> Bool {
  now = file_details.metadata_in(top, path) catch e {
    return e.reason is :missing | :not_folder | :link
  }

  now is not some(metadata) or Identity.of(metadata) != identity or metadata.kind != kind
}

// What a file has in common with itself, when one scan finds it in two places.
pub data Twin { inode: Int, holds: Checksum, modified: Time }

// What had an inode with several names. `index` is its first entry in the tree, and it was last
// examined just after `seen`.
pub data Linked { index: Size, changed: FileTime, seen: Moment }

// Returns whether its times show that what has the inode now already had it then.
pub fn Linked.is_surely_same(self, found: WalkEntry, metadata: Metadata) -> Bool {
  if metadata.changed == @changed and not may_be_since(@changed, @seen) { return true }
  if metadata.kind is not :file { return false }
  file = file_trees.open_entry(found) else return false
  if not is_as_listed(file, metadata) { return false }
  created = (time_of_creation(file) catch _ { none }) else return false
  created <= @changed and not may_be_since(created, @seen)
}

// The two hold the same, and were written at the same time.
pub fn are_alike(one: Entry, other: Entry) -> Bool {
  one.modified == other.modified
    and if one.kind is :file(_) {
      one.checksum() == other.checksum()
    } else {
      one.kind == other.kind
    }
}
