// Tells another name of a file that a scan has found from a new file with the same inode.
//
// A file may be removed at any moment of a scan, and the next one that's made often gets its inode.
import file_trees { WalkEntry }
import system { FileTime }
import unix { Metadata }
import ./clocks { may_be_since, time_of_creation }

// What had an inode with several names. `index` is its first entry in the tree, and it was last
// examined just after `seen`.
pub data Linked { index: Size, changed: FileTime, seen: Moment }

// Returns whether its times show that what has the inode now already had it then.
pub fn Linked.is_surely_same(self, found: WalkEntry, metadata: Metadata) -> Bool {
  if metadata.changed == @changed and not may_be_since(@changed, @seen) { return true }
  if metadata.kind is not :file { return false }
  file = file_trees.open_entry(found) else return false
  file.stat().inode == metadata.inode
    and (time_of_creation(file) catch _ { none }) is some(created)
    and created <= @changed
    and not may_be_since(created, @seen)
}
