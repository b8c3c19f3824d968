// Tells whether a folder is in the place of the drive that's being rebuilt or spread.
import io
import ./contents { BlockSize }
import ./emptiness
import ./locations
import ./overlaps
import ./scan { scan_tree }
import ./target
import ./trees { Drive, Tree }

// Returns whether this folder is on the drive, and the rest of the drive appears empty or nearly
// so, or is being rebuilt. If that can't be told, yes is the safe answer.
pub fn is_in_place_of_lost(folder: Path, drive: Drive, block_size: BlockSize) -> Bool {
  is_on_drive = io.is_within(folder, locations.place_of(drive)) catch _ { return true }
  if not is_on_drive { return false }
  rest = scan_without(folder, drive, block_size) catch _ { return true }
  emptiness.of(drive.tree, rest) is not none or target.find_unfinished(rest) is not none
}

// Returns the drive's tree as it would be if this folder on it were empty.
fn scan_without(folder: Path, drive: Drive, block_size: BlockSize) -> Tree {
  if io.is_within(locations.path_of(drive), folder) { return Tree {} }
  var tree = scan_tree(locations.open(drive), drive.tree, block_size).tree
  if io.exists(folder) {
    (top, place) = (io.real_path(locations.path_of(drive)), io.real_path(folder))
    inside = "{place.trim_prefix(top).trim_prefix("/")}/"
    tree.entries.retain(entry => not entry.path.starts_with(inside))
  }

  tree
}

// Returns whether the folder is inside or around where the drive would be, even behind a dead link.
// Errors count as no: if a failing drive's own path can't be read, nor can any that leads through
// it.
pub fn is_known_to_meet(folder: Path, drive: Drive) -> Bool {
  overlaps.are_nested(folder, locations.place_of(drive)) catch _ { false }
}
