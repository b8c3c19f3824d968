// Refuses folders that lie inside one another.
import io
import ./catalog { Catalog }
import ./locations
import ./report { Refusal, shown }
import ./trees { Drive, is_within }

// A folder to stay apart from, and what a message calls it.
pub data Neighbor { title: Text, path: Path }

pub fn Neighbor.spare(path: Path) -> Neighbor { Neighbor { title: "the spare", path } }

// Returns the spare, and each drive but the one with this number.
pub fn neighbors_of(number: Size?, catalog: Catalog, spare_path: Path) -> List<Neighbor> {
  var neighbors: List<Neighbor> = [Neighbor.spare(spare_path)]
  for other, drive in catalog.drives {
    if other == number { continue }
    neighbors.push(Neighbor { title: title_of(drive), path: locations.path_of(drive) })
  }

  neighbors
}

fn title_of(drive: Drive) -> Text { "drive {shown(drive.name)}" }

// Either is inside the other, or they're the same. A link that leads nowhere isn't followed.
pub fn are_nested(one: Path, other: Path) -> Bool {
  io.is_within(one, other) or io.is_within(other, one)
}

pub fn refuse_if_nested(title: Str, folder: Path, neighbors: [Neighbor]) {
  refuse_first(title, neighbors, other => are_nested(folder, other))
}

fn refuse_first(title: Str, neighbors: [Neighbor], overlaps: fn(Path) -> Bool fails io.Error) {
  for other in neighbors {
    if overlaps(other.path) { fail Refusal { message: "{title} overlaps {other.title}" } }
  }
}

// The spare may have been moved since the drives were added, or a link put in a folder's place. Of
// two drives that overlap, the inner one is named first.
pub fn check_still_apart(catalog: Catalog, spare_path: Path) {
  for number, drive in catalog.drives {
    (title, folder) = (title_of(drive), locations.path_of(drive))
    if io.is_within(spare_path, folder) { fail Refusal { message: "the spare is inside {title}" } }
    neighbors = neighbors_of(number, catalog, spare_path)
    refuse_first(title, neighbors, other => io.is_within(folder, other))
  }

  retiring = catalog.retiring else return
  neighbors = neighbors_of(none, catalog, spare_path)
  refuse_first(title_of(retiring.drive), neighbors, other => meets_record(other, retiring.drive))
}

// A retiring drive isn't touched, even to follow its path, so it's known by its record alone.
fn meets_record(path: Path, retiring: Drive) -> Bool {
  folder = io.real_path(path) catch io.Error { reason: :missing, .. } { return false }
  is_within(folder, retiring.folder) or is_within(retiring.folder, folder)
}
