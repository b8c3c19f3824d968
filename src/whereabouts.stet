// Follows a drive's files when they're moved after being recorded, without reading any. It may
// guess wrong, so whatever is read from a place that it gives has to be checked.
import file_trees
import system { FileTime }
import ./locations
import ./trees { Drive, last_name }

data Place { path: Text, inode: Int, size: Int }

// The ways to recognize a file, surest first.
type Clue =
  | unedited(inode: Int, FileTime)
  | lookalike(name: Text, size: Int, FileTime)  // its inode may have been renumbered
  | grown(inode: Int)

fn Place.clues(self, modified: FileTime) -> [Clue; 3] {
  [:unedited(@inode, modified), :lookalike(last_name(@path), @size, modified), :grown(@inode)]
}

pub type Whereabouts {
  drive: read Drive,
  // where each file was last seen, by its recorded path, leaving out those that are gone
  places: Map<Text, Place>? = none,
}

pub fn Whereabouts.new(drive: Drive) -> Whereabouts { Whereabouts { drive } }

// Returns none if the file with this recorded path is still there, or is gone.
pub fn Whereabouts.moved_to(edit self, path: Str) -> Text? {
  if @places is none { @places = @locate((recorded, _) => recorded) }
  if not @is_in(try @last_seen(path)) {
    found = @look_around()
    @places = @locate((recorded, modified) => {
      guesses = recorded.clues(modified).filter_map(clue => copy try found.get(clue))
      guesses.first_where(guess => guess.size >= recorded.size)
    })
  }

  place = try @last_seen(path)
  if place.path == path { none } else { place.path }
}

fn Whereabouts.last_seen(self, path: Str) -> Place? { (try @places).get(path) }

fn Whereabouts.is_in(self, place: Place) -> Bool {
  (locations.open(@drive).stat(place.path)?.inode == place.inode) catch _ { false }
}

// `find` is given each file's recorded place and modification time.
fn Whereabouts.locate(self, find: fn(Place, FileTime) -> Place?) -> Map<Text, Place> {
  var places = Map<Text, Place>()
  for entry in @drive.tree.entries {
    :file(file) = entry.kind else continue
    recorded = Place { path: entry.path, inode: file.inode, size: file.contents.size }
    if find(recorded, entry.modified) is some(place) { places[entry.path] = place }
  }

  places
}

// It walks twice, since one walk may miss a file that's being moved. What can't be read just isn't
// found.
fn Whereabouts.look_around(self) -> Map<Clue, Place> {
  var places = Map<Clue, Place>()
  for _ in 0..2 {
    file_trees.walk_in(locations.open(@drive), found => {
      if found.event is not :found(:file) { return :enter }
      metadata = (file_trees.metadata_of(found) catch _ { none }) else return :enter
      path = system.decode_file_name(found.relative_path)
      place = Place { path, inode: metadata.inode, size: metadata.size }
      for clue in place.clues(metadata.modified) { places[clue] = place }
      :enter
    }) catch _ {}
  }

  places
}
