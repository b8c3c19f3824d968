// Decides which folder each part of a drive's tree goes to, when it's spread over several.
import system
import ./trees { Entry, Tree, folder_of }

// A file, or a folder with all that's in it. If it has no folder to go to, it's a file with no
// room.
pub data Piece { path: Text, kib: Int, folder: Size? }

pub data Placement {
  pieces: List<Piece>,  // by path, in byte order

  // The folders that each entry is made in. A folder that was split may be in several.
  homes: List<List<Size>>,
}

// Each folder has the room in its position, in KiB.
pub fn place(tree: Tree, rooms: [Int]) -> Placement {
  claim is_sound(result.homes, tree.entries, rooms)

  parents = parents_of(tree)
  var sizes = tree.entries.map(kib_of)
  for at in reverse 1..sizes.size { sizes[parents[at]] += sizes[at] }

  // A folder comes before what's in it, so each entry's turn comes once it's known to be a piece
  // or a part of one.
  paths = tree.entries.map(entry => system.raw_name_bytes(entry.path))
  turns = List.filled_by(sizes.size, at => at).sorted_by(at => (-sizes[at], paths[at][..]))

  var left = copy rooms, pieces = List<Piece>(), homes = List.filled(sizes.size, List<Size>())
  for at in turns {
    if homes[parents[at]].first() is some(folder) {
      homes[at].push(folder)
      continue
    }

    entry = tree.entries[at]
    folder = left.find_where(room => room >= sizes[at])
    if folder is none and entry.kind is :folder { continue }
    pieces.push(Piece { path: entry.path, kib: sizes[at], folder })
    if folder is some(chosen) {
      left[chosen] -= sizes[at]
      homes[at].push(chosen)
    }
  }

  for at in reverse 1..homes.size {
    for folder in copy homes[at] { homes[parents[at]].push_unique(folder) }
  }

  if not is_sound(homes, tree.entries, rooms) { panic("a file is placed twice, or without room") }
  pieces.sort_by(piece => system.raw_name_bytes(piece.path))
  Placement { pieces, homes }
}

// No file is in two folders, and no folder has more than its room.
pub fn is_sound(homes: [List<Size>], entries: [Entry], rooms: [Int]) -> Bool {
  if homes.size != entries.size { return false }
  var left = copy rooms
  for at, entry in entries {
    if homes[at].size > 1 and entry.kind is not :folder { return false }
    for folder in homes[at] { left[folder] -= kib_of(entry) }
  }

  left.all(room => room >= 0)
}

fn kib_of(entry: Entry) -> Int {
  if entry.kind is :file(file) { 4 * file.contents.size.ceil_div(4096) } else { 0 }
}

// Returns the position of each entry's folder. The top is its own.
fn parents_of(tree: Tree) -> List<Size> {
  var positions = Map<Str, Size>()
  for at, entry in tree.entries {
    if entry.kind is :folder { positions[entry.path] = at }
  }

  tree.entries.map(entry => {
    positions.get(folder_of(entry.path)) else panic("a tree has each of its entries' folders")
  })
}
