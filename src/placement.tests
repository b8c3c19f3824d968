import system { FileTime }
import ./contents { Contents }
import ./trees { File, Kind }

fn entry(path: Str, take kind: Kind) -> Entry {
  Entry { path, kind, mode: 0o755, user: 0, group: 0, modified: FileTime.from_seconds(0) }
}

// Makes the folders that the files need, and leaves out a file whose name is taken.
fn tree_of(files: [(Text, Size)]) -> Tree {
  var entries: List<Entry> = [entry("", :folder)]
  for (path, size) in files {
    if entries.any(
      other => other.path == path or (other.kind is :file(_) and path.starts_with("{other.path}/"))
    ) {
      continue
    }

    for at, byte in path.bytes {
      if byte == '/' { entries.push_unique(entry(path[..at], :folder)) }
    }

    contents = Contents { size, checksum: [0; 32], blocks: [] }
    file = File { contents, inode: 0, changed: FileTime.from_seconds(0), standing: :settled }
    entries.push(entry(path, :file(file)))
  }

  Tree { entries }
}

fn pieces_of(files: [(Text, Size)], rooms: [Int]) -> List<(Text, Int, Size?)> {
  place(tree_of(files), rooms).pieces.map(piece => (copy piece.path, piece.kib, piece.folder))
}

test "a size is rounded up to 4 KiB, and a tree that fits stays whole" {
  expect pieces_of([("file", 5000)], [4, 1024]) == [("", 8, 1)]
  expect pieces_of([("d/full", 4096), ("d/empty", 0), ("byte", 1)], [8]) == [("", 8, 0)]
  expect pieces_of([], [0, 4]) == [("", 0, 0)]
}

test "what's in a split folder waits for larger pieces" {
  expect pieces_of([("big/1", 1), ("big/2", 1), ("big/3", 1), ("file", 8192)], [8, 8])
    == [("big/1", 4, 1), ("big/2", 4, 1), ("big/3", 4, none), ("file", 8, 0)]
}

test "paths are ordered by their bytes, even those that aren't UTF-8" {
  odd = system.decode_file_name([0x80])
  expect pieces_of([("é", 1), (odd, 1)], [4, 4]) == [(odd, 4, 0), ("é", 4, 1)]
}

test "the check refuses a file in two folders, and a folder with too much" {
  entries = tree_of([("one", 1), ("two", 1)]).entries
  expect is_sound([[0, 1], [0], [1]], entries, [4, 4])
  expect not is_sound([[0, 1], [0, 1], [1]], entries, [8, 8])
  expect not is_sound([[0], [0], [0]], entries, [7, 8])
}

fn is_under(path: Str, folder: Str) -> Bool {
  folder == "" or path == folder or path.starts_with("{folder}/")
}

// README.md's rule, step by step: the largest piece goes whole to the first folder with room, and a
// folder that fits nowhere is split.
fn model_pieces(tree: Tree, rooms: [Int]) -> List<Piece> {
  var left = copy rooms, waiting: List<Text> = [""], pieces = List<Piece>()
  while waiting.find_min_by(path => (-model_kib(tree, path), path[..])) is some(largest) {
    path = waiting.remove(largest)
    kib = model_kib(tree, path)
    folder = left.find_where(room => kib <= room)
    if folder is some(at) { left[at] -= kib }
    if folder is none and tree.entries.any(other => other.path == path and other.kind is :folder) {
      for other in tree.entries[1..] {
        if folder_of(other.path) == path { waiting.push(other.path) }
      }
    } else {
      pieces.push(Piece { path, kib, folder })
    }
  }

  pieces.sorted_by(piece => piece.path[..])
}

fn model_kib(tree: Tree, path: Str) -> Int {
  tree.entries.sum(other => match other.kind {
    :file(file) if is_under(other.path, path) => file.contents.size.round_up(4096) / 1024
    else => 0
  })
}

// A dot sorts before a slash.
table Name | text: Str {
  x        | "x"
  dotted   | "x.y"
  y        | "y"
}

table Length | bytes: Size {
  empty      | 0
  byte       | 1
  page       | 4096
  longer     | 4097
  long       | 20_000
}

type Room = Int where 0 <= it <= 40

test "any tree is placed as the rule says, with each entry where its piece is" (
  files: List<(Name?, Name?, Name, Length)>,
  first_room: Room,
  other_rooms: List<Room>,
) {
  tree = tree_of(files.map(((top, middle, name, length)) => {
    ([top, middle, name].filter_map(part => copy (try part).text).join("/"), length.bytes)
  }))

  rooms = [Int(first_room)] + other_rooms.first_items(3).map(room => Int(room))
  placement = place(tree, rooms)
  expect placement.pieces == model_pieces(tree, rooms)
  for at, entry in tree.entries {
    pieces = placement.pieces.filter(
      piece => is_under(entry.path, piece.path) or is_under(piece.path, entry.path)
    )
    expect pieces.size == 1 or (pieces.size > 1 and entry.kind is :folder)
    expect Set.of(placement.homes[at]) == Set.of(pieces.filter_map(piece => piece.folder))
  }
}
