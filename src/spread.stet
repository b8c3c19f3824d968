// Rebuilds a drive's tree across several new folders.
import cli
import io
import ./catalog { Catalog }
import ./drives
import ./placement { Piece }
import ./rebuild { Rebuild }
import ./report { Refusal, shown }
import ./rooms
import ./spare { Spare }
import ./target { Target }
import ./trees { Drive, Entry }

// Returns whether everything came back as it was, or would fit if this is only a plan.
pub fn run(spare_path: Path, name: Str, into: [cli.File], sizes: [Text], is_plan: Bool) -> Bool {
  spare = Spare.open_to_read(spare_path)
  catalog = spare.load()
  number = catalog.drive_number(name)
  drive = catalog.drives[number]
  _ = rebuild.top_of(drive)
  check_folders(into, spare_path, drive)

  placed = placement.place(drive.tree, rooms.of(into, sizes))
  for piece in placed.pieces { Console.print(describe(piece, drive, into)) }
  if placed.homes.any(folders => folders.is_empty()) {
    fail Refusal { message: "there isn't room for all of drive {shown(name)}" }
  }

  if is_plan { return true }

  // The rest may take hours. If this fails, the program's exit code says so.
  _ = Stdout.flush()
  write(spare, catalog, number, into, placed.homes)
}

fn check_folders(into: [cli.File], spare_path: Path, drive: Drive) {
  for at, folder in into {
    var others: List<(Text, Path)> = [("the spare", spare_path)]
    for other in into[..at] { others.push((shown(other.text()), other.path())) }
    for (title, path) in others {
      if drives.are_overlapping(folder.path(), path) {
        fail Refusal { message: "{shown(folder.text())} overlaps {title}" }
      }
    }

    if drives.is_overlapping(folder.path(), drive) {
      fail Refusal { message: "{shown(folder.text())} overlaps drive {shown(drive.name)}" }
    }

    // This fails for a link that leads nowhere, which another of the folders could bring to life.
    nearest = drives.open_nearest(folder)
    if io.exists(folder.path()) { target.refuse_unless_empty(nearest) }
  }
}

fn describe(piece: Piece, drive: Drive, into: [cli.File]) -> Text {
  title = if piece.path == "" { shown(drive.name) } else { drive.title_of(piece.path) }
  size = "({piece.kib.with_commas()} KiB)"
  match piece.folder {
    some(folder) => "{title} -> {shown(into[folder].text())} {size}"
    none => "no room: {title} {size}"
  }
}

fn write(
  spare: Spare,
  catalog: Catalog,
  number: Size,
  into: [cli.File],
  homes: [List<Size>],
) -> Bool {
  entries = catalog.drives[number].tree.entries
  var folders = List<(Size, Target)>()
  for home in homes[0].sorted() {
    folders.push((home, Target.create(into[home].path(), catalog.block_size)))
  }

  var rebuild = Rebuild(spare, catalog, number), lost = Set<Size>()
  for (home, folder) in folders {
    var rebuilt = List<read Entry>()
    for at in 1..entries.size {
      if not homes[at].has(home) { continue }
      if rebuild.add(folder, entries[at]) { rebuilt.push(entries[at]) } else { lost.add(at) }
    }

    for entry in reverse rebuilt { rebuild.set_details(folder, entry) }
    folder.sync_tree()
    rebuild.leave_folder()
  }

  for (_, folder) in folders {
    folder.finish(stays_unfinished: false)
    rebuild.set_details(folder, entries[0])
    folder.sync_top()
  }

  Console.print("{entries.size - 1 - lost.size} rebuilt, {lost.size} lost")
  rebuild.is_exact()
}
