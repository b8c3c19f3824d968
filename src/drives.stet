// Which folders the spare protects.
import cli
import cores
import file_details
import io
import system
import ./catalog { Catalog }
import ./contents { BlockSize }
import ./emptiness
import ./report { Refusal, shown, warn }
import ./scan { Scan, scan_tree }
import ./spare { Spare }
import ./target
import ./trees { Drive, Tree, folder_of, is_within, last_name }

// The operator named this folder, when the drive was added.
fn path_of(drive: Drive) -> Path { system.any_path(drive.folder) }

// Returns where the drive would be, once the folders that its path leads to were made. Otherwise a
// link that leads nowhere yet would be compared with other paths by its own name.
fn place_of(drive: Drive) -> Path { system.any_path(follow_dead_links(drive.folder)) }

// The path is absolute. This ends, since `stat` fails for links that form a loop.
fn follow_dead_links(place: Str) -> Text {
  path = system.any_path(place)
  if place == "" or io.stat(path) is not none { return place }
  if not io.exists(path) {
    return "{follow_dead_links(folder_of(place))}/{last_name(place)}"
  }

  link = system.decode_file_name(file_details.link_target(path))
  start = if link.starts_with("/") { "" } else { folder_of(place) }
  names = link.split('/').filter(name => name != "" and name != ".")
  follow_dead_links("{start}/{names.join("/")}")
}

pub fn open(drive: Drive) -> io.Folder { io.Folder.open_to_read(path_of(drive)) }

// Opens a folder that the operator named, or if it's new, the one that it would be made in.
pub fn open_nearest(folder: cli.File) -> io.Folder {
  var place = folder.text()
  while place != "" {
    path = system.any_path(place)
    if io.stat_no_follow(path) is not none { return io.Folder.open_to_read(path) }
    place = folder_of(place)
  }

  io.Folder.open_to_read(if folder.text().starts_with("/") { "/" } else { "." })
}

// A scan may take hours, and keeps all that it found, so a drive that's emptied meanwhile can pass
// for sound. This looks at each drive again, by its path, in case it's been unmounted.
pub fn refuse_if_emptied_since(recorded: Catalog, scanned: [Drive], allowed: [Text]) {
  are_safe = cores.map(recorded.drives, drive => allowed.has(drive.name) or has_enough_names(drive))
  for number, drive in recorded.drives {
    if are_safe[number] { continue }
    now = scan_tree(
      open(drive),
      scanned[number].tree,
      recorded.block_size,
    ) catch io.Error { reason: :missing, .. } {
      Scan {}
    }

    emptiness.refuse_if_mostly_gone(drive, now.tree)
  }
}

fn has_enough_names(drive: Drive) -> Bool {
  top = open(drive) catch _ { return false }
  emptiness.has_enough_names(drive.tree, path => top.stat(path) catch _ { none })
}

// Returns whether this folder is on the drive, and the rest of the drive appears empty or nearly
// so, or is being rebuilt. If that can't be told, yes is the safe answer.
pub fn is_in_place_of_lost(folder: Path, drive: Drive, block_size: BlockSize) -> Bool {
  is_on_drive = io.is_within(folder, place_of(drive)) catch _ { return true }
  if not is_on_drive { return false }
  rest = scan_without(folder, drive, block_size) catch _ { return true }
  emptiness.of(drive.tree, rest) is not none or target.find_unfinished(rest) is not none
}

// Returns the drive's tree as it would be if this folder on it were empty.
fn scan_without(folder: Path, drive: Drive, block_size: BlockSize) -> Tree {
  if io.is_within(path_of(drive), folder) { return Tree {} }
  var tree = scan_tree(open(drive), drive.tree, block_size).tree
  if io.exists(folder) {
    (top, place) = (io.real_path(path_of(drive)), io.real_path(folder))
    inside = "{place.trim_prefix(top).trim_prefix("/")}/"
    tree.entries.retain(entry => not entry.path.starts_with(inside))
  }

  tree
}

// Nothing that a rebuild needs has changed.
spec fn keeps_records(was: Catalog, now: Catalog) -> Bool {
  now.block_size == was.block_size
    and now.stripes == was.stripes
    and now.drives.size >= was.drives.size
    and every at, drive in was.drives {
      now.drives[at].name == drive.name and now.drives[at].tree == drive.tree
    }
}

pub fn add(spare_path: Path, name: Str, folder: Path) {
  claim before Spare.save(_, saved) { last Spare.load returned was and keeps_records(was, saved) }
  claim never uses files except [files.read, Spare.open_to_edit, Spare.save]

  spare = Spare.open_to_edit(spare_path)
  var catalog = spare.load()
  if catalog.drives.any(drive => drive.name == name) {
    fail Refusal { message: "there's already a drive named {shown(name)}" }
  }

  catalog.drives.push(Drive { name, folder: io.real_path(folder) })
  check_apart(catalog, catalog.drives.size - 1, spare_path)
  spare.save(catalog)
}

// Says where a drive is now. Its record stays, so the next update finds its files unchanged.
pub fn relocate(spare_path: Path, name: Str, folder: Path) {
  claim before Spare.save(_, saved) { last Spare.load returned was and keeps_records(was, saved) }
  claim never uses files except [files.read, Spare.open_to_edit, Spare.save]

  spare = Spare.open_to_edit(spare_path)
  var catalog = spare.load()
  number = catalog.drive_number(name)
  catalog.drives[number].folder = io.real_path(folder)
  check_apart(catalog, number, spare_path)
  spare.save(catalog)
}

// The spare may have been moved since the drives were added, or a link put in a folder's place.
pub fn check_still_apart(catalog: Catalog, spare_path: Path) {
  for number, drive in catalog.drives {
    name = shown(drive.name)
    if io.is_within(spare_path, path_of(drive)) {
      fail Refusal { message: "the spare is inside drive {name}" }
    }

    for (title, path) in neighbors(catalog, number, spare_path) {
      if io.is_within(path_of(drive), path) {
        fail Refusal { message: "drive {name} overlaps {title}" }
      }
    }
  }

  // A retiring drive isn't touched, even to follow its path, so it's known by its record alone.
  retiring = catalog.retiring else return
  for (title, path) in neighbors(catalog, none, spare_path) {
    folder = io.real_path(path) catch io.Error { reason: :missing, .. } { continue }
    if is_within(folder, retiring.drive.folder) or is_within(retiring.drive.folder, folder) {
      fail Refusal { message: "drive {shown(retiring.drive.name)} overlaps {title}" }
    }
  }
}

pub fn are_overlapping(one: Path, other: Path) -> Bool {
  io.is_within(one, other) or io.is_within(other, one)
}

// A failing drive's own path may not be readable, and then no path that leads through it is either.
pub fn is_overlapping(folder: Path, drive: Drive) -> Bool {
  are_overlapping(folder, place_of(drive)) catch _ { false }
}

// Returns the titles and folders of the spare and the other drives.
fn neighbors(catalog: Catalog, number: Size?, spare_path: Path) -> List<(Text, Path)> {
  var others: List<(Text, Path)> = [("the spare", spare_path)]
  for other, drive in catalog.drives {
    if other != number { others.push(("drive {shown(drive.name)}", path_of(drive))) }
  }

  others
}

// Parity only helps if one failure takes one drive. Sharing a file system is allowed, with a
// warning, so that the program can be tried out on any folders.
fn check_apart(catalog: Catalog, number: Size, spare_path: Path) {
  folder = path_of(catalog.drives[number])
  device = io.Folder.open_to_read(folder).stat()?.device
  others = neighbors(catalog, number, spare_path)
  for (title, path) in others {
    if are_overlapping(folder, path) {
      fail Refusal { message: "{shown(folder.display())} overlaps {title}" }
    }
  }

  for (title, path) in others {
    if io.stat(path)?.device == device {
      warn(
        "{shown(folder.display())} is on the same file system as {title}, so both may fail at once"
      )
      return
    }
  }
}
