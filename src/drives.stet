// Which folders the spare protects.
import cores
import io
import ./catalog { Catalog }
import ./emptiness
import ./locations
import ./report { Refusal, shown, warn }
import ./scan { Scan, scan_tree }
import ./spare { Spare }
import ./trees { Drive, is_within }

// A scan may take hours, and keeps all that it found, so a drive that's emptied meanwhile can pass
// for sound. This looks at each drive again, by its path, in case it's been unmounted.
pub fn refuse_if_emptied_since(recorded: Catalog, scanned: [Drive], allowed: [Text]) {
  are_safe = cores.map(recorded.drives, drive => allowed.has(drive.name) or has_enough_names(drive))
  for number, drive in recorded.drives {
    if are_safe[number] { continue }
    now = scan_tree(
      locations.open(drive),
      scanned[number].tree,
      recorded.block_size,
    ) catch io.Error { reason: :missing, .. } {
      Scan {}
    }

    emptiness.refuse_if_mostly_gone(drive, now.tree)
  }
}

fn has_enough_names(drive: Drive) -> Bool {
  top = locations.open(drive) catch _ { return false }
  emptiness.has_enough_names(drive.tree, path => top.stat(path) catch _ { none })
}

// Nothing that a rebuild needs has changed.
spec fn keeps_records(was: Catalog, now: Catalog) -> Bool {
  now.block_size == was.block_size
    and now.stripes == was.stripes
    and now.drives.size >= was.drives.size
    and every at, drive in was.drives {
      now.drives[at].name == drive.name and now.drives[at].tree == drive.tree
    }
}

pub fn add(spare_path: Path, name: Str, folder: Path) {
  claim before Spare.save(_, saved) { last Spare.load returned was and keeps_records(was, saved) }
  claim never uses files except [files.read, Spare.open_to_edit, Spare.save]

  spare = Spare.open_to_edit(spare_path)
  var catalog = spare.load()
  if catalog.drives.any(drive => drive.name == name) {
    fail Refusal { message: "there's already a drive named {shown(name)}" }
  }

  catalog.drives.push(Drive { name, folder: io.real_path(folder) })
  check_apart(catalog, catalog.drives.size - 1, spare_path)
  spare.save(catalog)
}

// Says where a drive is now. Its record stays, so the next update finds its files unchanged.
pub fn relocate(spare_path: Path, name: Str, folder: Path) {
  claim before Spare.save(_, saved) { last Spare.load returned was and keeps_records(was, saved) }
  claim never uses files except [files.read, Spare.open_to_edit, Spare.save]

  spare = Spare.open_to_edit(spare_path)
  var catalog = spare.load()
  number = catalog.drive_number(name)
  catalog.drives[number].folder = io.real_path(folder)
  check_apart(catalog, number, spare_path)
  spare.save(catalog)
}

// The spare may have been moved since the drives were added, or a link put in a folder's place.
pub fn check_still_apart(catalog: Catalog, spare_path: Path) {
  for number, drive in catalog.drives {
    name = shown(drive.name)
    if io.is_within(spare_path, locations.path_of(drive)) {
      fail Refusal { message: "the spare is inside drive {name}" }
    }

    for (title, path) in neighbors(catalog, number, spare_path) {
      if io.is_within(locations.path_of(drive), path) {
        fail Refusal { message: "drive {name} overlaps {title}" }
      }
    }
  }

  // A retiring drive isn't touched, even to follow its path, so it's known by its record alone.
  retiring = catalog.retiring else return
  for (title, path) in neighbors(catalog, none, spare_path) {
    folder = io.real_path(path) catch io.Error { reason: :missing, .. } { continue }
    if is_within(folder, retiring.drive.folder) or is_within(retiring.drive.folder, folder) {
      fail Refusal { message: "drive {shown(retiring.drive.name)} overlaps {title}" }
    }
  }
}

pub fn are_overlapping(one: Path, other: Path) -> Bool {
  io.is_within(one, other) or io.is_within(other, one)
}

// A failing drive's own path may not be readable, and then no path that leads through it is either.
pub fn is_overlapping(folder: Path, drive: Drive) -> Bool {
  are_overlapping(folder, locations.place_of(drive)) catch _ { false }
}

// Returns the titles and folders of the spare and the other drives.
fn neighbors(catalog: Catalog, number: Size?, spare_path: Path) -> List<(Text, Path)> {
  var others: List<(Text, Path)> = [("the spare", spare_path)]
  for other, drive in catalog.drives {
    if other != number {
      others.push(("drive {shown(drive.name)}", locations.path_of(drive)))
    }
  }

  others
}

// Parity only helps if one failure takes one drive. Sharing a file system is allowed, with a
// warning, so that the program can be tried out on any folders.
fn check_apart(catalog: Catalog, number: Size, spare_path: Path) {
  folder = locations.path_of(catalog.drives[number])
  device = io.Folder.open_to_read(folder).stat()?.device
  others = neighbors(catalog, number, spare_path)
  for (title, path) in others {
    if are_overlapping(folder, path) {
      fail Refusal { message: "{shown(folder.display())} overlaps {title}" }
    }
  }

  for (title, path) in others {
    if io.stat(path)?.device == device {
      warn(
        "{shown(folder.display())} is on the same file system as {title}, so both may fail at once"
      )
      return
    }
  }
}
