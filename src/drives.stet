// Which folders the spare protects.
import io
import ./catalog { Catalog }
import ./locations
import ./overlaps
import ./report { Refusal, shown, warn }
import ./spare { Spare }
import ./trees { Drive }

// Nothing that a rebuild needs has changed.
spec fn keeps_records(was: Catalog, now: Catalog) -> Bool {
  now.block_size == was.block_size
    and now.stripes == was.stripes
    and now.drives.size >= was.drives.size
    and every at, drive in was.drives {
      now.drives[at].name == drive.name and now.drives[at].tree == drive.tree
    }
}

pub fn add(spare_path: Path, name: Str, folder: Path) {
  claim before Spare.save(_, saved) { last Spare.load returned was and keeps_records(was, saved) }
  claim never uses files except [files.read, Spare.open_to_edit, Spare.save]

  spare = Spare.open_to_edit(spare_path)
  var catalog = spare.load()
  if catalog.drives.any(drive => drive.name == name) {
    fail Refusal { message: "there's already a drive named {shown(name)}" }
  }

  catalog.drives.push(Drive { name, folder: io.real_path(folder) })
  check_apart(catalog, catalog.drives.size - 1, spare_path)
  spare.save(catalog)
}

// Says where a drive is now. Its record stays, so the next update finds its files unchanged.
pub fn relocate(spare_path: Path, name: Str, folder: Path) {
  claim before Spare.save(_, saved) { last Spare.load returned was and keeps_records(was, saved) }
  claim never uses files except [files.read, Spare.open_to_edit, Spare.save]

  spare = Spare.open_to_edit(spare_path)
  var catalog = spare.load()
  number = catalog.drive_number(name)
  catalog.drives[number].folder = io.real_path(folder)
  check_apart(catalog, number, spare_path)
  spare.save(catalog)
}

// Parity only helps if one failure takes one drive. Sharing a file system is allowed, with a
// warning, so that the program can be tried out on any folders.
fn check_apart(catalog: Catalog, number: Size, spare_path: Path) {
  folder = locations.path_of(catalog.drives[number])
  device = io.Folder.open_to_read(folder).stat()?.device
  title = shown(folder.display())
  neighbors = overlaps.neighbors_of(number, catalog, spare_path)
  overlaps.refuse_if_nested(title, folder, neighbors)
  for other in neighbors {
    if io.stat(other.path)?.device == device {
      warn("{title} is on the same file system as {other.title}, so both may fail at once")
      return
    }
  }
}
