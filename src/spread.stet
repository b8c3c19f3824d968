// Rebuilds a drive's tree across several new folders.
import cli
import io
import ./catalog { Catalog }
import ./locations
import ./lost_drive
import ./overlaps { Neighbor }
import ./placement { Piece }
import ./rebuild { Rebuild, has_named_nothing, is_accounted_for }
import ./report { Refusal, shown }
import ./rooms
import ./spare { Spare }
import ./target { Target }
import ./trees { Drive, Entry }

// Returns whether everything came back as it was, or would fit if this is only a plan.
pub fn run(spare_path: Path, name: Str, into: [cli.File], sizes: [Text], is_plan: Bool) -> Bool {
  // Everything that's recorded on the drive is either rebuilt or named as lost.
  claim if succeeds and not is_plan {
    last Spare.load returned catalog
      and catalog.drives.first_where(drive => drive.name == name) is some(drive)
      and (every at in 1..drive.tree.entries.size { is_accounted_for(drive.tree.entries[at]) })
      and result == has_named_nothing()
  }

  // Nothing is written by a plan, or unless everything has room.
  claim never uses files except [files.read, Spare.open_to_read, write]
  claim before write(_, _, _, _, homes) {
    not is_plan
      and check_folders returned _
      and last placement.place returned placed
      and homes == placed.homes
      and every folders in homes { folders.size > 0 }
  }

  spare = Spare.open_to_read(spare_path)
  catalog = spare.load()
  number = catalog.drive_number(name)
  drive = catalog.drives[number]
  _ = rebuild.top_of(drive)
  check_folders(into, spare_path, drive)

  placed = placement.place(drive.tree, rooms.of(into, sizes))
  for piece in placed.pieces { Console.print(describe(piece, drive, into)) }
  if placed.homes.any(folders => folders.is_empty()) {
    fail Refusal { message: "there isn't room for all of drive {shown(name)}" }
  }

  if is_plan { return true }

  // The rest may take hours. If this fails, the program's exit code says so.
  _ = Stdout.flush()
  write(spare, catalog, number, into, placed.homes)
}

fn check_folders(into: [cli.File], spare_path: Path, drive: Drive) {
  var neighbors: List<Neighbor> = [Neighbor.spare(spare_path)]
  for folder in into {
    title = shown(folder.text())
    overlaps.refuse_if_nested(title, folder.path(), neighbors)
    if lost_drive.is_known_to_meet(folder.path(), drive) {
      fail Refusal { message: "{title} overlaps drive {shown(drive.name)}" }
    }

    // This fails for a link that leads nowhere, which another of the folders could bring to life.
    nearest = locations.open_nearest(folder)
    if io.exists(folder.path()) { target.refuse_unless_fit(nearest, :spread) }
    neighbors.push(Neighbor { title, path: folder.path() })
  }
}

fn describe(piece: Piece, drive: Drive, into: [cli.File]) -> Text {
  title = if piece.path == "" { shown(drive.name) } else { drive.title_of(piece.path) }
  size = "({piece.kib.with_commas()} KiB)"
  match piece.folder {
    some(folder) => "{title} -> {shown(into[folder].text())} {size}"
    none => "no room: {title} {size}"
  }
}

// What has become of the entries so far.
data Written {
  lost: Set<Size> = Set(),                // by position, since a split folder may be lost twice
  latest_homes: Map<Text, Size> = Map(),  // by first recorded name
}

// Notes that the entry is in this folder. Returns whether it's the first name here of a file that's
// in an earlier one, and so is a copy.
fn Written.note_home(edit self, entry: Entry, home: Size) -> Bool {
  if entry.kind is :folder { return false }
  edit latest = @latest_homes.get_or_insert(entry.first_name(), home)
  replace(edit latest, home) != home
}

fn write(
  spare: Spare,
  catalog: Catalog,
  number: Size,
  into: [cli.File],
  homes: [List<Size>],
) -> Bool {
  require homes.size == catalog.drives[number].tree.entries.size
  require homes.all(folders => folders.all(home => home < into.size))
  claim if succeeds { is_all_written(catalog.drives[number].tree.entries, homes) }
  claim if succeeds { result == has_named_nothing() }

  // No folder is finished until all are written.
  claim before Target.finish(_, _) { is_all_written(catalog.drives[number].tree.entries, homes) }

  // A file can't get its name in a way that skips its checksum.
  claim never uses files except [
    files.read,
    Target.create,
    Target.add,
    Target.add_hard_link,
    Target.set_details,
    Target.sync_tree,
    Target.finish,
    Target.sync_top,
  ]

  entries = catalog.drives[number].tree.entries
  var folders = List<Target?>()
  for home, folder in into {
    invariant folders.size == home
    invariant every at in 0..home {
      if is_used(at, homes) { folders[at] is not none }
    }

    folders.push(
      if is_used(home, homes) {
        Target.create(folder.path(), catalog.block_size, :spread)
      } else {
        none
      }
    )
  }

  var rebuild = Rebuild(spare, catalog, number), written = Written {}
  for home in 0..folders.size {
    invariant (rebuild.problems() == 0) == has_named_nothing()
    invariant every at in 1..entries.size {
      every done in homes[at] {
        if done < home { is_accounted_for(entries[at]) }
      }
    }

    folder = folders[home] else continue
    fill(edit rebuild, folder, home, entries, homes, edit written)
  }

  for slot in folders {
    folder = slot else continue
    folder.finish(stays_unfinished: false)
    rebuild.set_details(folder, entries[0])
    folder.sync_top()
  }

  lost = written.lost.size
  Console.print("{entries.size - 1 - lost} rebuilt, {lost} lost")
  rebuild.is_exact()
}

fn is_used(home: Size, homes: [List<Size>]) -> Bool { homes.any(folders => folders.has(home)) }

spec fn is_all_written(entries: [Entry], homes: [List<Size>]) -> Bool {
  every at in 1..entries.size { homes[at].is_empty() or is_accounted_for(entries[at]) }
}

// Writes one folder's share.
fn fill(
  edit rebuild: Rebuild,
  folder: Target,
  home: Size,
  entries: [Entry],
  homes: [List<Size>],
  edit written: Written,
) {
  require homes.size == entries.size
  claim if succeeds {
    every at in 1..entries.size {
      if homes[at].has(home) { is_accounted_for(entries[at]) }
    }
  }

  claim before Rebuild.add(_, _, entry) {
    any at in 1..entries.size { entries[at] == entry and homes[at].has(home) }
  }

  claim rebuild.problems() >= (old rebuild).problems()
  claim if succeeds {
    (rebuild.problems() == (old rebuild).problems()) == has_named_nothing()
  }

  var rebuilt = List<read Entry>()
  for at in 1..entries.size {
    // The counts rise just when something is named, and no entry of this folder is passed over.
    invariant rebuild.problems() >= (old rebuild).problems()
    invariant (rebuild.problems() == (old rebuild).problems()) == has_named_nothing()
    invariant every seen in 1..at {
      if homes[seen].has(home) { is_accounted_for(entries[seen]) }
    }

    if not homes[at].has(home) { continue }
    if not rebuild.add(folder, entries[at]) {
      written.lost.add(at)
      continue
    }

    rebuilt.push(entries[at])
    is_parted = written.note_home(entries[at], home)
    if is_parted { rebuild.report_unlinked(entries[at]) }
  }

  for entry in reverse rebuilt {
    invariant rebuild.problems() >= (old rebuild).problems()
    invariant (rebuild.problems() == (old rebuild).problems()) == has_named_nothing()

    rebuild.set_details(folder, entry)
  }

  folder.sync_tree()
  rebuild.leave_folder()
}
