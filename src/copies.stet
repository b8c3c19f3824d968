// Makes sure that a retiring drive's files have sound copies on the other drives.
import system
import ./catalog { Catalog }
import ./contents { BlockSize, Checksum, Contents }
import ./emptiness
import ./locations
import ./report { Refusal, shown }
import ./trees { Drive, Entry, Kind }
import ./whereabouts { Whereabouts }

// What a copy has in common with its original, whatever its name.
type Essence = contents(Checksum) | other(Kind)

fn essence_of(entry: Entry) -> Essence {
  if entry.checksum() is some(checksum) { :contents(checksum) } else { :other(entry.kind) }
}

// A file that the scan took for a copy, but that didn't read as one.
pub data BadCopy { drive: Size, path: Text }

spec fn has_copy(original: Entry) -> Bool {
  any is_sound(_, entry, _, _) returned true {
    not entry.is_damaged()
      and if original.kind is :file(was) {
        entry.kind is :file(file) and file.contents.checksum == was.contents.checksum
      } else {
        entry.kind == original.kind
      }
  }
}

// Names the files that have no copy, and then refuses. `current` is what the scan found.
pub fn check(catalog: Catalog, current: [Drive]) -> List<BadCopy> {
  claim if succeeds and catalog.retiring is some(retiring) {
    every entry in retiring.drive.tree.entries {
      if emptiness.is_file_of(entry, retiring.drive.tree) { has_copy(entry) }
    }
  }

  claim before is_sound(drive, entry, _, _) { current.has(drive) and drive.tree.entries.has(entry) }

  retiring = catalog.retiring else return []
  refuse_without(
    retiring.drive,
    emptiness.files_of(retiring.drive.tree),
    current,
    catalog.block_size,
  )
}

// Like `check`, but only for the files whose copies are among `failed`, which didn't read as
// recorded since. Then adds the bad copies that either check found, so that they're named too.
pub fn check_again(
  catalog: Catalog,
  current: [Drive],
  found_before: [BadCopy],
  edit failed: List<Set<Text>>,
) {
  retiring = catalog.retiring else return
  var doubted = Set<Essence>()
  for number, drive in current {
    for entry in drive.tree.entries {
      if failed[number].has(entry.path) { doubted.add(essence_of(entry)) }
    }
  }

  files = emptiness.files_of(retiring.drive.tree).filter(file => doubted.has(essence_of(file)))
  found_now = refuse_without(retiring.drive, files, current, catalog.block_size)
  add_failures(edit failed, found_before + found_now)
}

fn add_failures(edit failed: List<Set<Text>>, files: [BadCopy]) {
  claim failed.size == old failed.size
  claim every at, paths in old failed { failed[at].size >= paths.size }
  claim if (any paths in old failed { not paths.is_empty() }) {
    any paths in failed { not paths.is_empty() }
  }

  for file in files { failed[file.drive].add(file.path) }
}

fn refuse_without(
  drive: Drive,
  files: [Entry],
  others: [Drive],
  block_size: BlockSize,
) -> List<BadCopy> {
  claim if succeeds {
    every file in files { has_copy(file) }
  }

  claim before is_sound(other, entry, _, _) { others.has(other) and other.tree.entries.has(entry) }

  var wanted = Set.of(files.map(essence_of)), bad_copies = List<BadCopy>()
  for number, other in others {
    invariant every file in files { wanted.has(essence_of(file)) or has_copy(file) }

    var whereabouts = Whereabouts(other)
    for entry in other.tree.entries {
      if entry.is_damaged() or not wanted.has(essence_of(entry)) { continue }
      if is_sound(other, entry, edit whereabouts, block_size) {
        _ = wanted.swap_remove(essence_of(entry))
      } else {
        bad_copies.push(BadCopy { drive: number, path: entry.path })
      }
    }
  }

  if wanted.is_empty() { return bad_copies }
  var paths = files.filter(file => wanted.has(essence_of(file))).map(file => copy file.path)
  paths.sort_by(path => system.raw_name_bytes(path))
  for path in paths { Console.print("no copy: {drive.title_of(path)}") }
  fail Refusal {
    message: "drive {shown(drive.name)} isn't retired, since it has files with no sound copy on "
      + "another drive",
  }
}

// A tired drive may fail once and then work, and a file may be moved, and then its new folder too.
const most_tries = 3

// A quick scan may have skipped a file, but it reads every link.
fn is_sound(
  drive: Drive,
  entry: Entry,
  edit whereabouts: Whereabouts,
  block_size: BlockSize,
) -> Bool {
  claim if result and entry.kind is :file(file) {
    last Contents.read returned found and found.checksum == file.contents.checksum
  }

  checksum = entry.checksum() else return true
  for attempt in 0..most_tries {
    moved = if attempt == 0 { none } else { whereabouts.moved_to(entry.path) }
    holds = checksum_at(drive, moved else entry.path, block_size) catch _ { continue }
    if holds == checksum { return true }
  }

  false
}

fn checksum_at(drive: Drive, path: Str, block_size: BlockSize) -> Checksum {
  file = locations.open(drive).open(path)
  Contents.read(file, file.size(), block_size).checksum
}
