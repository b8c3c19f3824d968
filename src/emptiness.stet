// Stops an update from taking a lost or unmounted drive for one whose files were all removed.
import system { Stat }
import ./contents { Checksum }
import ./report { Refusal, shown }
import ./trees { Drive, Entry, Kind, Tree }

// The first entry is the top folder itself.
fn is_bare(tree: Tree) -> Bool { tree.entries.size <= 1 }

fn has_data(entry: Entry) -> Bool { entry.kind is :file(file) and file.contents.size > 0 }

// It had something and now has nothing, or it had data and now has none.
spec fn is_wiped(was: Tree, now: Tree) -> Bool {
  (was.entries.size > 1 and now.entries.size <= 1) or (holds_data(was) and not holds_data(now))
}

spec fn holds_data(tree: Tree) -> Bool {
  any entry in tree.entries { entry.kind is :file(file) and file.contents.size > 0 }
}

// A drive is known by its files with data. If it had none, it's known by all but its folders.
spec fn counts(entry: Entry, had_data: Bool) -> Bool {
  if had_data {
    entry.kind is :file(file) and file.contents.size > 0
  } else {
    entry.kind is not :folder
  }
}

// The two have the same name or the same contents.
spec fn is_alike(was: Entry, now: Entry) -> Bool {
  was.path == now.path
    or if was.kind is :file(recorded) and now.kind is :file(found) {
      recorded.contents.checksum == found.contents.checksum
    } else {
      was.kind == now.kind
    }
}

spec fn is_any_file_left(was: Tree, now: Tree, had_data: Bool) -> Bool {
  any found in now.entries {
    counts(found, had_data)
      and any recorded in was.entries { counts(recorded, had_data) and is_alike(recorded, found) }
  }
}

// Nothing is left, or none of its files is, whatever stray ones it has.
spec fn is_emptied(was: Tree, now: Tree) -> Bool {
  had_files = any entry in was.entries { entry.kind is not :folder }
  (was.entries.size > 1 and now.entries.size <= 1)
    or (had_files and not is_any_file_left(was, now, holds_data(was)))
}

spec fn is_gone(recorded: Entry, now: Tree, had_data: Bool) -> Bool {
  not any found in now.entries { counts(found, had_data) and is_alike(recorded, found) }
}

spec fn file_count(was: Tree) -> Int { was.entries.count(entry => counts(entry, holds_data(was))) }

spec fn gone_count(was: Tree, now: Tree) -> Int {
  had_data = holds_data(was)
  was.entries.count(entry => counts(entry, had_data) and is_gone(entry, now, had_data))
}

spec fn is_mostly_gone(was: Tree, now: Tree) -> Bool { 2 * gone_count(was, now) > file_count(was) }

pub type Emptiness = empty | nearly_empty(gone: Size, files: Size)

// Returns none if at least half of the recorded files are left, by name or by contents. Stray files
// on a bare mount point don't make it any less empty.
pub fn of(was: Tree, now: Tree) -> Emptiness? {
  claim (result is some(:empty)) == is_emptied(was, now)
  claim (result is not none) == (is_emptied(was, now) or is_mostly_gone(was, now))
  claim if result is some(:nearly_empty(gone, files)) {
    gone == gone_count(was, now) and files == file_count(was)
  }

  claim if is_wiped(was, now) { result is some(:empty) }

  // A drive that's as it was recorded never stops an update.
  claim if now == was { result is none }

  if is_bare(now) and not is_bare(was) { return :empty }
  had_data = was.entries.any(has_data)
  files = was.entries.count(entry => is_telling(entry, had_data))
  gone = count_gone(was, now, had_data)
  if 2 * gone <= files { none } else if gone == files { :empty } else { :nearly_empty(gone, files) }
}

fn count_gone(was: Tree, now: Tree, had_data: Bool) -> Size {
  claim result
    == was.entries.count(entry => counts(entry, had_data) and is_gone(entry, now, had_data))

  var paths = Set<Text>(), checksums = Set<Checksum>(), others = Set<Kind>()
  for at, entry in now.entries {
    invariant every path: Text {
      paths.has(path)
        == any seen in now.entries[..at] { counts(seen, had_data) and seen.path == path }
    }

    invariant every checksum: Checksum {
      checksums.has(checksum) == any seen in now.entries[..at] {
        counts(seen, had_data) and seen.kind is :file(file) and file.contents.checksum == checksum
      }
    }

    invariant every kind: Kind {
      others.has(kind) == any seen in now.entries[..at] {
        counts(seen, had_data) and seen.kind is not :file(_) and seen.kind == kind
      }
    }

    if not is_telling(entry, had_data) { continue }
    paths.add(entry.path)
    if entry.checksum() is some(checksum) {
      checksums.add(checksum)
    } else {
      others.add(entry.kind)
    }
  }

  was.entries.count(entry => {
    is_telling(entry, had_data) and not paths.has(entry.path) and not match entry.checksum() {
      some(checksum) => checksums.has(checksum)
      none => others.has(entry.kind)
    }
  })
}

pub spec fn is_file_of(entry: Entry, tree: Tree) -> Bool { counts(entry, holds_data(tree)) }

// Returns the entries that count as a drive's files.
pub fn files_of(tree: Tree) -> List<Entry> {
  claim every entry in tree.entries {
    if is_file_of(entry, tree) { result.has(entry) }
  }

  had_data = tree.entries.any(has_data)
  tree.entries.filter(entry => is_telling(entry, had_data))
}

fn is_telling(entry: Entry, had_data: Bool) -> Bool {
  if had_data { has_data(entry) } else { entry.kind is not :folder }
}

// Returns true if half of the recorded files still have their names, so that the drive can't appear
// empty or nearly so. Otherwise it takes a scan to tell, since they may have been renamed.
pub fn has_enough_names(was: Tree, find: fn(Str) -> Stat?) -> Bool {
  if is_bare(was) { return true }
  had_data = was.entries.any(has_data)
  files = was.entries.count(entry => is_telling(entry, had_data))
  var left = 0
  for entry in was.entries {
    if not is_telling(entry, had_data) { continue }
    found = find(entry.path) else continue
    is_left = if had_data {
      found.kind is :file and found.size > 0
    } else {
      found.kind is not :folder
    }

    if is_left { left += 1 }
    if 2 * left >= files { return true }
  }

  false
}

// `allowed` names the drives that the user has emptied on purpose.
pub fn refuse_if_emptied(was: [Drive], now: [Drive], allowed: [Text]) {
  require was.size == now.size
  claim succeeds == every at in 0..was.size {
    allowed.has(was[at].name)
      or not (is_emptied(was[at].tree, now[at].tree) or is_mostly_gone(was[at].tree, now[at].tree))
  }

  claim if succeeds {
    every at in 0..was.size {
      allowed.has(was[at].name) or not is_wiped(was[at].tree, now[at].tree)
    }
  }

  // No update goes on with more than half of a drive's files gone, unless that was allowed.
  claim if succeeds {
    every at in 0..was.size {
      allowed.has(was[at].name) or not is_mostly_gone(was[at].tree, now[at].tree)
    }
  }

  for number, drive in was {
    if not allowed.has(drive.name) { refuse_if_mostly_gone(drive, now[number].tree) }
  }
}

pub fn refuse_if_mostly_gone(drive: Drive, now: Tree) {
  claim fails == (is_emptied(drive.tree, now) or is_mostly_gone(drive.tree, now))
  claim if is_wiped(drive.tree, now) { fails }

  emptiness = of(drive.tree, now) else return
  name = shown(drive.name)
  finding = match emptiness {
    :empty => "empty: none of its files is in {shown(drive.folder)}"
    :nearly_empty(gone, files) => "nearly empty: {gone} of its {files} files are gone"
  }

  fail Refusal {
    message: "drive {name} appears {finding}.\n"
      + "Nothing was updated, so it can still be rebuilt. If you emptied it on purpose, "
      + "update with --allow-empty {name}",
  }
}
