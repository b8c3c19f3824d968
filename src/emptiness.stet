// Stops an update from taking a lost or unmounted drive for one whose files were all removed.
part emptiness_rules

import cores
import io
import system { Stat }
import ./catalog { Catalog }
import ./contents { Checksum }
import ./locations
import ./report { Refusal, shown }
import ./scan { Scan, scan_tree }
import ./trees { Drive, Entry, Kind, Tree }

// The first entry is the top folder itself.
fn is_bare(tree: Tree) -> Bool { tree.entries.size <= 1 }

fn has_data(entry: Entry) -> Bool { entry.kind is :file(file) and file.contents.size > 0 }

// What counts as one of a drive's files, which depends on what was recorded of it.
data FileRule { had_data: Bool }

fn FileRule.of(recorded: Tree) -> FileRule { FileRule { had_data: recorded.entries.any(has_data) } }

// A drive is known by its files with data. If it had none, it's known by all but its folders.
fn FileRule.is_telling(self, is_data: Bool, is_folder: Bool) -> Bool {
  if @had_data { is_data } else { not is_folder }
}

fn FileRule.admits(self, entry: Entry) -> Bool {
  @is_telling(has_data(entry), entry.kind is :folder)
}

fn FileRule.admits_found(self, found: Stat) -> Bool {
  @is_telling(found.kind is :file and found.size > 0, found.kind is :folder)
}

fn FileRule.count_in(self, tree: Tree) -> Size { tree.entries.count(entry => @admits(entry)) }

pub type Emptiness = empty | nearly_empty(gone: Size, files: Size)

// Returns none if at least half of the recorded files are left, by name or by contents. Stray files
// on a bare mount point don't make it any less empty.
pub fn of(was: Tree, now: Tree) -> Emptiness? {
  claim (result is some(:empty)) == is_emptied(was, now)
  claim (result is not none) == (is_emptied(was, now) or is_mostly_gone(was, now))
  claim if result is some(:nearly_empty(gone, files)) {
    gone == gone_count(was, now) and files == file_count(was)
  }

  claim if is_wiped(was, now) { result is some(:empty) }

  // A drive that's as it was recorded never stops an update.
  claim if now == was { result is none }

  if is_bare(now) and not is_bare(was) { return :empty }
  rule = FileRule.of(was)
  files = rule.count_in(was)
  gone = count_gone(was, now, rule)
  if 2 * gone <= files { none } else if gone == files { :empty } else { :nearly_empty(gone, files) }
}

fn count_gone(was: Tree, now: Tree, rule: FileRule) -> Size {
  claim result == was.entries.count(
    entry => counts(entry, rule.had_data) and is_gone(entry, now, rule.had_data)
  )

  var paths = Set<Text>(), checksums = Set<Checksum>(), others = Set<Kind>()
  for at, entry in now.entries {
    invariant every path: Text {
      paths.has(path)
        == any seen in now.entries[..at] { counts(seen, rule.had_data) and seen.path == path }
    }

    invariant every checksum: Checksum {
      checksums.has(checksum) == any seen in now.entries[..at] {
        counts(seen, rule.had_data)
          and seen.kind is :file(file)
          and file.contents.checksum == checksum
      }
    }

    invariant every kind: Kind {
      others.has(kind) == any seen in now.entries[..at] {
        counts(seen, rule.had_data) and seen.kind is not :file(_) and seen.kind == kind
      }
    }

    if not rule.admits(entry) { continue }
    paths.add(entry.path)
    if entry.checksum() is some(checksum) {
      checksums.add(checksum)
    } else {
      others.add(entry.kind)
    }
  }

  was.entries.count(entry => {
    rule.admits(entry) and not paths.has(entry.path) and not match entry.checksum() {
      some(checksum) => checksums.has(checksum)
      none => others.has(entry.kind)
    }
  })
}

// Returns the entries that count as a drive's files.
pub fn files_of(tree: Tree) -> List<Entry> {
  claim every entry in tree.entries {
    if is_file_of(entry, tree) { result.has(entry) }
  }

  rule = FileRule.of(tree)
  tree.entries.filter(entry => rule.admits(entry))
}

// Refuses if a scan found a drive empty or nearly so. `allowed` names those emptied on purpose.
pub fn check_scans(was: [Drive], now: [Drive], allowed: [Text]) {
  require was.size == now.size
  claim succeeds == every at in 0..was.size {
    allowed.has(was[at].name)
      or not (is_emptied(was[at].tree, now[at].tree) or is_mostly_gone(was[at].tree, now[at].tree))
  }

  claim if succeeds {
    every at in 0..was.size {
      allowed.has(was[at].name) or not is_wiped(was[at].tree, now[at].tree)
    }
  }

  for number, drive in was {
    if not allowed.has(drive.name) { refuse_if_emptied(drive, now[number].tree) }
  }
}

// A scan may take hours, and keeps all that it found, so a drive that's emptied meanwhile can pass
// for sound. This looks at each drive again, by its path, in case it's been unmounted.
pub fn look_again(recorded: Catalog, scanned: [Drive], allowed: [Text]) {
  are_safe = cores.map(recorded.drives, drive => allowed.has(drive.name) or has_enough_names(drive))
  for number, drive in recorded.drives {
    if are_safe[number] { continue }
    now = scan_tree(
      locations.open(drive),
      scanned[number].tree,
      recorded.block_size,
    ) catch io.Error { reason: :missing, .. } {
      Scan {}
    }

    refuse_if_emptied(drive, now.tree)
  }
}

// Returns true if half of the recorded files still have their names, so that the drive can't appear
// empty or nearly so. Otherwise it takes a scan to tell, since they may have been renamed.
fn has_enough_names(drive: Drive) -> Bool {
  top = locations.open(drive) catch _ { return false }
  if is_bare(drive.tree) { return true }
  rule = FileRule.of(drive.tree)
  files = rule.count_in(drive.tree)
  var left = 0
  for entry in drive.tree.entries {
    if not rule.admits(entry) { continue }
    found = (top.stat(entry.path) catch _ { none }) else continue
    if rule.admits_found(found) { left += 1 }
    if 2 * left >= files { return true }
  }

  false
}

fn refuse_if_emptied(drive: Drive, now: Tree) {
  claim fails == (is_emptied(drive.tree, now) or is_mostly_gone(drive.tree, now))
  claim if is_wiped(drive.tree, now) { fails }

  emptiness = of(drive.tree, now) else return
  name = shown(drive.name)
  finding = match emptiness {
    :empty => "empty: none of its files is in {shown(drive.folder)}"
    :nearly_empty(gone, files) => "nearly empty: {gone} of its {files} files are gone"
  }

  fail Refusal {
    message: "drive {name} appears {finding}.\n"
      + "Nothing was updated, so it can still be rebuilt. If you emptied it on purpose, "
      + "update with --allow-empty {name}",
  }
}
