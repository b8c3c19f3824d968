// Stops an update from taking a lost or unmounted drive for one whose files were all removed.
import ./contents { Checksum }
import ./report { Refusal, shown }
import ./trees { Drive, Entry, Tree }

// The first entry is the top folder itself.
fn is_bare(tree: Tree) -> Bool { tree.entries.size <= 1 }

fn has_data(entry: Entry) -> Bool { entry.kind is :file(file) and file.contents.size > 0 }

// It had something and now has nothing, or it had data and now has none.
spec fn is_wiped(was: Tree, now: Tree) -> Bool {
  (was.entries.size > 1 and now.entries.size <= 1) or (holds_data(was) and not holds_data(now))
}

spec fn holds_data(tree: Tree) -> Bool {
  any entry in tree.entries { entry.kind is :file(file) and file.contents.size > 0 }
}

// Stray files on a bare mount point don't make it any less empty, so one of the recorded files has
// to be left, by its name or by its contents.
pub fn appears_empty(was: Tree, now: Tree) -> Bool {
  claim if is_wiped(was, now) { result }

  if is_bare(now) and not is_bare(was) { return true }
  if not was.entries.any(has_data) { return false }

  var paths = Set<Text>(), checksums = Set<Checksum>()
  for entry in was.entries {
    if has_data(entry) and entry.kind is :file(file) {
      paths.add(entry.path)
      checksums.add(file.contents.checksum)
    }
  }

  not now.entries.any(entry => {
    has_data(entry)
      and entry.kind is :file(file)
      and (paths.has(entry.path) or checksums.has(file.contents.checksum))
  })
}

// `allowed` names the drives that the user has emptied on purpose.
pub fn refuse_if_emptied(was: [Drive], now: [Drive], allowed: [Text]) {
  require was.size == now.size
  claim if succeeds {
    every at in 0..was.size {
      allowed.has(was[at].name) or not is_wiped(was[at].tree, now[at].tree)
    }
  }

  for number, drive in was {
    if appears_empty(drive.tree, now[number].tree) and not allowed.has(drive.name) {
      name = shown(drive.name)
      fail Refusal {
        message: "drive {name} appears empty: none of its files is in {shown(drive.folder)}.\n"
          + "Nothing was updated, so it can still be rebuilt. If you emptied it on purpose, "
          + "update with --allow-empty {name}",
      }
    }
  }
}
