// When a drive appears empty, as the claims in emptiness.stet state it. None of this runs.
part of emptiness

// It had something and now has nothing, or it had data and now has none.
spec fn is_wiped(was: Tree, now: Tree) -> Bool {
  (was.entries.size > 1 and now.entries.size <= 1) or (holds_data(was) and not holds_data(now))
}

spec fn holds_data(tree: Tree) -> Bool {
  any entry in tree.entries { entry.kind is :file(file) and file.contents.size > 0 }
}

// A drive is known by its files with data. If it had none, it's known by all but its folders.
spec fn counts(entry: Entry, had_data: Bool) -> Bool {
  if had_data {
    entry.kind is :file(file) and file.contents.size > 0
  } else {
    entry.kind is not :folder
  }
}

// The two have the same name or the same contents.
spec fn is_alike(was: Entry, now: Entry) -> Bool {
  was.path == now.path
    or if was.kind is :file(recorded) and now.kind is :file(found) {
      recorded.contents.checksum == found.contents.checksum
    } else {
      was.kind == now.kind
    }
}

spec fn is_any_file_left(was: Tree, now: Tree, had_data: Bool) -> Bool {
  any found in now.entries {
    counts(found, had_data)
      and any recorded in was.entries { counts(recorded, had_data) and is_alike(recorded, found) }
  }
}

// Nothing is left, or none of its files is, whatever stray ones it has.
spec fn is_emptied(was: Tree, now: Tree) -> Bool {
  had_files = any entry in was.entries { entry.kind is not :folder }
  (was.entries.size > 1 and now.entries.size <= 1)
    or (had_files and not is_any_file_left(was, now, holds_data(was)))
}

spec fn is_gone(recorded: Entry, now: Tree, had_data: Bool) -> Bool {
  not any found in now.entries { counts(found, had_data) and is_alike(recorded, found) }
}

spec fn file_count(was: Tree) -> Int { was.entries.count(entry => counts(entry, holds_data(was))) }

spec fn gone_count(was: Tree, now: Tree) -> Int {
  had_data = holds_data(was)
  was.entries.count(entry => counts(entry, had_data) and is_gone(entry, now, had_data))
}

spec fn is_mostly_gone(was: Tree, now: Tree) -> Bool { 2 * gone_count(was, now) > file_count(was) }

pub spec fn is_file_of(entry: Entry, tree: Tree) -> Bool { counts(entry, holds_data(tree)) }
