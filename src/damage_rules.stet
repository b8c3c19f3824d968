// The rules for which files are damaged, as the claims in known.stet state them. None of this runs.
part of known

// Each index leads to a record that fits its key, and no file is missing by its path or its damage.
pub spec fn Known.is_indexed(self) -> Bool { @leads_right() and @has_all(@recorded.entries) }

spec fn Known.leads_right(self) -> Bool {
  (every path, index in @by_path {
    @file_at(index) is not none and @recorded.entries[index].path == path
  })
    and (every key, index in @by_damage {
      @file_at(index) is some(file) and was_named(file, key.0, key.1)
    })
    and every inode, index in @older_damage {
      @file_at(index) is some(file) and file.inode == inode and file.standing is :damaged
    }
}

spec fn Known.has_all(self, entries: [Entry]) -> Bool {
  every entry in entries {
    if entry.kind is :file(file) {
      @by_path.has(entry.path)
        and if file.standing is :damaged_to(holds) { @by_damage.has((file.inode, holds)) }
    }
  }
}

spec fn Known.file_at(self, index: Int) -> File? {
  if 0 <= index < @recorded.entries.size and @recorded.entries[index].kind is :file(file) {
    file
  } else {
    none
  }
}

// An update has named the file with this inode as damaged, when it held this or didn't say what.
spec fn was_named(file: File, inode: Int, holds: Checksum) -> Bool {
  file.inode == inode and (file.standing is :damaged or file.standing == :damaged_to(holds))
}

spec fn has_size_and_time(was: Entry, metadata: Metadata) -> Bool {
  was.kind is :file(file)
    and file.contents.size == metadata.size
    and was.modified == metadata.modified
}

// At most its folder has been renamed since it was recorded.
spec fn is_untouched(was: Entry, path: Str, metadata: Metadata) -> Bool {
  was.kind is :file(file)
    and file.inode == metadata.inode
    and file.changed == metadata.changed
    and last_name(was.path) == last_name(path)
}

// The record is of this very file, and not just of one with its size, time and inode.
spec fn is_own_record(was: Entry, path: Str, metadata: Metadata, holds: Checksum) -> Bool {
  has_size_and_time(was, metadata)
    and was.kind is :file(file)
    and (was_named(file, metadata.inode, holds)
      or (is_untouched(was, path, metadata)
        and is_change_time_unique(file.changed, was.modified, file.standing)))
}

// A file that holds this differs from the record, though its size and time are as recorded.
spec fn has_decayed_from(was: Entry, metadata: Metadata, holds: Checksum) -> Bool {
  has_size_and_time(was, metadata) and was.checksum() != holds
}

spec fn Known.has_decayed_at(self, path: Str, metadata: Metadata, holds: Checksum) -> Bool {
  (any was in @recorded.entries { was.path == path }) and every was in @recorded.entries {
    if was.path == path { has_decayed_from(was, metadata, holds) }
  }
}

spec fn Known.is_still_damaged(self, metadata: Metadata, holds: Checksum) -> Bool {
  (any was in @recorded.entries {
    was.kind is :file(file) and file.inode == metadata.inode and file.standing == :damaged_to(holds)
  })
    and every was in @recorded.entries {
      if was.kind is :file(file) and was_named(file, metadata.inode, holds) {
        has_decayed_from(was, metadata, holds)
      }
    }
}

spec fn holds_the_same(was: Entry, entry: Entry) -> Bool {
  was.checksum() == entry.checksum() and was.modified == entry.modified
}

// The entry matches the record for its own path, which is this one.
spec fn Known.is_in_place(self, entry: Entry, index: Int) -> Bool {
  @by_path.get(entry.path) == index
    and 0 <= index < @recorded.entries.size
    and holds_the_same(@recorded.entries[index], entry)
}

spec fn Known.is_sound(self, entry: Entry) -> Bool {
  @by_path.get(entry.path) is some(index) and @is_in_place(entry, index)
}

spec fn Known.has_stayed(self, index: Int, entries: [Entry]) -> Bool {
  any entry in entries { @is_in_place(entry, index) }
}

// A suspect is cleared if it's sound under another name, or is a recorded file that's left its own.
spec fn Known.is_cleared(self, entry: Entry, suspicion: Suspicion, entries: [Entry]) -> Bool {
  (any other in entries {
    other.first_name() == entry.first_name() and @is_sound(other)
  })
    or (not suspicion.is_same_file and any index, was in @recorded.entries {
      holds_the_same(was, entry) and not @has_stayed(index, entries)
    })
}

// What's recorded for an entry that was found among these. A damaged file keeps the contents that
// it had, so that they stay in the parity.
spec fn Known.verdict(
  self,
  entry: Entry,
  entries: [Entry],
  suspects: Map<Text, Suspicion>,
) -> Entry {
  :file(found) = entry.kind else return entry
  suspicion = suspects.get(entry.first_name()) else return entry
  if @is_cleared(entry, suspicion, entries) { return entry }
  standing: Standing = :damaged_to(found.contents.checksum)
  Entry { ..entry, kind: :file(File { ..found, contents: suspicion.was.contents, standing }) }
}

spec fn Known.holds_strange_contents(self, first_name: Str, entries: [Entry]) -> Bool {
  every entry in entries {
    every was in @recorded.entries {
      entry.first_name() != first_name or was.checksum() != entry.checksum()
    }
  }
}
