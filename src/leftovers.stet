// What an unfinished rebuild has left in its folder, for the run that resumes it.
import system { Stat }
import ./catalog { Catalog }
import ./report { Refusal, shown }
import ./sameness { Identity }
import ./target { Target }
import ./trees { Drive, Entry }

// What has a recorded entry's name.
pub type Leftover =
  | sound      // the entry itself, though perhaps without its mode, owner and time
  | duplicate  // the same, but it should be a hard link to another name
  | unsynced   // a file that reads as it should, but may not be on the disk
  | different  // anything else, which is in the entry's way

pub type Leftovers {
  by_path: Map<Text, Leftover> = Map(),
  pub readonly originals: Map<Text, Text> = Map(),    // a sound name, by the first recorded name
  examined: Map<Identity, (Text, Leftover)> = Map(),  // its first recorded name, and what it is
  has_failed_to_sync: Bool = false,
}

pub fn Leftovers.new() -> Leftovers { Leftovers {} }

// A file can't be trusted for having its name, since a power cut may have taken its contents, or
// someone may have edited it. So each is read.
pub fn Leftovers.find(folder: Target, entries: [read Entry], listed: Map<Text, Stat>) -> Leftovers {
  // A name is only kept if it was examined, and found to be as recorded.
  claim if succeeds {
    every path, leftover in result.by_path {
      any Leftovers.examine(_, _, entry, _) returned found {
        entry.path == path and found == leftover
      }
    }
  }

  var leftovers = Leftovers { has_failed_to_sync: folder.has_failed_to_sync() }
  for entry in entries {
    stat = listed.get(entry.path) else continue
    if entry.kind is :special { continue }
    leftover = leftovers.examine(folder, entry, stat)
    leftovers.by_path[entry.path] = leftover
  }

  leftovers
}

fn Leftovers.examine(edit self, folder: Target, entry: Entry, stat: Stat) -> Leftover {
  // Nothing is kept unread, unless it's another name of a file that was examined before.
  claim if succeeds and result is :sound | :duplicate {
    Target.holds(entry: entry) returned true
      or (old @examined).get(Identity { device: stat.device, inode: stat.inode })
        == (entry.first_name(), result)
  }

  // Nor does a hard link lead to anything else.
  claim every name, path in @originals {
    (old @originals).get(name) == path
      or (name == entry.first_name()
        and path == entry.path
        and Target.holds(entry: entry) returned true)
  }

  first_name = entry.first_name()
  if @examined.get(Identity.of_stat(stat)) is some((name, leftover)) {
    return if name == first_name { leftover } else { :different }
  }

  if not folder.holds(entry) { return :different }
  leftover: Leftover = if entry.kind is :file(_) and @has_failed_to_sync {
    :unsynced
  } else if @originals.get_or_insert(first_name, entry.path) == entry.path {
    :sound
  } else {
    :duplicate
  }

  @examined[Identity.of_stat(stat)] = (first_name, leftover)
  leftover
}

pub fn Leftovers.remove(edit self, folder: Target, entry: Entry) {
  folder.remove(entry.path)
  _ = @by_path.swap_remove(entry.path)
}

pub fn Leftovers.of(self, entry: Entry) -> Leftover? { try @by_path.get(entry.path) }

pub fn Leftovers.keeps(self, entry: Entry) -> Bool { @of(entry) is some(:sound | :duplicate) }

pub fn Leftovers.is_in_the_way(self, entry: Entry) -> Bool { @of(entry) is some(:different) }

// The mark doesn't say whose rebuild it is. To finish another drive's would mix the two trees, and
// in that drive's place, it would let an update forget what's still missing.
pub fn refuse_if_anothers(into: Path, catalog: Catalog, drive: Drive) {
  folder = Target.inspect(into, catalog.block_size) else return
  for other in catalog.drives {
    if holds_file_of(folder, other, but_not: drive)
        and not holds_file_of(folder, drive, but_not: other) {
      fail Refusal {
        message: "{shown(into.display())} holds an unfinished rebuild of drive {shown(other.name)}",
      }
    }
  }
}

fn holds_file_of(folder: Target, drive: Drive, but_not: Drive) -> Bool {
  shared = Set.of(but_not.tree.entries.map(entry => (copy entry.path, entry.checksum())))
  drive.tree.entries.any(entry => {
    entry.blocks().size > 0
      and not shared.has((entry.path, entry.checksum()))
      and folder.holds(entry)
  })
}
