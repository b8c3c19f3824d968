// What an unfinished rebuild has left in its folder, for the run that resumes it.
import system { Stat }
import ./target { Target }
import ./trees { Entry }

// What has a recorded entry's name.
pub type Leftover =
  | sound      // the entry itself, though perhaps without its mode, owner and time
  | duplicate  // the same, but it should be a hard link to another name
  | unsynced   // a file that reads as it should, but may not be on the disk
  | other

pub type Leftovers {
  by_path: Map<Text, Leftover> = Map(),
  pub readonly originals: Map<Text, Text> = Map(),  // a sound name, by the first recorded name
  // what each was found to be, by device and inode
  inodes: Map<(Int, Int), (Text, Leftover)> = Map(),
  has_failed_to_sync: Bool = false,
}

pub fn Leftovers.new() -> Leftovers { Leftovers {} }

// A file can't be trusted for having its name, since a power cut may have taken its contents, or
// someone may have edited it. So each is read.
pub fn Leftovers.find(folder: Target, entries: [read Entry]) -> Leftovers {
  listed = folder.reopen(Set.of(entries.map(entry => copy entry.path)))
  var leftovers = Leftovers { has_failed_to_sync: folder.has_failed_to_sync() }
  for entry in entries {
    stat = listed.get(entry.path) else continue
    if entry.kind is :special { continue }
    leftovers.by_path[entry.path] = leftovers.examine(folder, entry, stat)
  }

  leftovers
}

fn Leftovers.examine(edit self, folder: Target, entry: Entry, stat: Stat) -> Leftover {
  first_name = entry.first_name()
  if @inodes.get((stat.device, stat.inode)) is some((name, leftover)) {
    return if name == first_name { leftover } else { :other }
  }

  if not folder.holds(entry) { return :other }
  leftover: Leftover = if entry.kind is :file(_) and @has_failed_to_sync {
    :unsynced
  } else if @originals.get_or_insert(first_name, entry.path) == entry.path {
    :sound
  } else {
    :duplicate
  }

  @inodes[(stat.device, stat.inode)] = (first_name, leftover)
  leftover
}

// Makes way for the entry to be rebuilt.
pub fn Leftovers.remove(edit self, folder: Target, entry: Entry) {
  folder.remove(entry.path)
  _ = @by_path.swap_remove(entry.path)
}

pub fn Leftovers.of(self, entry: Entry) -> Leftover? { try @by_path.get(entry.path) }

pub fn Leftovers.keeps(self, entry: Entry) -> Bool { @of(entry) is some(:sound | :duplicate) }
