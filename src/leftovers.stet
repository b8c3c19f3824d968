// What an unfinished rebuild has left in its folder, for the run that resumes it.
import ./target { Target }
import ./trees { Entry }

// What has a recorded entry's name.
pub type Leftover =
  | sound  // the entry itself, though perhaps without its mode, owner and time
  | other

pub type Leftovers {
  by_path: Map<Text, Leftover> = Map(),
  pub readonly originals: Map<Text, Text> = Map(),  // a sound name, by the first recorded name
}

pub fn Leftovers.new() -> Leftovers { Leftovers {} }

// A file can't be trusted for having its name, since a power cut may have taken its contents, or
// someone may have edited it. So each is read.
pub fn Leftovers.find(folder: Target, entries: [read Entry]) -> Leftovers {
  listed = folder.reopen(Set.of(entries.map(entry => copy entry.path)))
  var leftovers = Leftovers()
  for entry in entries {
    if listed.has(entry.path) and entry.kind is not :special { leftovers.examine(folder, entry) }
  }

  leftovers
}

fn Leftovers.examine(edit self, folder: Target, entry: Entry) {
  if not folder.holds(entry) {
    @by_path[entry.path] = :other
    return
  }

  _ = @originals.get_or_insert(entry.first_name(), entry.path)
  @by_path[entry.path] = :sound
}

pub fn Leftovers.of(self, entry: Entry) -> Leftover? { try @by_path.get(entry.path) }

pub fn Leftovers.keeps(self, entry: Entry) -> Bool { @of(entry) is some(:sound) }
