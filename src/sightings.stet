// What the walks of one scan have come across, on a drive that may be in use.
//
// A walk misses whatever is moved from ahead of it to behind it. So a scan walks again if a folder
// has changed, and adds what it missed. One move can't hide a thing from two walks.
import file_details
import file_trees { WalkEntry }
import io
import system { FileTime }
import unix { Metadata }
import ./clocks { kernel_tick, time_of_creation }
import ./sameness { Identity, Sighting, has_left }
import ./trees { Tree, folder_of }

// Something that can't be added, since an earlier walk found another thing in its place.
data Displacer { identity: Identity, modified: FileTime, created: FileTime? }

pub type Sightings {
  began: Moment,
  added: Map<Text, Sighting> = Map(),
  folders: Map<Text, Sighting> = Map(),  // as the latest walk found them
  displacers: List<Displacer> = [],
}

pub fn Sightings.new(top: Metadata, began: Moment) -> Sightings {
  var sightings = Sightings { began }
  sightings.add("", top)
  sightings
}

pub fn Sightings.start_walk(edit self, top: Metadata) {
  @folders = Map.of_pairs([("", Sighting.of(top))])
}

pub fn Sightings.add(edit self, path: Str, metadata: Metadata) {
  @added[path] = Sighting.of(metadata)
}

// Notes what a walk has found, and returns whether the tree lacks it and has a place for it.
pub fn Sightings.meet(edit self, found: WalkEntry, path: Str, metadata: Metadata) -> Bool {
  sighting = Sighting.of(metadata)
  if sighting.is_folder { @folders[path] = sighting }
  match @added.get(path) {
    some(earlier) => if earlier.is_of_same_thing(sighting) { return false }
    none => if @added.get(folder_of(path))?.is_folder == true { return true }
  }

  file = if metadata.kind is :file {
    file_trees.open_entry(found) catch _ { none }
  } else {
    none
  }

  created = if file is some(opened) {
    time_of_creation(opened) catch _ { none }
  } else {
    none
  }

  @displacers.push(Displacer { identity: sighting.identity, modified: metadata.modified, created })
  false
}

pub fn Sightings.has_folder_left(self, top: io.Folder, path: Str) -> Bool {
  @folders.get(path) is some(sighting) and has_left(top, path, sighting.identity, :folder)
}

// Returns whether each folder is still as the latest walk found it.
pub fn Sightings.are_folders_unchanged(self, top: io.Folder) -> Bool {
  @folders.all((path, sighting) => {
    now = file_details.metadata_in(top, path) catch _ { none }
    now is some(metadata) and Sighting.of(metadata) == sighting
  })
}

pub fn Sightings.has_folder_changed_since(self, time: FileTime) -> Bool {
  @folders.any((_, sighting) => sighting.changed > time)
}

// Returns whether something that was there before the scan has been moved into another's place, and
// is nowhere in the tree. What's been made since, as an editor does to save, can wait.
pub fn Sightings.is_any_left_out(self, recorded: Tree) -> Bool {
  if @displacers.is_empty() { return false }
  var unseen_names = Map<Identity, Int>()
  for _, sighting in @added {
    unseen_names.get_or_insert(sighting.identity, sighting.names) -= 1
  }

  recorded_times: Set<FileTime> = Set.of(recorded.entries.map(entry => entry.modified))
  @displacers.any(displacer => {
    (unseen_names.get(displacer.identity) else 1) > 0 and match displacer.created {
      some(created) => created < FileTime.of(@began - kernel_tick)
      none => recorded_times.has(displacer.modified)
    }
  })
}
