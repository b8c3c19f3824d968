// Matches the files on a drive with their records, to tell which are unchanged and which damaged.
part damage_rules

import io
import unix { Metadata }
import ./clocks { is_change_time_unique }
import ./contents { Checksum }
import ./sameness { Record }
import ./trees { Entry, File, Standing, Time, Tree, last_name }

// The recorded files, by each of the ways to recognize one.
pub type Known {
  recorded: read Tree,
  by_path: Map<Text, Size> = Map(),
  by_last_change: Map<(Int, Time), Size> = Map(),  // with the inode
  by_damage: Map<(Int, Checksum), Size> = Map(),  // with the inode
  older_damage: Map<Int, Size> = Map(),  // by inode, where the catalog doesn't say what it holds
}

pub fn Known.of(recorded: Tree) -> Known {
  claim result.is_indexed()

  var known = Known { recorded }
  for index, entry in recorded.entries {
    invariant known.recorded == recorded
      and known.leads_right()
      and known.has_all(recorded.entries[..index])

    :file(file) = entry.kind else continue
    known.by_path[entry.path] = index
    _ = known.by_last_change.get_or_insert((file.inode, file.changed), index)
    if file.standing is :damaged_to(holds) { known.by_damage[(file.inode, holds)] = index }
    if file.standing is :damaged { known.older_damage[file.inode] = index }
  }

  known
}

// Returns this record, if it has the file's size and modification time.
fn Known.lookalike(self, index: Size?, metadata: Metadata) -> Record? {
  Record.of_lookalike(@recorded.entries[try index], metadata)
}

fn Known.at_path(self, path: Str, metadata: Metadata) -> Record? {
  @lookalike(@by_path.get(path), metadata)
}

// Returns the record of this very file, if at most its folder has been renamed.
fn Known.untouched(self, path: Str, metadata: Metadata) -> Record? {
  index = @by_last_change.get((metadata.inode, Time(metadata.changed)))
  record = try @lookalike(index, metadata)
  if record.is_surely_untouched(path, metadata) { record } else { none }
}

// Returns the record of a file that a quick scan needn't read.
pub fn Known.unchanged(self, path: Str, metadata: Metadata) -> File? {
  // It's neither damaged nor fresh, and nothing shows a change but the name of its folder.
  claim if result is some(file) {
    file.standing is :settled and any was in @recorded.entries {
      was.kind == :file(file)
        and has_size_and_time(was, metadata)
        and is_untouched(was, path, metadata)
    }
  }

  record = try (@at_path(path, metadata) else @untouched(path, metadata))
  if record.file.standing is not :settled or not record.looks_untouched(path, metadata) {
    return none
  }

  record.file
}

// Fills in what a damaged file holds, if an older catalog left that out. It's the recorded file if
// it has the inode, and had already been created by then.
pub fn Known.learn_older_damage(edit self, file: io.File, metadata: Metadata, holds: Checksum) {
  claim if (old self).is_indexed() { @is_indexed() }

  index = @older_damage.get(metadata.inode) else return
  record = @lookalike(index, metadata) else return
  if sameness.existed_when_recorded(file, record.file) {
    @by_damage[(metadata.inode, holds)] = index
  }
}

// A record that a file differs from. Unless it's surely of this very file, another recorded file
// may have been renamed into its place.
pub data Suspicion { was: File, is_same_file: Bool }

// Returns the record that a file should have matched, given the checksum of what it holds.
pub fn Known.suspicion(self, path: Str, metadata: Metadata, holds: Checksum) -> Suspicion? {
  proved require @is_indexed()

  // No file is held to a record that's neither its own nor its path's, such as a removed file's.
  claim if result is some(suspicion) {
    any was in @recorded.entries {
      was.kind == :file(suspicion.was)
        and has_decayed_from(was, metadata, holds)
        and if suspicion.is_same_file {
          is_own_record(was, path, metadata, holds)
        } else {
          was.path == path
        }
    }
  }

  // A file that has decayed from the record for its path is suspected, unless it matches its own.
  claim if @has_decayed_at(path, metadata, holds) and result is none {
    any was in @recorded.entries {
      is_own_record(was, path, metadata, holds) and was.checksum() == holds
    }
  }

  // So is one that an update has named as damaged, whatever its path is now.
  claim if @is_still_damaged(metadata, holds) {
    result is some(suspicion) and suspicion.is_same_file
  }

  same_file =
    @lookalike(@by_damage.get((metadata.inode, holds)), metadata) else @untouched(path, metadata)
  record = try (same_file else @at_path(path, metadata))
  if record.file.contents.checksum == holds { return none }
  Suspicion { was: record.file, is_same_file: same_file is not none }
}

// Marks the suspects as damaged, under all their names, except for those that turn out to be sound
// recorded files. That takes the whole tree. Suspects are given by their first names.
pub fn Known.mark_damage(self, edit tree: Tree, suspects: Map<Text, Suspicion>) {
  claim tree.entries.size == old tree.entries.size
  claim every at, found in (old tree).entries {
    tree.entries[at] == @verdict(found, (old tree).entries, suspects)
  }

  // Contents that no file was recorded with never take the place of a suspect's recorded ones.
  claim every at, found in (old tree).entries {
    if found.kind is :file(_)
        and suspects.get(found.first_name()) is some(suspicion)
        and @holds_strange_contents(found.first_name(), (old tree).entries) {
      tree.entries[at].is_damaged() and tree.entries[at].blocks() == suspicion.was.contents.blocks
    }
  }

  if suspects.is_empty() { return }

  spec found = tree.entries
  var stayed = Set<Size>(), sound = Set<Text>()
  for at, entry in tree.entries {
    invariant every index: Size { stayed.has(index) == @has_stayed(index, found[..at]) }
    invariant every name: Text {
      sound.has(name) == any seen in found[..at] { seen.first_name() == name and @is_sound(seen) }
    }

    index = @by_path.get(entry.path) else continue
    was = @recorded.entries[index]
    if was.checksum() == entry.checksum() and was.modified == entry.modified {
      stayed.add(index)
      sound.add(entry.first_name())
    }
  }

  var departed = Set<(Checksum, Time)>()
  for index, entry in @recorded.entries {
    invariant every key: (Checksum, Time) {
      departed.has(key) == any at in 0..index {
        not stayed.has(at)
          and @recorded.entries[at].checksum() == key.0
          and @recorded.entries[at].modified == key.1
      }
    }

    if not stayed.has(index) and entry.checksum() is some(checksum) {
      departed.add((checksum, entry.modified))
    }
  }

  for at, edit entry in tree.entries {
    invariant tree.entries.size == found.size
    invariant every other in 0..found.size {
      tree.entries[other]
        == if other < at { @verdict(found[other], found, suspects) } else { found[other] }
    }

    suspicion = suspects.get(entry.first_name()) else continue
    holds = entry.checksum() else panic("only files are suspected")
    was_renamed_here = not suspicion.is_same_file and departed.has((holds, entry.modified))
    prove @is_cleared(found[at], suspicion, found)
      == (was_renamed_here or sound.has(entry.first_name()))
    if was_renamed_here or sound.has(entry.first_name()) { continue }
    if edit entry.kind is :file(file) {
      file = File { ..file, contents: suspicion.was.contents, standing: :damaged_to(holds) }
    }
  }
}
