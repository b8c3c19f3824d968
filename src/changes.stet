// Describes how a tree differs from its record. Parity doesn't depend on any of this.
import ./contents { Checksum }
import ./trees { Entry, Kind, Time, Tree }

pub type Change = added(Text) | changed(Text) | moved(from: Text, to: Text) | removed(Text)

// A file is known by its contents, and anything else by its kind and time.
type Likeness = contents(Checksum) | kind_and_time(Kind, Time)

// Only files are taken as moved, unless `moves_anything` is set.
pub fn between(was: Tree, now: Tree, moves_anything: Bool = false) -> List<Change> {
  var gone = Map<Str, Size>(), changes = List<Change>(), arrived = List<read Entry>()
  for index, entry in was.entries { gone[entry.path] = index }
  for entry in now.entries {
    match gone.swap_remove(entry.path) {
      some(index) => if differs(was.entries[index], entry) { changes.push(:changed(entry.path)) }
      none => arrived.push(entry)
    }
  }

  var origins = Map<Likeness, List<Text>>()
  for entry in reverse was.entries {
    if gone.has(entry.path) and likeness_of(entry, moves_anything) is some(likeness) {
      origins.get_or_insert(likeness, []).push(entry.path)
    }
  }

  for entry in arrived {
    if likeness_of(entry, moves_anything) is some(likeness)
        and origins.get_or_insert(likeness, []).pop() is some(from) {
      _ = gone.swap_remove(from)
      changes.push(:moved(from, entry.path))
    } else if entry.path != "" {
      changes.push(:added(entry.path))
    }
  }

  for entry in was.entries {
    if gone.has(entry.path) and entry.path != "" { changes.push(:removed(entry.path)) }
  }

  changes
}

fn likeness_of(entry: Entry, moves_anything: Bool) -> Likeness? {
  if entry.checksum() is some(checksum) { return :contents(checksum) }
  if moves_anything { :kind_and_time(entry.kind, entry.modified) } else { none }
}

// A folder's time moves with whatever happens in it, which is reported by itself.
fn differs(was: Entry, now: Entry) -> Bool {
  has_same_contents = if was.kind is :file(_) {
    was.checksum() == now.checksum()
  } else {
    was.kind == now.kind
  }

  not has_same_contents
    or (was.mode, was.user, was.group) != (now.mode, now.user, now.group)
    or (was.modified != now.modified and was.kind is not :folder)
}

pub fn summary(changes: [Change]) -> Text {
  added = changes.count(change => change is :added(_))
  changed = changes.count(change => change is :changed(_))
  moved = changes.count(change => change is :moved(_, _))
  removed = changes.count(change => change is :removed(_))
  "{added} added, {changed} changed, {moved} moved, {removed} removed"
}
