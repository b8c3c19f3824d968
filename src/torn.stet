// Tells what a power cut left of a rebuilt file from someone's work. A resume replaces the first,
// and must never touch the second.
part of target

// A power cut loses what wasn't synced in pieces of this size.
const sector_size = 512

// A power cut may undo this much of the time on a rebuild's mark.
const unsynced_time = 1m

// A torn file holds nothing that the recorded file doesn't, and nobody seems to have written to it
// since the rebuild did. `listed` is what was in the folder when it was reopened.
pub fn Target.is_torn(
  self,
  entry: Entry,
  listed: Map<Text, Stat>,
  find: fn(Block) -> List<u8> fails Lost,
) -> Bool {
  :file(recorded) = entry.kind else return false
  if was_written_after_stop(entry, listed) { return false }
  found = @read_back(entry.path) else return false
  found.kind is :file
    and has_torn_size(found.size, recorded.contents.size)
    and has_rebuilt_details(found, entry)
    and @has_torn_contents(entry.path, found.size, recorded.contents.blocks, find)
}

// The mark's time moves whenever a file gets its name, so it says when the rebuild stopped.
fn was_written_after_stop(entry: Entry, listed: Map<Text, Stat>) -> Bool {
  listed.get(entry.path) is some(file)
    and file.modified != entry.modified
    and listed.get(unfinished) is some(mark)
    and file.modified > FileTime.of(mark.modified.moment() + unsynced_time)
}

fn has_torn_size(size: Int, recorded: Size) -> Bool {
  size == recorded or (size < recorded and size % sector_size == 0)
}

// A rebuilt file has a draft's mode until it's given its recorded time.
fn has_rebuilt_details(found: Metadata, entry: Entry) -> Bool {
  found.mode == draft_mode or found.modified == entry.modified
}

// Each sector is either as it's recorded or all zeros.
fn Target.has_torn_contents(
  self,
  path: Str,
  size: Int,
  blocks: [Block],
  find: fn(Block) -> List<u8> fails Lost,
) -> Bool {
  file = @top.open(path) catch io.Error { reason: :denied, .. } { return false }
  var at = 0
  for block in blocks {
    if at >= size { break }
    bytes = file.read_exact(at, min(block.size, size - at)) else return false
    at += block.size
    if is_zeros(bytes) or Block.of(bytes) == block { continue }
    whole = find(block) catch _ { return false }
    if not is_torn_from(bytes, whole) { return false }
  }

  true
}

fn is_torn_from(bytes: [u8], whole: [u8]) -> Bool {
  for at in 0..bytes.size by sector_size {
    sector = bytes[at..].first_items(sector_size)
    if not is_zeros(sector) and not whole[at..].starts_with(sector) { return false }
  }

  true
}
