// Finds what's on a drive now, reading only the files that may have changed since it was recorded.
import cores
import file_details
import file_trees { WalkEntry }
import io
import system { FileTime, FsError }
import unix { Metadata }
import ./catalog { Catalog }
import ./clocks { coarsest_tick }
import ./contents { BlockSize, Contents }
import ./known { Known, Suspicion }
import ./locations
import ./report { shown, warn }
import ./sameness { Identity, Linked, Twin }
import ./sightings { Sightings }
import ./trees { Drive, Entry, File, Kind, Time, Tree, folder_of }

// If there are failures, the tree is incomplete. What was moved meanwhile may be in it twice.
pub data Scan {
  tree: Tree = Tree {},
  failures: List<Failure> = [],
  was_in_use: Bool = false,     // its folders changed meanwhile
  missed_a_move: Bool = false,  // the tree lacks something that was moved into another's place
}

// A file or a folder that can't be read, by its path within the drive.
pub data Failure { path: Text, reason: FsError }

pub fn Failure.describe(self, drive: Drive) -> Text { "{drive.title_of(@path)}: {@reason}" }

// Completes the tree, by taking whatever couldn't be read to be as it's recorded.
pub fn Scan.fill_gaps(edit self, recorded: Tree) {
  if @failures.is_empty() { return }
  found = Set.of(@tree.entries.map(entry => copy entry.path))
  var unread = Set.of(@failures.map(failure => copy failure.path))
  for entry in recorded.entries {
    if not unread.has(entry.path) and not unread.has(folder_of(entry.path)) { continue }
    unread.add(entry.path)
    if not found.has(entry.path) { @tree.entries.push(entry) }
  }
}

// A quick look trusts sizes and times, and a thorough one reads every byte.
pub type Depth = quick | thorough

// A busy drive may never stay the same for a whole walk. Something has to be moved during each of
// these to be missed, so the third finds a file that was moved into a folder which then moved too.
const most_walks = 3

type Scanner {
  block_size: BlockSize,
  depth: Depth,
  known: Known,
  settled_before: FileTime,
  tree: Tree,
  sightings: Sightings,
  linked: Map<Identity, Linked> = Map(),
  suspects: Map<Text, Suspicion> = Map(),  // the files that may be damaged, by their first names
}
  claim @known.is_indexed()

// Scans the drives side by side, since each is a disk of its own.
pub fn scan_all(catalog: Catalog, depth: Depth) -> List<Scan> {
  cores.map(catalog.drives, drive => scan_one(drive, catalog.block_size, depth))
}

// A drive whose folder is missing has a tree with no entries.
fn scan_one(drive: Drive, block_size: BlockSize, depth: Depth) -> Scan {
  top = locations.open(drive) catch io.Error { reason: :missing, .. } {
    warn("drive {shown(drive.name)} is missing from {shown(drive.folder)}")
    return Scan {}
  }

  scan_tree(top, drive.tree, block_size, depth)
}

pub fn scan_tree(
  top: io.Folder,
  recorded: Tree,
  block_size: BlockSize,
  depth: Depth = :quick,
) -> Scan {
  metadata = file_details.metadata_of(top)
  began = Clock.now()
  var scanner = Scanner {
    block_size,
    depth,
    known: Known.of(recorded),
    settled_before: FileTime.of(began - coarsest_tick),
    tree: Tree { entries: [entry_of("", :folder, metadata)] },
    sightings: Sightings(metadata, began),
  }

  var failures = List<Failure>(), was_in_use = false
  for walk in 1..=most_walks {
    failures = scanner.walk(top)
    has_changed = not scanner.sightings.are_folders_unchanged(top)
    was_in_use =
      was_in_use or has_changed or scanner.sightings.has_folder_changed_since(FileTime.of(began))

    // So soon after one change to a folder, another might not have moved its times.
    is_unsure = walk == 1 and scanner.sightings.has_folder_changed_since(scanner.settled_before)
    if failures.size > 0 or not (has_changed or is_unsure) { break }
  }

  scanner.judge_as_first_seen()
  if was_in_use { scanner.suspect_moved_files(top, recorded) }
  scanner.known.mark_damage(edit scanner.tree, scanner.suspects)
  missed_a_move = scanner.sightings.is_any_left_out(recorded)
  Scan { tree: take scanner.tree, failures, was_in_use, missed_a_move }
}

// Adds what's on the drive and isn't in the tree yet, and returns what it couldn't read.
fn Scanner.walk(edit self, top: io.Folder) -> List<Failure> {
  @sightings.start_walk(file_details.metadata_of(top))

  var failures = List<Failure>()
  file_trees.walk_in(top, found => {
    // The file system owns this folder, and only root can read it.
    if found.relative_path == "lost+found".bytes and found.event is :found(:folder) { return :skip }

    path = system.decode_file_name(found.relative_path)
    if found.event is :failed(reason) and not @sightings.has_folder_left(top, path) {
      failures.push(Failure { path, reason })
    }

    if found.event is :found(_) {
      @visit(top, found, path) catch e { failures.push(Failure { path, reason: e.reason }) }
    }

    :enter
  })

  failures
}

// Adds nothing if what was listed has left its name, as it then either is gone or will be met
// again.
fn Scanner.visit(edit self, top: io.Folder, found: WalkEntry, path: Str) {
  metadata = file_trees.metadata_of(found) else return
  if not @sightings.meet(found, path, metadata) { return }
  @add(found, path, metadata) catch e {
    if not sameness.has_left(top, path, Identity.of(metadata), metadata.kind) { fail e }
  }
}

// A file that was moved during the scan may have been found in two places. It's as sound or as
// damaged in the second as in the first.
fn Scanner.judge_as_first_seen(edit self) {
  if @suspects.is_empty() { return }
  var first_paths = Map<Twin, Text>()
  for entry in @tree.entries {
    :file(file) = entry.kind else continue
    twin = Twin { inode: file.inode, holds: file.contents.checksum, modified: entry.modified }
    first = first_paths.get_or_insert(twin, entry.first_name())
    match @suspects.get(first) {
      some(suspicion) => @suspects[entry.first_name()] = suspicion
      none => _ = @suspects.swap_remove(entry.first_name())
    }
  }
}

// A decayed file may have been moved before the scan got to it. It's told from a new file with its
// inode, size and time by having already been created when it was recorded.
fn Scanner.suspect_moved_files(edit self, top: io.Folder, recorded: Tree) {
  var records = Map<(Int, Int, Time), read File>()
  for entry in recorded.entries {
    if entry.kind is :file(was) {
      records[(was.inode, was.contents.size, entry.modified)] = was
    }
  }

  for entry in @tree.entries {
    :file(file) = entry.kind else continue
    was = records.get((file.inode, file.contents.size, entry.modified)) else continue
    if was.contents.checksum == file.contents.checksum { continue }
    has_decayed = sameness.is_unedited_since(was, top, entry) catch _ { false }
    if has_decayed {
      // The inodes may have been renumbered, so it could still be another recorded file.
      _ = @suspects.get_or_insert(entry.first_name(), Suspicion { was, is_same_file: false })
    }
  }
}

fn entry_of(path: Str, take kind: Kind, metadata: Metadata) -> Entry {
  Metadata { mode, user, group, modified, .. } = metadata
  Entry { path, kind, mode, user, group, modified }
}

fn Scanner.add(edit self, found: WalkEntry, path: Str, metadata: Metadata) {
  // A name is only taken for a hard link to a file with the same inode on the same device.
  claim every key, link in @linked {
    (old @linked).get(key)?.index == link.index
      or (key == Identity { device: metadata.device, inode: metadata.inode }
        and link.index == old @tree.entries.size)
  }

  identity = Identity.of(metadata)
  has_other_names = metadata.links > 1 and metadata.kind is not :folder
  earlier: Linked? = if has_other_names { @linked.get(identity) } else { none }
  if earlier is some(link) and link.is_surely_same(found, metadata) {
    return @add_name(link.index, path, metadata)
  }

  seen = Clock.now()
  kind: Kind = match metadata.kind {
    :folder => :folder
    :file => :file(@examine(found, path, metadata) else return)
    :link => :symlink(file_trees.link_target_of(found))
    :pipe => :pipe
    :socket | :char_device | :block_device | :unknown => :special
  }

  entry = entry_of(path, kind, metadata)
  var index = @tree.entries.size
  if earlier is some(link) and sameness.are_alike(@tree.entries[link.index], entry) {
    index = link.index
    @add_name(index, path, metadata)
  } else {
    @tree.entries.push(entry)
    @sightings.add(path, metadata)
  }

  if has_other_names {
    @linked[identity] = Linked { index, changed: metadata.changed, seen }
  }
}

// Adds another name of the entry with this index.
fn Scanner.add_name(edit self, index: Size, path: Str, metadata: Metadata) {
  first = @tree.entries[index]

  // Any of its names may be the one that was recorded. Its own record counts before another's.
  if first.checksum() is some(holds)
      and @known.suspicion(path, metadata, holds) is some(suspicion)
      and (not @suspects.has(first.path) or suspicion.was.inode == metadata.inode) {
    @suspects[first.path] = suspicion
  }

  @tree.entries.push(Entry { ..first, path, hard_link_to: first.path })
  @sightings.add(path, metadata)
}

fn Scanner.examine(edit self, found: WalkEntry, path: Str, metadata: Metadata) -> File? {
  // A file gets the contents that were just read from it, unless a quick scan finds it unchanged.
  claim if succeeds and result is some(file) {
    (@depth is :quick and @known.unchanged(path, metadata) == file)
      or (last Contents.read returned contents and contents == file.contents)
  }

  // One that's read is suspected whenever the records say so, unless it was edited meanwhile.
  claim if succeeds
      and result is some(file)
      and @known.suspicion(path, metadata, file.contents.checksum) is some(suspicion) {
    @suspects.get(path) == suspicion
      or Contents.read never called
      or (last io.File.stat returned stat and stat.modified != metadata.modified)
  }

  // An edit that's made while it's read isn't taken for damage.
  claim identical(@suspects, old @suspects)
    or (last io.File.stat returned stat and stat.modified == metadata.modified)

  if @depth is :quick and @known.unchanged(path, metadata) is some(was) { return was }

  file = try file_trees.open_entry(found)
  if not sameness.is_as_listed(file, metadata) { fail file.error(:changed) }
  contents = Contents.read(file, metadata.size, @block_size)
  @known.learn_older_damage(file, metadata, contents.checksum)
  if @known.suspicion(path, metadata, contents.checksum) is some(suspicion)
      and file.stat().modified == metadata.modified {
    @suspects[path] = suspicion
  }

  Metadata { inode, changed, .. } = metadata
  File {
    contents,
    inode,
    changed,
    standing: if changed < @settled_before { :settled } else { :fresh },
  }
}
