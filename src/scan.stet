// Finds what's on a drive now, reading only the files that may have changed since it was recorded.
import file_details
import file_trees { WalkEntry }
import io
import system { FileTime, FsError }
import unix { Metadata }
import ./contents { BlockSize, Contents }
import ./known { Known, Suspicion }
import ./trees { Drive, Entry, File, Kind, Tree, folder_of }

// If there are failures, the tree is incomplete.
pub data Scan { tree: Tree = Tree {}, failures: List<Failure> = [] }

// A file or a folder that can't be read, by its path within the drive.
pub data Failure { path: Text, reason: FsError }

pub fn Failure.describe(self, drive: Drive) -> Text { "{drive.title_of(@path)}: {@reason}" }

// Completes the tree, by taking whatever couldn't be read to be as it's recorded.
pub fn Scan.fill_gaps(edit self, recorded: Tree) {
  if @failures.is_empty() { return }
  found = Set.of(@tree.entries.map(entry => copy entry.path))
  var unread = Set.of(@failures.map(failure => copy failure.path))
  for entry in recorded.entries {
    if not unread.has(entry.path) and not unread.has(folder_of(entry.path)) { continue }
    unread.add(entry.path)
    if not found.has(entry.path) { @tree.entries.push(entry) }
  }
}

// A quick look trusts sizes and times, and a thorough one reads every byte.
pub type Depth = quick | thorough

// The coarsest clock that a file system has, which is FAT's.
const clock_tick = 2s

type Scanner {
  block_size: BlockSize,
  depth: Depth,
  known: Known,
  settled_before: FileTime,
  tree: Tree,
  // the first entry of each device and inode with many names
  linked: Map<(Int, Int), Size> = Map(),
  suspects: Map<Text, Suspicion> = Map(),  // the files that may be damaged, by their first names
}
  claim @known.is_indexed()

pub fn scan_tree(
  top: io.Folder,
  recorded: Tree,
  block_size: BlockSize,
  depth: Depth = :quick,
) -> Scan {
  tree = Tree { entries: [entry_of("", :folder, file_details.metadata_of(top))] }
  settled_before = FileTime.of(Clock.now() - clock_tick)
  var scanner = Scanner { block_size, depth, known: Known.of(recorded), settled_before, tree }

  var failures = List<Failure>()
  file_trees.walk_in(top, found => {
    // The file system owns this folder, and only root can read it.
    if found.relative_path == "lost+found".bytes and found.event is :found(:folder) { return :skip }

    path = system.decode_file_name(found.relative_path)
    if found.event is :failed(reason) { failures.push(Failure { path, reason }) }
    if found.event is :found(_) {
      scanner.add(found, path) catch e { failures.push(Failure { path, reason: e.reason }) }
    }

    :enter
  })

  scanner.known.mark_damage(edit scanner.tree, scanner.suspects)
  Scan { tree: take scanner.tree, failures }
}

fn entry_of(path: Str, take kind: Kind, metadata: Metadata) -> Entry {
  Metadata { mode, user, group, modified, .. } = metadata
  Entry { path, kind, mode, user, group, modified }
}

// Adds nothing if the name has vanished since it was listed.
fn Scanner.add(edit self, found: WalkEntry, path: Str) {
  // A name is only taken for a hard link to a file with the same inode on the same device.
  claim every key, index in @linked {
    (old @linked).get(key) == index
      or (last file_trees.metadata_of returned some(seen)
        and key == (seen.device, seen.inode)
        and index == old @tree.entries.size)
  }

  metadata = file_trees.metadata_of(found) else return
  identity = (metadata.device, metadata.inode)
  has_other_names = metadata.links > 1 and metadata.kind is not :folder
  if has_other_names and @linked.get(identity) is some(index) {
    first = @tree.entries[index]

    // Any of its names may be the one that was recorded. Its own record counts before another's.
    if first.checksum() is some(holds)
        and @known.suspicion(path, metadata, holds) is some(suspicion)
        and (not @suspects.has(first.path) or suspicion.was.inode == metadata.inode) {
      @suspects[first.path] = suspicion
    }

    @tree.entries.push(Entry { ..first, path, hard_link_to: first.path })
    return
  }

  kind: Kind = match metadata.kind {
    :folder => :folder
    :file => :file(@examine(found, path, metadata) else return)
    :link => :symlink(file_trees.link_target_of(found))
    :pipe => :pipe
    :socket | :char_device | :block_device | :unknown => :special
  }

  if has_other_names { @linked[identity] = @tree.entries.size }
  @tree.entries.push(entry_of(path, kind, metadata))
}

fn Scanner.examine(edit self, found: WalkEntry, path: Str, metadata: Metadata) -> File? {
  // A file gets the contents that were just read from it, unless a quick scan finds it unchanged.
  claim if succeeds and result is some(file) {
    (@depth is :quick and @known.unchanged(path, metadata) == file)
      or (last Contents.read returned contents and contents == file.contents)
  }

  // One that's read is suspected whenever the records say so, unless it was edited meanwhile.
  claim if succeeds
      and result is some(file)
      and @known.suspicion(path, metadata, file.contents.checksum) is some(suspicion) {
    @suspects.get(path) == suspicion
      or Contents.read never called
      or (last io.File.stat returned stat and stat.modified != metadata.modified)
  }

  // An edit that's made while it's read isn't taken for damage.
  claim identical(@suspects, old @suspects)
    or (last io.File.stat returned stat and stat.modified == metadata.modified)

  if @depth is :quick and @known.unchanged(path, metadata) is some(was) { return was }

  file = try file_trees.open_entry(found)
  contents = Contents.read(file, metadata.size, @block_size)
  @known.learn_older_damage(file, metadata, contents.checksum)
  if @known.suspicion(path, metadata, contents.checksum) is some(suspicion)
      and file.stat().modified == metadata.modified {
    @suspects[path] = suspicion
  }

  Metadata { inode, changed, .. } = metadata
  File {
    contents,
    inode,
    changed,
    standing: if changed < @settled_before { :settled } else { :fresh },
  }
}
