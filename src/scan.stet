// Finds what's on a drive now, reading only the files that may have changed since it was recorded.
import file_details
import file_trees { WalkEntry }
import io
import system { FileTime }
import unix { Metadata }
import ./contents { BlockSize, Checksum, Contents }
import ./trees { Entry, File, Kind, Tree }

// If there are failures, the tree is incomplete. Their paths are relative to its top.
pub data Scan { tree: Tree = Tree {}, failures: List<io.Error> = [] }

// A quick look trusts sizes and times, and a thorough one reads every byte.
pub type Depth = quick | thorough

// The coarsest clock that a file system has, which is FAT's.
const clock_tick = 2s

// The recorded files, by each of the ways to recognize one.
type Known {
  by_path: Map<Text, Size> = Map(),
  by_inode: Map<Int, Size> = Map(),
  checksums: Set<Checksum> = Set(),
}

fn Known.of(recorded: Tree) -> Known {
  var known = Known {}
  for index, entry in recorded.entries {
    :file(file) = entry.kind else continue
    known.by_path[entry.path] = index
    _ = known.by_inode.get_or_insert(file.inode, index)
    known.checksums.add(file.contents.checksum)
  }

  known
}

type Scanner {
  block_size: BlockSize,
  depth: Depth,
  recorded: read Tree,
  known: Known,
  settled_before: FileTime,
  tree: Tree,
  // the first entry of each device and inode with many names
  linked: Map<(Int, Int), Size> = Map(),
}

pub fn scan_tree(
  top: io.Folder,
  recorded: Tree,
  block_size: BlockSize,
  depth: Depth = :quick,
) -> Scan {
  tree = Tree { entries: [entry_of("", :folder, file_details.metadata_of(top))] }
  settled_before = FileTime.of(Clock.now() - clock_tick)
  var scanner = Scanner {
    block_size,
    depth,
    recorded,
    known: Known.of(recorded),
    settled_before,
    tree,
  }

  var failures = List<io.Error>()
  file_trees.walk_in(top, found => {
    // The file system owns this folder, and only root can read it.
    if found.relative_path == "lost+found".bytes and found.event is :found(:folder) { return :skip }

    if found.event is :failed(reason) { failures.push(file_trees.error_at(found, reason)) }
    if found.event is :found(_) {
      scanner.add(found) catch e { failures.push(e) }
    }

    :enter
  })

  Scan { tree: take scanner.tree, failures }
}

fn entry_of(path: Str, take kind: Kind, metadata: Metadata) -> Entry {
  Metadata { mode, user, group, modified, .. } = metadata
  Entry { path, kind, mode, user, group, modified }
}

// Adds nothing if the name has vanished since it was listed.
fn Scanner.add(edit self, found: WalkEntry) {
  metadata = file_trees.metadata_of(found) else return
  path = system.decode_file_name(found.relative_path)
  identity = (metadata.device, metadata.inode)
  has_other_names = metadata.links > 1 and metadata.kind is not :folder
  if has_other_names and @linked.get(identity) is some(index) {
    first = @tree.entries[index]
    @tree.entries.push(Entry { ..first, path, hard_link_to: first.path })
    return
  }

  kind: Kind = match metadata.kind {
    :folder => :folder
    :file => :file(@examine(found, path, metadata) else return)
    :link => :symlink(file_trees.link_target_of(found))
    :pipe => :pipe
    :socket | :char_device | :block_device | :unknown => :special
  }

  if has_other_names { @linked[identity] = @tree.entries.size }
  @tree.entries.push(entry_of(path, kind, metadata))
}

// Returns the record of a file with this size and modification time, under this name or another.
fn Scanner.lookalike(self, path: Str, metadata: Metadata) -> (Str, read File)? {
  for candidate in [@known.by_path.get(path), @known.by_inode.get(metadata.inode)] {
    entry = @recorded.entries[candidate else continue]
    if entry.kind is :file(file)
        and file.contents.size == metadata.size
        and entry.modified == metadata.modified {
      return (entry.path, file)
    }
  }

  none
}

fn Scanner.examine(self, found: WalkEntry, path: Str, metadata: Metadata) -> File? {
  Metadata { inode, changed, .. } = metadata
  lookalike = @lookalike(path, metadata)

  // Some file systems renumber their inodes at each mount, so the last name has to match too.
  if @depth is :quick
      and lookalike is some((old_path, was))
      and was.standing is :settled
      and was.inode == inode
      and was.changed == changed
      and last_name(old_path) == last_name(path) {
    return was
  }

  file = try file_trees.open_entry(found)
  contents = Contents.read(file, metadata.size, @block_size)
  if lookalike is some((_, was))
      and not @known.checksums.has(contents.checksum)
      and file.stat().modified == metadata.modified {
    return File { contents: was.contents, inode, changed, standing: :damaged }
  }

  File {
    contents,
    inode,
    changed,
    standing: if changed < @settled_before { :settled } else { :fresh },
  }
}

fn last_name(path: Str) -> Str { path.cut_last('/').1 else path }
