// Finds what's on a drive now.
import file_details
import file_trees { WalkEntry }
import io
import system
import unix { Metadata }
import ./contents { BlockSize, Contents }
import ./trees { Entry, File, Kind, Tree }

// If there are failures, the tree is incomplete. Their paths are relative to its top.
pub data Scan { tree: Tree = Tree {}, failures: List<io.Error> = [] }

type Scanner {
  block_size: BlockSize,
  tree: Tree,
  // the first entry of each device and inode with many names
  linked: Map<(Int, Int), Size> = Map(),
}

pub fn scan(top: io.Folder, block_size: BlockSize) -> Scan {
  tree = Tree { entries: [entry_of("", :folder, file_details.metadata_of(top))] }
  var scanner = Scanner { block_size, tree }, failures = List<io.Error>()
  file_trees.walk_in(top, found => {
    // The file system owns this folder, and only root can read it.
    if found.relative_path == "lost+found".bytes and found.event is :found(:folder) { return :skip }

    if found.event is :failed(reason) { failures.push(file_trees.error_at(found, reason)) }
    if found.event is :found(_) {
      scanner.add(found) catch e { failures.push(e) }
    }

    :enter
  })

  Scan { tree: take scanner.tree, failures }
}

fn entry_of(path: Str, take kind: Kind, metadata: Metadata) -> Entry {
  Metadata { mode, user, group, modified, .. } = metadata
  Entry { path, kind, mode, user, group, modified }
}

// Adds nothing if the name has vanished since it was listed.
fn Scanner.add(edit self, found: WalkEntry) {
  metadata = file_trees.metadata_of(found) else return
  path = system.decode_file_name(found.relative_path)
  identity = (metadata.device, metadata.inode)
  has_other_names = metadata.links > 1 and metadata.kind is not :folder
  if has_other_names and @linked.get(identity) is some(index) {
    first = @tree.entries[index]
    @tree.entries.push(Entry { ..first, path, hard_link_to: first.path })
    return
  }

  kind: Kind = match metadata.kind {
    :folder => :folder
    :file => :file(@examine(found, metadata) else return)
    :link => :symlink(file_trees.link_target_of(found))
    :pipe => :pipe
    :socket | :char_device | :block_device | :unknown => :special
  }

  if has_other_names { @linked[identity] = @tree.entries.size }
  @tree.entries.push(entry_of(path, kind, metadata))
}

fn Scanner.examine(self, found: WalkEntry, metadata: Metadata) -> File? {
  file = try file_trees.open_entry(found)
  File { contents: Contents.read(file, metadata.size, @block_size) }
}
