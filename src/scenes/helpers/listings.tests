// What a test finds in a folder.
import file_details
import io
import system { FileKind, FileTime }
import unix { Metadata }
import server/scenarios { main_host }

// All that a rebuild has to bring back of one name.
pub data Item {
  path: Text,        // within the folder that's listed
  first_name: Text,  // the first path with the same inode
  kind: FileKind,
  mode: Int,
  user: Int,
  group: Int,
  modified: FileTime,
  contents: List<u8>,  // a link's are its target
}

fn items_with_inodes(top: Str) -> List<(Item, Int)> {
  main_host().run_function(() => {
    folder = io.Folder.open_to_read(".").subfolder(top)
    var items = List<(Item, Int)>(), first_names = Map<Int, Text>()
    for entry in folder.walk("", _ => true) {
      path = entry.name
      details = file_details.metadata_in(folder, path) else panic("it was just listed")
      Metadata { kind, mode, user, group, modified, inode, .. } = details
      contents: List<u8> = match kind {
        :file => folder.read(path)
        :link => file_details.link_target_in(folder, path)
        else => []
      }

      first_name = first_names.get_or_insert(inode, path)
      items.push((Item { path, first_name, kind, mode, user, group, modified, contents }, inode))
    }

    items
  })
}

// Lists everything in a folder, at any depth.
pub fn listing(top: Str) -> List<Item> { items_with_inodes(top).map(found => copy found.0) }

pub fn only(items: [Item], paths: [Text]) -> List<Item> {
  items.filter(item => paths.has(item.path))
}

pub fn names_in_tree(top: Str) -> List<Text> { listing(top).map(item => copy item.path) }

pub fn names_in(folder: Str) -> List<Text> {
  main_host().run_function(() => io.list_names("./{folder}"))
}

pub data FileCopy { path: Text, inode: Int, contents: List<u8> }

// Their paths begin with `top`.
pub fn files_in(top: Str) -> List<FileCopy> {
  var files = List<FileCopy>()
  for (item, inode) in take items_with_inodes(top) {
    if item.kind is :file {
      files.push(FileCopy { path: "{top}/{item.path}", inode, contents: item.contents })
    }
  }

  files
}

pub fn inode_of(path: Path) -> Int? { main_host().run_function(() => io.stat(path)?.inode) }

pub fn details_of(path: Path) -> (Int, Int, Int, FileTime) {
  found = main_host().run_function(() => file_details.metadata(path, false)) else panic("missing")
  (found.mode, found.user, found.group, found.modified)
}
