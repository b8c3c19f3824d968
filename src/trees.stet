// What's recorded of a drive's folder tree.
import system { FileTime }
import ./contents { Block, Checksum, Contents }
import ./report { shown }

pub type Mode = Int where 0 <= it <= 0o7777
pub type OwnerId = Int where 0 <= it < 0xffff_ffff
pub type Time = FileTime where 0 <= it.subsecond_nanos < 1_000_000_000

// How far a file's recorded contents can be taken for what's on the drive.
pub type Standing =
  | settled  // they're right for as long as the file's size, times and inode stay the same
  | fresh    // it was read so soon after a change that another might not have moved its times
  | damaged  // only in older catalogs, which don't say what it holds instead
  // It holds what has this checksum instead, though nobody seems to have written to it.
  | damaged_to(Checksum)

pub data File { contents: Contents, inode: Int, changed: Time, standing: Standing }

pub type Kind =
  | folder
  | file(File)
  | symlink(target: List<u8>)
  | pipe
  | special  // a socket or a device

pub data Entry {
  path: Text,  // relative to the top of the drive, which is ""
  kind: Kind,
  mode: Mode,
  user: OwnerId,
  group: OwnerId,
  modified: Time,
  hard_link_to: Text? = none,  // the first path with the same inode
}

// Each folder comes before what's in it.
pub data Tree { entries: List<Entry> = [] }

// The top of the drive is its own folder.
pub fn folder_of(path: Str) -> Str {
  if path.cut_last('/') is (folder, some(_)) { folder } else { "" }
}

expect folder_of("a/b/c") == "a/b" and folder_of("a") == "" and folder_of("") == ""

pub fn is_within(path: Str, folder: Str) -> Bool {
  folder.is_empty() or (path.strip_prefix(folder) is some(rest) and (rest == "" or rest[0] == '/'))
}

expect is_within("a/b", "a") and is_within("a", "a") and is_within("a", "")
expect not is_within("ab", "a") and not is_within("a", "a/b")

pub fn last_name(path: Str) -> Str { path.cut_last('/').1 else path }

expect last_name("a/b/c") == "c" and last_name("c") == "c"

pub fn Entry.blocks(self) -> [Block] {
  if @kind is :file(file) { file.contents.blocks } else { [] }
}

pub fn Entry.checksum(self) -> Checksum? {
  if @kind is :file(file) { file.contents.checksum } else { none }
}

pub fn Entry.first_name(self) -> Str { @hard_link_to else @path }

pub fn Entry.is_damaged(self) -> Bool {
  @kind is :file(file) and file.standing is :damaged | :damaged_to(_)
}

pub spec fn has_block(entries: [Entry], block: Block) -> Bool {
  any entry in entries { entry.blocks().has(block) }
}

// Returns each different block once, in the order of the files.
pub fn Tree.blocks(self) -> Set<Block> {
  claim every block: Block { result.has(block) == has_block(@entries, block) }

  var blocks = Set<Block>()
  for entry in @entries { blocks.extend(entry.blocks()) }

  blocks
}

pub data Drive { name: Text, folder: Text, tree: Tree = Tree {} }

// Returns how a report names a path on this drive.
pub fn Drive.title_of(self, path: Str) -> Text { shown("{@name}/{path}") }

// Nothing differs, except that some files that were taken as sound are now damaged.
pub spec fn Drive.is_same_but_for_new_damage(self, was: Drive) -> Bool {
  (@name, @folder, @tree.entries.size) == (was.name, was.folder, was.tree.entries.size)
    and every at in 0..@tree.entries.size {
      @tree.entries[at] == was.tree.entries[at]
        or @tree.entries[at].is_newly_damaged(was.tree.entries[at])
    }
}

spec fn Entry.is_newly_damaged(self, was: Entry) -> Bool {
  was.kind is :file(sound)
    and sound.standing is :settled | :fresh
    and @kind is :file(file)
    and file.standing is :damaged_to(holds)
    and holds != sound.contents.checksum
    and self == Entry { ..was, kind: :file(File { ..sound, standing: file.standing }) }
}
