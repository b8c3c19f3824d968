// What's recorded of a drive's folder tree.
import system { FileTime }
import ./contents { Block, Contents }
import ./report { shown }

pub type Mode = Int where 0 <= it <= 0o7777
pub type OwnerId = Int where 0 <= it < 0xffff_ffff
pub type Time = FileTime where 0 <= it.subsecond_nanos < 1_000_000_000

// How far a file's recorded contents can be taken for what's on the drive.
pub type Standing =
  | settled  // they're right for as long as the file's size, times and inode stay the same
  | fresh    // it was read so soon after a change that another might not have moved its times
  | damaged  // it holds something else, though nobody seems to have written to it

pub data File { contents: Contents, inode: Int, changed: Time, standing: Standing }

pub type Kind =
  | folder
  | file(File)
  | symlink(target: List<u8>)
  | pipe
  | special  // a socket or a device

pub data Entry {
  path: Text,  // relative to the top of the drive, which is ""
  kind: Kind,
  mode: Mode,
  user: OwnerId,
  group: OwnerId,
  modified: Time,
  hard_link_to: Text? = none,  // the first path with the same inode
}

// Each folder comes before what's in it.
pub data Tree { entries: List<Entry> = [] }

pub fn Entry.blocks(self) -> [Block] {
  if @kind is :file(file) { file.contents.blocks } else { [] }
}

pub fn Entry.is_damaged(self) -> Bool { @kind is :file(file) and file.standing is :damaged }

pub spec fn has_block(entries: [Entry], block: Block) -> Bool {
  any entry in entries { entry.blocks().has(block) }
}

// Returns each different block once, in the order of the files.
pub fn Tree.blocks(self) -> Set<Block> {
  claim every block: Block { result.has(block) == has_block(@entries, block) }

  var blocks = Set<Block>()
  for entry in @entries { blocks.extend(entry.blocks()) }

  blocks
}

pub data Drive { name: Text, folder: Text, tree: Tree = Tree {} }

// Returns how a report names a path on this drive.
pub fn Drive.title_of(self, path: Str) -> Text { shown("{@name}/{path}") }
