// Searches a drive for blocks that files ended with before they were appended to.
//
// A stripe keeps such a block until an update gets to replace it. The drive still has its bytes, at
// the start of a longer block, but neither a scan nor a later record says where.
import io
import sha256 { Sha256 }
import ./contents { Block, BlockSize }
import ./locations
import ./trees { Drive, Tree }

pub data Found { block: Block, path: Text, offset: Size }

data Candidate { path: Text, size: Size }

// Each file is read at most once, for all of the wanted blocks together.
pub type Search {
  drive: read Drive,
  block_size: BlockSize,
  wanted: Set<Block>,
  sizes: List<Size>,            // of the wanted blocks, in order
  candidates: List<Candidate>,  // the one that was changed most recently is last
}

// `in_stripes` has the drive's blocks that the parity is made of, and `now` is what a scan found.
pub fn Search.new(drive: Drive, now: Tree, in_stripes: [Block], block_size: BlockSize) -> Search {
  from drive

  present = now.blocks()
  wanted = Set.of(in_stripes.filter(block => block.size < block_size and not present.has(block)))
  sizes = Set.of(wanted.map(block => Size(block.size))).keys().sorted()

  // If these blocks are all still recorded, their files have changed since. Otherwise an update has
  // already recorded what one grew into, which may be any file.
  is_since_update = drive.tree.blocks().has_all(wanted)
  recorded = Set.of(drive.tree.entries.filter_map(entry => entry.checksum()))
  var files = List<(Int, Candidate)>()
  for entry in now.entries {
    :file(file) = entry.kind else continue
    if wanted.is_empty() or entry.hard_link_to is not none { continue }
    if is_since_update and recorded.has(file.contents.checksum) { continue }
    files.push((file.changed.seconds, Candidate { path: entry.path, size: file.contents.size }))
  }

  files.sort_by_int(file => file.0)
  Search { drive, block_size, wanted, sizes, candidates: files.map(file => copy file.1) }
}

// Reads on until this block turns up, and returns all the wanted ones that it comes across.
pub fn Search.look_for(edit self, block: Block) -> List<Found> {
  var found = List<Found>()
  while @wanted.has(block) and @candidates.pop() is some(candidate) {
    // What can't be read just isn't found.
    file = locations.open(@drive).open(candidate.path) catch _ { continue }
    for start in @wanted_starts(file, candidate) {
      if @wanted.swap_remove(start.block) { found.push(start) }
    }
  }

  found
}

fn Search.wanted_starts(self, file: io.File, candidate: Candidate) -> List<Found> {
  longest = @sizes.last() else return []
  var found = List<Found>()
  for offset in 0..candidate.size by @block_size {
    read = file.read_exact(offset, min(longest, candidate.size - offset)) catch _ { none }
    bytes = read else continue
    var start = Sha256.new()
    for size in @sizes {
      if size > bytes.size { break }
      start.add(bytes[start.size()..size])
      block = Block.with_digest(size, start.digest())
      if @wanted.has(block) { found.push(Found { block, path: candidate.path, offset }) }
    }
  }

  found
}
