// Finds blocks on the drives, and gives out only those that match their checksums.
import io
import ./contents { Block, BlockSize }
import ./drives
import ./scan { scan_tree }
import ./stripes { Member }
import ./trees { Drive, Entry }

type Place { file: Size, offset: Size }

// The places that should hold a block. The first few have turned out not to.
type Copies { places: List<Place> = [], failed: Size = 0 }

type Source {
  drive: read Drive,
  paths: List<Text> = [],
  copies: Map<Block, Copies> = Map(),
  latest: (Size, io.File)? = none,  // the file that was read last, which is still open
}

pub type Sources { by_drive: List<Source> }

pub fn Sources.new(all: [Drive]) -> Sources {
  var by_drive = List<Source>()
  for drive in all {
    var source = Source { drive }
    for entry in drive.tree.entries { source.learn(entry) }
    by_drive.push(source)
  }

  Sources { by_drive }
}

fn Source.learn(edit self, entry: Entry) {
  if entry.blocks().is_empty() { return }
  var offset = 0
  for block in entry.blocks() {
    @copies.get_or_insert(block, Copies {}).places.push(Place { file: @paths.size, offset })
    offset += block.size
  }

  @paths.push(entry.path)
}

// Learns where the blocks are now, since files may have moved after they were recorded. What can't
// be read just isn't found.
pub fn Sources.rescan(edit self, block_size: BlockSize) {
  for edit source in @by_drive {
    found = scan_tree(drives.open(source.drive), source.drive.tree, block_size) catch _ { continue }
    for entry in found.tree.entries { source.learn(entry) }
  }
}

// Like `read`, but tries the other drives too.
pub fn Sources.read_anywhere(edit self, member: Member) -> List<u8>? {
  if @read(member) is some(bytes) { return bytes }
  for drive in 0..@by_drive.size {
    if @read(Member { drive, block: member.block }) is some(bytes) { return bytes }
  }

  none
}

// Returns none if the member's drive has no good copy of it, whatever the reason.
pub fn Sources.read(edit self, member: Member) -> List<u8>? {
  claim if result is some(bytes) { Block.of(bytes) == member.block }

  edit source = @by_drive[member.drive]
  while source.next_place(member.block) is some(place) {
    // A tired drive may fail once and then work, so it gets a second try.
    found = source.read_at(place, member.block.size) catch _ {
      source.read_at(place, member.block.size) catch _ { none }
    }

    if found is some(bytes) and Block.of(bytes) == member.block { return found }
    source.copies.get_or_insert(member.block, Copies {}).failed += 1
  }

  none
}

fn Source.next_place(self, block: Block) -> Place? {
  copies = try @copies.get(block)
  copies.places.get(copies.failed)
}

fn Source.read_at(edit self, place: Place, size: Size) -> List<u8>? {
  if @latest?.0 != place.file {
    @latest = (place.file, drives.open(@drive).open(@paths[place.file]))
  }

  (_, file) = @latest else panic("it was just opened")
  file.read_exact(place.offset, size)
}

// Returns a file that should have the block, if the drive is recorded as having one.
pub fn Sources.path_of(self, member: Member) -> Str? {
  source = @by_drive[member.drive]
  source.paths[(try source.copies.get(member.block)).places[0].file]
}

// Returns, for each drive, the files in which a block wasn't what it should be.
pub fn Sources.into_failed_paths(take self) -> List<Set<Text>> {
  @by_drive.map(source => {
    var paths = Set<Text>()
    for _, copies in source.copies {
      for place in copies.places[..copies.failed] { paths.add(source.paths[place.file]) }
    }

    paths
  })
}
