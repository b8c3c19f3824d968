// Finds blocks on the drives, and gives out only those that match their checksums.
import io
import ./contents { Block, BlockSize }
import ./locations
import ./outgrown { Found }
import ./scan { scan_tree }
import ./stripes { Member, is_held }
import ./trees { Drive, Entry, Tree, has_block }
import ./whereabouts { Whereabouts }

type Place { file: Size, offset: Size }

// The places that should hold a block. The first few have turned out not to.
type Copies { places: List<Place> = [], failed: Size = 0 }

type Source {
  drive: read Drive,
  paths: List<Text> = [],
  copies: Map<Block, Copies> = Map(),
  whereabouts: Whereabouts,
  latest: (Size, Text, io.File)? = none,  // the file that was read last, which is still open
}

pub type Sources { by_drive: List<Source> }

spec fn Source.knows(self, block: Block) -> Bool {
  @copies.get(block) is some(copies) and copies.places.size > 0
}

spec fn Source.has_failed(self) -> Bool {
  any _, copies in @copies { copies.failed > 0 }
}

// It has somewhere to look for each block on the drives.
pub spec fn Sources.knows_all(self, all: [Drive]) -> Bool {
  every member: Member {
    if is_held(all, member) { @knows(member) }
  }
}

pub spec fn Sources.knows(self, member: Member) -> Bool {
  member.drive < @by_drive.size and @by_drive[member.drive].knows(member.block)
}

// Some file didn't have a block that it should have had.
pub spec fn Sources.has_failed(self) -> Bool {
  any source in @by_drive { source.has_failed() }
}

pub fn Sources.new(all: [Drive]) -> Sources {
  claim result.knows_all(all)

  var by_drive = List<Source>()
  for number, drive in all {
    invariant by_drive.size == number

    var source = Source { drive, whereabouts: Whereabouts(drive) }
    for at, entry in drive.tree.entries {
      invariant every block: Block {
        if has_block(drive.tree.entries[..at], block) { source.knows(block) }
      }

      source.learn(entry)
    }

    by_drive.push(source)
  }

  Sources { by_drive }
}

fn Source.learn(edit self, entry: Entry) {
  claim every block: Block {
    if (old self).knows(block) or entry.blocks().has(block) { @knows(block) }
  }

  if entry.blocks().is_empty() { return }
  var offset = 0
  for block in entry.blocks() {
    @copies.get_or_insert(block, Copies {}).places.push(Place { file: @paths.size, offset })
    offset += block.size
  }

  @paths.push(entry.path)
}

// Learns where a drive's blocks are now, since files may have moved after they were recorded, and
// returns what it found. What can't be read just isn't found.
pub fn Sources.rescan(edit self, drive: Size, block_size: BlockSize) -> Tree {
  edit source = @by_drive[drive]
  found = scan_tree(locations.open(source.drive), source.drive.tree, block_size) catch _ {
    return Tree {}
  }

  for entry in found.tree.entries { source.learn(entry) }
  source.learn_grown_files(found.tree)
  found.tree
}

pub fn Sources.learn_place(edit self, drive: Size, found: Found) {
  edit source = @by_drive[drive]
  place = Place { file: source.paths.size, offset: found.offset }
  source.copies.get_or_insert(found.block, Copies {}).places.push(place)
  source.paths.push(found.path)
}

// A file that has been appended to still begins with its recorded blocks, though a scan cuts the
// last of them differently. If it's been renamed too, as a log often is, its inode saves a
// search. A wrong guess does no harm, since each block is checked as it's read.
fn Source.learn_grown_files(edit self, now: Tree) {
  var by_inode = Map<Int, read Entry>()
  for entry in now.entries {
    if entry.kind is :file(file) { by_inode[file.inode] = entry }
  }

  for was in @drive.tree.entries {
    :file(recorded) = was.kind else continue
    entry = by_inode.get(recorded.inode) else continue
    if entry.kind is :file(file) and file.contents.size > recorded.contents.size {
      @learn(Entry { ..was, path: entry.path })
    }
  }
}

// Like `read`, but tries the other drives too.
pub fn Sources.read_anywhere(edit self, member: Member) -> List<u8>? {
  if member.drive < @by_drive.size and @read(member) is some(bytes) { return bytes }
  for drive in 0..@by_drive.size {
    if @read(Member { drive, block: member.block }) is some(bytes) { return bytes }
  }

  none
}

// Returns none if the member's drive has no good copy of it, whatever the reason.
pub fn Sources.read(edit self, member: Member) -> List<u8>? {
  claim if result is some(bytes) { Block.of(bytes) == member.block }

  // A block that can't be read is remembered, so that its file can be named.
  claim if (old self).has_failed() or (result is none and (old self).knows(member)) {
    @has_failed()
  }

  claim every other: Member {
    if (old self).knows(other) { @knows(other) }
  }

  edit source = @by_drive[member.drive]
  while source.next_place(member.block) is some(place) {
    found = source.read_following(place, member.block)
    if found is not none { return found }
    source.copies.get_or_insert(member.block, Copies {}).failed += 1
  }

  none
}

fn Source.next_place(self, block: Block) -> Place? {
  copies = try @copies.get(block)
  copies.places.get(copies.failed)
}

// The file may have been moved, and then its new folder too.
const most_moves = 2

fn Source.read_following(edit self, place: Place, block: Block) -> List<u8>? {
  var path = copy @paths[place.file]
  for moves in 0..=most_moves {
    if moves > 0 {
      moved = try @whereabouts.moved_to(@paths[place.file])
      if moved == path { break }
      path = moved
    }

    // A tired drive may fail once and then work, so it gets a second try.
    found = @read_at(place, path, block.size) catch _ {
      @read_at(place, path, block.size) catch _ { none }
    }

    if found is some(bytes) and Block.of(bytes) == block { return found }
  }

  none
}

fn Source.read_at(edit self, place: Place, path: Str, size: Size) -> List<u8>? {
  if @latest?.0 != place.file or @latest?.1 != path {
    @latest = (place.file, path, locations.open(@drive).open(path))
  }

  (_, _, file) = @latest else panic("it was just opened")
  file.read_exact(place.offset, size)
}

// Returns a file that should have the block, if the drive is recorded as having one.
pub fn Sources.path_of(self, member: Member) -> Str? {
  source = try @by_drive.get(member.drive)
  source.paths[(try source.copies.get(member.block)).places[0].file]
}

// Returns, for each drive, the files in which a block wasn't what it should be.
pub fn Sources.into_failed_paths(take self) -> List<Set<Text>> {
  claim if (old self).has_failed() {
    any paths in result { not paths.is_empty() }
  }

  @by_drive.map(source => source.failed_paths())
}

fn Source.failed_paths(self) -> Set<Text> {
  claim if @has_failed() { not result.is_empty() }

  var paths = Set<Text>()
  for _, copies in @copies {
    spec had = paths.size
    for at, place in copies.places[..copies.failed] {
      invariant paths.size >= had and (at == 0 or paths.size > 0)

      paths.add(@paths[place.file])
    }
  }

  paths
}
