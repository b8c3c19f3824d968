// Computes the blocks of a lost drive from the parity and the other drives.
import io
import ./catalog { Catalog }
import ./contents { Block }
import ./outgrown { Search }
import ./parity
import ./report { warn }
import ./sources { Sources }
import ./spare { Spare }
import ./stripes { Member }

// Why something can't be rebuilt.
pub data Lost { reason: Text }

pub type Recovery {
  catalog: read Catalog,
  drive: Size,
  slots: Map<Block, Size>,
  parity_file: io.File?,
  sources: Sources,
  searches: List<Search> = [],  // one for each drive, once they've been scanned again
}

pub fn Recovery.new(spare: Spare, catalog: Catalog, drive: Size) -> Recovery {
  var slots = Map<Block, Size>()
  for slot in 0..catalog.stripes.size {
    stripe = catalog.stripes[slot] else continue
    for member in stripe.members {
      if member.drive == drive { slots[member.block] = slot }
    }
  }

  parity_file: io.File? = spare.open_parity() catch e {
    warn(e.unquoted())
    none
  }

  Recovery { catalog, drive, slots, parity_file, sources: Sources(catalog.drives) }
}

// Parity comes first, so that a failing drive is read as little as possible.
pub fn Recovery.block(edit self, block: Block) -> List<u8> {
  claim if succeeds { Block.of(result) == block }

  @compute(block) catch lost { @find(Member { drive: @drive, block }) else fail lost }
}

fn Recovery.find(edit self, member: Member) -> List<u8>? {
  found = @sources.read_anywhere(member)
  if found is not none or not @searches.is_empty() { return found }
  for number, drive in @catalog.drives {
    now = @sources.rescan(number, @catalog.block_size)
    @searches.push(Search(drive, now, blocks_in_stripes(@catalog, number), @catalog.block_size))
  }

  @sources.read_anywhere(member)
}

fn blocks_in_stripes(catalog: Catalog, drive: Size) -> List<Block> {
  catalog.stripes.filter_map(slot => {
    stripe = try slot
    stripe.members.first_where(member => member.drive == drive)?.block
  })
}

// Like `find`, but goes on to search the member's drive, which may take as long as reading it.
fn Recovery.find_or_search(edit self, member: Member) -> List<u8>? {
  if @find(member) is some(bytes) { return bytes }
  for found in @searches[member.drive].look_for(member.block) {
    @sources.learn_place(member.drive, found)
  }

  @sources.read(member)
}

fn Recovery.compute(edit self, block: Block) -> List<u8> {
  slot = @slots.get(block) else fail Lost { reason: "no update has protected all of it" }
  stripe = @catalog.stripes[slot] else panic("only slots that are in use are listed")
  var others = List<List<u8>>()
  for member in stripe.members {
    if member.drive == @drive { continue }
    others.push(@find_or_search(member) else fail @lacking(member))
  }

  // Only as much parity as the block is long has to be sound.
  file = @parity_file else fail Lost { reason: "its parity can't be read" }
  stored = file.read_exact(slot * @catalog.block_size, block.size) catch _ { none }
  bytes =
    parity.solve(stored else fail Lost { reason: "its parity can't be read" }, others, block.size)
  if Block.of(bytes) != block { fail Lost { reason: "its parity is damaged" } }
  bytes
}

fn Recovery.lacking(self, member: Member) -> Lost {
  drive = @catalog.drives[member.drive]
  path = @sources.path_of(member)
    else return Lost { reason: "it needs a file that was removed from {drive.title_of("")}" }
  Lost { reason: "it needs {drive.title_of(path)}, which is changed, gone or unreadable" }
}

// Damaged parity is still good for a block that ends before the damage. Returns whether this slot's
// can give back a block that its drive should hold, but doesn't.
pub fn is_last_resort(spare: Spare, catalog: Catalog, slot: Size, edit sources: Sources) -> Bool {
  claim every member: Member {
    if (old sources).knows(member) { sources.knows(member) }
  }

  stripe = catalog.stripes[slot] else return false
  file = spare.open_parity() catch io.Error { reason: :missing, .. } { return false }
  at = slot * catalog.block_size
  if at >= file.size() { return false }

  var others = List<List<u8>>(), lacking = List<Member>()
  for member in stripe.members {
    if sources.read(member) is some(bytes) { others.push(bytes) } else { lacking.push(member) }
  }

  [member] = lacking else return false
  if sources.path_of(member) is none { return false }
  stored = file.read_exact(at, member.block.size) catch _ { none }
  stored is some(bytes) and Block.of(parity.solve(bytes, others, member.block.size)) == member.block
}
