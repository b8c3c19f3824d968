// Computes a drive's blocks from the parity and the other drives.
import io
import ./catalog { Catalog }
import ./contents { Block }
import ./outgrown { Search }
import ./parity
import ./report { warn }
import ./sources { Sources }
import ./spare { Spare }
import ./stripes { Member }

// Why something can't be rebuilt.
pub data Lost { reason: Text }

pub type Recovery {
  catalog: read Catalog,
  slots: Map<Member, Size>,
  parity_file: io.File?,
  sources: Sources,
  searches: List<Search> = [],  // one for each drive, once they've been scanned again
}

pub fn Recovery.new(spare: Spare, catalog: Catalog) -> Recovery {
  from catalog

  var slots = Map<Member, Size>()
  for slot in 0..catalog.stripes.size {
    stripe = catalog.stripes[slot] else continue
    for member in stripe.members { slots[member] = slot }
  }

  parity_file: io.File? = spare.open_parity() catch e {
    warn(e.unquoted())
    none
  }

  Recovery { catalog, slots, parity_file, sources: Sources(catalog.drives) }
}

pub fn Recovery.has_stripe_for(self, member: Member) -> Bool { @slots.has(member) }

// Parity comes first, so that a failing drive is read as little as possible.
pub fn Recovery.block(edit self, member: Member) -> List<u8> {
  claim if succeeds { Block.of(result) == member.block }

  @compute(member) catch lost { @find(member) else fail lost }
}

fn Recovery.find(edit self, member: Member) -> List<u8>? {
  found = @sources.read_anywhere(member)
  if found is not none or not @searches.is_empty() { return found }
  for number, drive in @catalog.drives {
    now = @sources.rescan(number, @catalog.block_size)
    @searches.push(Search(drive, now, blocks_in_stripes(@catalog, number), @catalog.block_size))
  }

  @sources.read_anywhere(member)
}

fn blocks_in_stripes(catalog: Catalog, drive: Size) -> List<Block> {
  var blocks = List<Block>()
  for slot in catalog.stripes {
    stripe = slot else continue
    for member in stripe.members {
      if may_be_on(member, drive, catalog) { blocks.push(member.block) }
    }
  }

  blocks
}

// A retired drive's files have copies, which may be on any of the others.
fn may_be_on(member: Member, drive: Size, catalog: Catalog) -> Bool {
  member.drive == drive or catalog.is_retired(member.drive)
}

// Like `find`, but goes on to search the member's drive, which may take as long as reading it.
fn Recovery.find_or_search(edit self, member: Member) -> List<u8>? {
  if @find(member) is some(bytes) { return bytes }
  for drive in 0..@searches.size {
    if not may_be_on(member, drive, @catalog) { continue }
    for found in @searches[drive].look_for(member.block) { @sources.learn_place(drive, found) }
    if @sources.read(Member { ..member, drive }) is some(bytes) { return bytes }
  }

  none
}

fn Recovery.compute(edit self, wanted: Member) -> List<u8> {
  block = wanted.block
  slot = @slots.get(wanted) else fail Lost { reason: "no update has protected all of it" }
  stripe = @catalog.stripes[slot] else panic("only slots that are in use are listed")
  var others = List<List<u8>>()
  for member in stripe.members {
    if member == wanted { continue }
    others.push(@find_or_search(member) else fail @lacking(member))
  }

  // Only as much parity as the block is long has to be sound.
  file = @parity_file else fail Lost { reason: "its parity can't be read" }
  stored = file.read_exact(slot * @catalog.block_size, block.size) catch _ { none }
  bytes =
    parity.solve(stored else fail Lost { reason: "its parity can't be read" }, others, block.size)
  if Block.of(bytes) != block { fail Lost { reason: "its parity is damaged" } }
  bytes
}

fn Recovery.lacking(self, member: Member) -> Lost {
  drive = @catalog.drives.get(member.drive)
    else return Lost { reason: "it needs a copy of a file that was on a retired drive" }
  path = @sources.path_of(member)
    else return Lost { reason: "it needs a file that was removed from {drive.title_of("")}" }
  Lost { reason: "it needs {drive.title_of(path)}, which is changed, gone or unreadable" }
}

// Damaged parity is still good for a block that ends before the damage. Returns those of these
// slots from which a rebuild would get back a block that its drive should hold, but doesn't.
pub fn last_resorts(
  spare: Spare,
  catalog: Catalog,
  slots: [Size],
  edit sources: Sources,
) -> Set<Size> {
  claim every member: Member {
    if (old sources).knows(member) { sources.knows(member) }
  }

  var needed = Set<Size>()
  if slots.is_empty() { return needed }
  size = spare.open_parity().size() catch io.Error { reason: :missing, .. } { return needed }

  var recovery = Recovery(spare, catalog)
  for slot in slots {
    stripe = catalog.stripes[slot] else continue
    if slot * catalog.block_size >= size { continue }
    for member in stripe.members {
      if sources.path_of(member) is none or sources.read(member) is not none { continue }
      _ = recovery.compute(member) catch _ { continue }
      needed.add(slot)
    }
  }

  needed
}
