// The parity file, which has a slot of one block for each stripe.
//
// Parity is never changed in place. A stripe's new parity goes in a slot that the saved catalog
// doesn't use, and takes effect when the next catalog is saved. So whenever the power fails, the
// catalog and the parity agree.
import io
import ./catalog { Catalog }
import ./contents { Block, BlockSize }
import ./parity
import ./scan { Depth }
import ./spare { Spare }
import ./stripes { Job, Member, Stripe, are_same, is_carried_out, stripe_at }
import ./trees { Drive }

// Returns the slots whose parity is recorded as damaged or is cut off, or, in a thorough look, is
// unreadable or wrong.
pub fn damaged_slots(spare: Spare, catalog: Catalog, depth: Depth) -> List<Size> {
  opened: io.File? = spare.open_parity() catch io.Error { reason: :missing, .. } { none }
  size = opened?.size() else 0
  var damaged = List<Size>()
  for slot in 0..catalog.stripes.size {
    stripe = catalog.stripes[slot] else continue
    at = slot * catalog.block_size
    is_sound = stripe.parity is some(block)
      and at + block.size <= size
      and (depth is :quick or (opened is some(file) and holds(file, at, block)))
    if not is_sound { damaged.push(slot) }
  }

  damaged
}

fn holds(file: io.File, at: Int, block: Block) -> Bool {
  // Parity only passes if it was read, and has its checksum.
  claim if result {
    last io.File.read_exact returned some(bytes) and Block.of(bytes) == block
  }

  found = file.read_exact(at, block.size) catch _ { return false }
  found is some(bytes) and Block.of(bytes) == block
}

pub type Writer {
  file: io.File,
  pub readonly catalog: Catalog,
  is_taken: List<Bool>,  // by the saved catalog, or by a stripe that's been written since
  search_from: Size = 0,
}
  // Every slot that the catalog uses is out of reach of a write.
  claim every slot in 0..@catalog.stripes.size {
    @catalog.stripes[slot] is none or @is_taken.get(slot) == true
  }

spec fn Writer.reserves(self, slot: Int) -> Bool { @is_taken.get(slot) == true }

fn slots_in_use(catalog: Catalog) -> List<Bool> {
  catalog.stripes.map(stripe => stripe is not none)
}

pub fn Writer.open(spare: Spare, take catalog: Catalog) -> Writer {
  claim if succeeds { are_same(result.catalog.stripes, (old catalog).stripes) }
  claim before Spare.save(_, saved) {
    saved.drives == (old catalog).drives and are_same(saved.stripes, (old catalog).stripes)
  }

  claim before Writer.release_slots(_) { io.Folder.sync returned _ }

  is_taken = slots_in_use(catalog)
  var writer = Writer { file: spare.open_parity_to_write(), catalog, is_taken }

  // An earlier run may have stopped before its catalog was durable, or between the two copies.
  // What it left at the end of the parity goes first, since that may have filled the spare.
  spare.sync()
  writer.release_slots()
  spare.save(writer.catalog)
  writer
}

// Each block has the size and the checksum of the member in its position.
pub spec fn are_blocks_of(members: [Member], blocks: [List<u8>]) -> Bool {
  blocks.size == members.size
    and every at in 0..members.size { Block.of(blocks[at]) == members[at].block }
}

pub fn Writer.write(edit self, job: Job, blocks: [List<u8>]) {
  proved require are_blocks_of(job.members, blocks)
  require blocks.all(block => block.size <= @catalog.block_size)
  require if job.replaces is some(slot) {
    @catalog.stripes.get(slot) is some(some(_))
  } else {
    true
  }

  // What it writes is the parity of the members that it records, in the slot that it records.
  claim before io.File.write_at(_, _, bytes) { bytes == parity.combine(blocks) }
  claim if succeeds and job.members.size > 0 {
    any io.File.write_at(_, at, bytes) returned _ {
      stripe_at(@catalog.stripes, at / @catalog.block_size) is some(stripe)
        and stripe.members == job.members
        and stripe.parity == Block.of(bytes)
    }
  }

  // The job's stripe takes the place of the one that it replaces, and the others stay as they are.
  claim if succeeds { is_carried_out(job, old @catalog.stripes, @catalog.stripes) }

  // It writes inside one slot that wasn't taken, and frees none, not even the one that it replaces.
  claim before io.File.write_at(_, at, bytes) {
    at % old @catalog.block_size == 0
      and bytes.size <= old @catalog.block_size
      and not (old self).reserves(at / old @catalog.block_size)
  }

  claim every slot in 0..(old @is_taken).size {
    if (old self).reserves(slot) { @reserves(slot) }
  }

  if job.members.size > 0 {
    combined = parity.combine(blocks)
    slot = @take_free_slot()
    @file.write_at(slot * @catalog.block_size, combined)
    @catalog.stripes.grow_to(slot + 1, none)
    @catalog.stripes[slot] = Stripe(job.members, Block.of(combined))
  }

  if job.replaces is some(slot) { @catalog.stripes[slot] = none }
}

fn Writer.take_free_slot(edit self) -> Size {
  while @is_taken.get(@search_from) == true { @search_from += 1 }
  @is_taken.grow_to(@search_from + 1, false)
  @is_taken[@search_from] = true
  @search_from
}

// From the next commit on, the saved catalog no longer has the drive that's being retired.
pub fn Writer.forget_retiring(edit self) {
  claim @catalog == Catalog { ..old @catalog, retiring: none }

  @catalog.retiring = none
}

// Makes what's been written take effect, as the parity of these drives.
pub fn Writer.commit(edit self, spare: Spare, drives: [Drive]) {
  claim before Spare.save(_, saved) {
    saved.drives == drives and saved.stripes == old @catalog.stripes
  }

  claim if succeeds {
    @catalog.drives == drives and are_same(@catalog.stripes, old @catalog.stripes)
  }

  claim if succeeds {
    last Spare.save(_, saved) returned _
      and saved.drives == drives
      and saved.stripes == old @catalog.stripes
  }

  // The catalog never names parity that isn't on the disk yet.
  claim before Spare.save(_, _) { io.File.sync returned _ }

  // The parity that it replaces is kept until the catalog is saved.
  claim before Writer.release_slots(_) { Spare.save returned _ }

  @file.sync()
  @catalog.drives = copy drives
  spare.save(@catalog)
  @release_slots()
}

// Frees the slots that the catalog doesn't use, which has to be the one that's saved.
fn Writer.release_slots(edit self) {
  claim are_same(@catalog.stripes, old @catalog.stripes) and @catalog.drives == old @catalog.drives

  // No stripe's parity is cut off.
  claim before io.File.resize(_, end) {
    every slot, stripe in (old @catalog).stripes {
      stripe is not some(kept)
        or (slot + 1) * old @catalog.block_size <= end
        or (kept.parity is some(block) and slot * old @catalog.block_size + block.size <= end)
    }
  }

  while @catalog.stripes.last() is some(none) { _ = @catalog.stripes.pop() }
  @is_taken = slots_in_use(@catalog)
  @search_from = 0

  // It's cut right after the last parity, since space that it gained before a failed sync may not
  // keep what's written there later.
  end = @catalog.stripes.size * @catalog.block_size
  unused = match @catalog.stripes.last() {
    some(some(stripe)) => @catalog.block_size - stored_size(stripe, @catalog.block_size)
    else => 0
  }

  if @file.size() > end { @file.resize(end - unused) }
}

// Any of a slot may be in use if its parity is damaged.
fn stored_size(stripe: Stripe, block_size: BlockSize) -> Int {
  min(stripe.parity?.size else block_size, block_size)
}
