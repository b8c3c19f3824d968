// Decides which blocks share their parity.
import bytes { Bytes }
import ./contents { Block }
import ./trees { Drive, has_block }

// A block of the drive with this number.
pub data Member { drive: Size, block: Block }

// Some blocks, and the checksum of their parity. Stripes are numbered by their slot in the parity
// file.
pub type Stripe { pub readonly members: List<Member>, pub readonly parity: Block }
  // Losing a drive takes at most one block from a stripe.
  // allow(slow-guard): it only has as many members as there are drives.
  claim are_on_different_drives(@members)

pub Stripe is Bytes

pub fn Stripe.new(take members: List<Member>, parity: Block) -> Stripe {
  proved require are_on_different_drives(members)

  Stripe { members, parity }
}

pub spec fn are_on_different_drives(members: [Member]) -> Bool {
  every later in 0..members.size {
    every earlier in 0..later { members[earlier].drive != members[later].drive }
  }
}

// A stripe to write. If it has no members, the one that it replaces is just dropped.
pub type Job { pub readonly replaces: Size?, pub readonly members: List<Member> }
  claim are_on_different_drives(@members)

pub fn Job.new(replaces: Size?, take members: List<Member>) -> Job {
  proved require are_on_different_drives(members)

  Job { replaces, members }
}

spec fn is_held(drives: [Drive], member: Member) -> Bool {
  member.drive < drives.size and has_block(drives[member.drive].tree.entries, member.block)
}

spec fn is_placed(stripes: [Stripe?], member: Member) -> Bool {
  any slot in stripes { slot is some(stripe) and stripe.members.has(member) }
}

// The parity covers just what the drives hold.
spec fn is_current(stripes: [Stripe?], drives: [Drive]) -> Bool {
  every member: Member { is_placed(stripes, member) == is_held(drives, member) }
}

fn add_members(edit members: Set<Member>, drive: Size, blocks: Set<Block>) {
  claim every member: Member {
    members.has(member)
      == ((old members).has(member) or (member.drive == drive and blocks.has(member.block)))
  }

  for block in blocks { members.add(Member { drive, block }) }
}

// Returns the blocks that the drives' files consist of.
fn members_of(drives: [Drive]) -> Set<Member> {
  claim every member: Member { result.has(member) == is_held(drives, member) }

  var members = Set<Member>()
  for number, drive in drives { add_members(edit members, number, drive.tree.blocks()) }

  members
}

// Returns the blocks that are in some stripe.
fn placed(stripes: [Stripe?]) -> Set<Member> {
  claim every member: Member { result.has(member) == is_placed(stripes, member) }

  var members = Set<Member>()
  for slot in stripes {
    if slot is some(stripe) { members.extend(stripe.members) }
  }

  members
}

// A stale stripe has a block that its drive no longer holds, so it can't rebuild the others.
fn Stripe.is_stale(self, held: Set<Member>) -> Bool { @members.any(member => not held.has(member)) }

// Returns the blocks that could be rebuilt from what the drives hold.
pub fn protected(stripes: [Stripe?], drives: [Drive]) -> Set<Member> {
  held = members_of(drives)
  var members = Set<Member>()
  for slot in stripes {
    if slot is some(stripe) and not stripe.is_stale(held) { members.extend(stripe.members) }
  }

  members
}

// The blocks that need a stripe, in a queue for each drive.
type Waiting { queues: List<Deque<Block>> }

fn Waiting.new(members: Set<Member>, drive_count: Size) -> Waiting {
  var queues = List.filled(drive_count, Deque<Block>())
  for member in members { queues[member.drive].push_back(member.block) }
  Waiting { queues }
}

// Adds the next block of each drive that has none among the members.
fn Waiting.fill(edit self, take members: List<Member>) -> List<Member> {
  claim every member in old members { result.has(member) }
  claim if are_on_different_drives(old members) { are_on_different_drives(result) }

  for drive in 0..@queues.size {
    if members.any(member => member.drive == drive) { continue }
    if @queues[drive].pop_front() is some(block) { members.push(Member { drive, block }) }
  }

  members
}

spec fn keeps_what_is_held(job: Job, stripes: [Stripe?], drives: [Drive]) -> Bool {
  slot = job.replaces else return true
  slot < stripes.size and stripes[slot] is some(stripe) and every member in stripe.members {
    if is_held(drives, member) { job.members.has(member) }
  }
}

// Returns the stripes to write, so that the parity covers just what the drives hold.
pub fn plan(stripes: [Stripe?], drives: [Drive]) -> List<Job> {
  claim if is_current(stripes, drives) { result.is_empty() }

  // A block that its drive still holds is never dropped from its stripe.
  claim every job in result { keeps_what_is_held(job, stripes, drives) }

  held = members_of(drives)
  covered = placed(stripes)
  uncovered = held.filter(member => not covered.has(member))
  if uncovered.is_empty() and held.has_all(covered) { return [] }

  var waiting = Waiting(uncovered, drives.size), jobs = List<Job>()

  // Stale stripes go first. They have to be rewritten anyway, so new blocks cost least there.
  for wants_stale in [true, false] {
    for slot in 0..stripes.size {
      stripe = stripes[slot] else continue
      if stripe.is_stale(held) != wants_stale { continue }
      members = waiting.fill(stripe.members.filter(member => held.has(member)))
      if members != stripe.members { jobs.push(Job { replaces: slot, members }) }
    }
  }

  loop {
    members = waiting.fill([])
    if members.is_empty() { return jobs }
    jobs.push(Job { replaces: none, members })
  }
}

// Each entry of one drive has the same blocks as some entry of the other, whatever its name.
spec fn has_all_contents(drive: Drive, of: Drive) -> Bool {
  every entry in of.tree.entries {
    any other in drive.tree.entries { other.blocks() == entry.blocks() }
  }
}

// If files have only been renamed, moved or copied within their drives, no stripe is rewritten.
pub proof fn renaming_rewrites_nothing(stripes: [Stripe?], was: [Drive], now: [Drive]) {
  require is_current(stripes, was), now.size == was.size
  require every at in 0..was.size {
    has_all_contents(now[at], was[at]) and has_all_contents(was[at], now[at])
  }

  claim plan(stripes, now).is_empty()
}
