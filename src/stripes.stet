// Decides which blocks share their parity.
import bytes { Bytes }
import ./contents { Block }
import ./trees { Drive, has_block }

// A block of the drive with this number. If the catalog has no such drive, it's been retired.
pub data Member { drive: Size, block: Block }

// Some blocks, and the checksum of their parity, or none if that's known to be damaged. Stripes are
// numbered by their slot in the parity file.
pub type Stripe { pub readonly members: List<Member>, pub readonly parity: Block? }
  // Losing a drive takes at most one block from a stripe.
  // allow(slow-guard): it only has as many members as there are drives.
  claim are_on_different_drives(@members)

pub Stripe is Bytes

pub fn Stripe.new(take members: List<Member>, parity: Block) -> Stripe {
  proved require are_on_different_drives(members)

  Stripe { members, parity }
}

pub fn Stripe.mark_damaged(edit self) { @parity = none }

// Follows a drive that's moved to another position, with those between closing up.
pub fn Stripe.renumber(edit self, from: Size, to: Size) {
  claim @is_renumbered(old self, from, to)

  @members = @members.map(member => Member { ..member, drive: renumbered(member.drive, from, to) })
}

pub spec fn Stripe.is_renumbered(self, was: Stripe, from: Size, to: Size) -> Bool {
  @parity == was.parity and @members.size == was.members.size and every at, member in was.members {
    @members[at].block == member.block and @members[at].drive == renumbered(member.drive, from, to)
  }
}

fn renumbered(number: Size, from: Size, to: Size) -> Size {
  // The others keep their order, with the moved one taken out of it.
  claim if number == from {
    result == to
  } else {
    result != to
      and (if result > to { result - 1 } else { result })
        == if number > from { number - 1 } else { number }
  }

  if number == from { return to }
  if from < number <= to { number - 1 } else if to <= number < from { number + 1 } else { number }
}

pub spec fn are_on_different_drives(members: [Member]) -> Bool {
  every later in 0..members.size {
    every earlier in 0..later { members[earlier].drive != members[later].drive }
  }
}

// A stripe to write. If it has no members, the one that it replaces is just dropped.
pub type Job { pub readonly replaces: Size?, pub readonly members: List<Member> }
  claim are_on_different_drives(@members)

pub fn Job.new(replaces: Size?, take members: List<Member>) -> Job {
  proved require are_on_different_drives(members)

  Job { replaces, members }
}

pub spec fn stripe_at(stripes: [Stripe?], slot: Int) -> Stripe? {
  if 0 <= slot < stripes.size { stripes[slot] } else { none }
}

// They differ at most in how many free slots they end with.
pub spec fn are_same(stripes: [Stripe?], others: [Stripe?]) -> Bool {
  (every slot in 0..stripes.size { stripes[slot] == stripe_at(others, slot) })
    and every slot in 0..others.size { others[slot] == stripe_at(stripes, slot) }
}

// The stripe that the job replaces is gone, its own is in a slot that was free, and nothing else
// has changed.
pub spec fn is_carried_out(job: Job, was: [Stripe?], now: [Stripe?]) -> Bool {
  was.size <= now.size
    and (job.members.is_empty()
      or any slot in 0..now.size { now[slot] is some(stripe) and stripe.members == job.members })
    and every slot in 0..now.size {
      if job.replaces == slot {
        now[slot] is none
      } else if stripe_at(was, slot) is not none {
        now[slot] == was[slot]
      } else {
        now[slot] is none or (now[slot] is some(stripe) and stripe.members == job.members)
      }
    }
}

pub spec fn is_held(drives: [Drive], member: Member) -> Bool {
  member.drive < drives.size and has_block(drives[member.drive].tree.entries, member.block)
}

pub spec fn is_placed(stripes: [Stripe?], member: Member) -> Bool {
  any slot in stripes { slot is some(stripe) and stripe.members.has(member) }
}

// The parity covers just what the drives hold.
pub spec fn is_current(stripes: [Stripe?], drives: [Drive]) -> Bool {
  every member: Member { is_placed(stripes, member) == is_held(drives, member) }
}

fn add_members(edit members: Set<Member>, drive: Size, blocks: Set<Block>) {
  claim every member: Member {
    members.has(member)
      == ((old members).has(member) or (member.drive == drive and blocks.has(member.block)))
  }

  for block in blocks { members.add(Member { drive, block }) }
}

// Returns the blocks that the drives' files consist of.
fn members_of(drives: [Drive]) -> Set<Member> {
  claim every member: Member { result.has(member) == is_held(drives, member) }

  var members = Set<Member>()
  for number, drive in drives { add_members(edit members, number, drive.tree.blocks()) }

  members
}

// Returns the blocks that are in some stripe.
fn placed(stripes: [Stripe?]) -> Set<Member> {
  claim every member: Member { result.has(member) == is_placed(stripes, member) }

  var members = Set<Member>()
  for slot in stripes {
    if slot is some(stripe) { members.extend(stripe.members) }
  }

  members
}

// A stale stripe has a block that its drive no longer holds, so it can't rebuild the others.
fn Stripe.is_stale(self, held: Set<Member>) -> Bool { @members.any(member => not held.has(member)) }

// Returns the blocks that could be rebuilt from what the drives hold.
pub fn protected(stripes: [Stripe?], drives: [Drive]) -> Set<Member> {
  held = members_of(drives)
  var members = Set<Member>()
  for slot in stripes {
    if slot is some(stripe) and not stripe.is_stale(held) { members.extend(stripe.members) }
  }

  members
}

// The blocks that need a stripe, in a queue for each drive.
type Waiting { queues: List<Deque<Block>> }

spec fn Waiting.has(self, member: Member) -> Bool {
  member.drive < @queues.size and @queues[member.drive].items().has(member.block)
}

fn Waiting.new(members: Set<Member>, drive_count: Size) -> Waiting {
  claim every member: Member { result.has(member) == members.has(member) }

  var queues = List.filled(drive_count, Deque<Block>())
  for member in members { queues[member.drive].push_back(member.block) }
  Waiting { queues }
}

// Adds the next block of each drive that has none among the members.
fn Waiting.fill(edit self, take members: List<Member>) -> List<Member> {
  claim every member in old members { result.has(member) }
  claim if are_on_different_drives(old members) { are_on_different_drives(result) }

  // Blocks only move from the queues to the result, and none is left waiting if that's empty.
  claim every member: Member {
    (@has(member) or result.has(member)) == ((old self).has(member) or (old members).has(member))
  }

  claim every member: Member {
    if @has(member) { (old self).has(member) and not result.is_empty() }
  }

  for drive in 0..@queues.size {
    invariant not members.is_empty() or every done in 0..drive { @queues[done].size == 0 }

    if members.any(member => member.drive == drive) { continue }
    if @queues[drive].pop_front() is some(block) { members.push(Member { drive, block }) }
  }

  members
}

// The job has no block that's gone, and has each that's left of the stripe that it replaces.
pub spec fn is_safe(job: Job, stripes: [Stripe?], drives: [Drive]) -> Bool {
  keeps_what_is_held(job, stripes, drives)
    and every member in job.members { is_held(drives, member) }
}

spec fn keeps_what_is_held(job: Job, stripes: [Stripe?], drives: [Drive]) -> Bool {
  slot = job.replaces else return true
  slot < stripes.size and stripes[slot] is some(stripe) and every member in stripe.members {
    if is_held(drives, member) { job.members.has(member) }
  }
}

pub spec fn replace_different_slots(jobs: [Job]) -> Bool {
  every later in 0..jobs.size {
    every earlier in 0..later {
      jobs[earlier].replaces is none or jobs[earlier].replaces != jobs[later].replaces
    }
  }
}

pub spec fn is_planned(jobs: [Job], member: Member) -> Bool {
  any job in jobs { job.members.has(member) }
}

pub spec fn is_replaced(jobs: [Job], slot: Int) -> Bool {
  any job in jobs { job.replaces is some(replaced) and replaced == slot }
}

// Each block on the drives is in a stripe or in a job.
pub spec fn covers_new_blocks(jobs: [Job], stripes: [Stripe?], drives: [Drive]) -> Bool {
  every member: Member {
    if is_held(drives, member) { is_placed(stripes, member) or is_planned(jobs, member) }
  }
}

pub spec fn is_stale(slot: Stripe?, drives: [Drive]) -> Bool {
  slot is some(stripe) and any member in stripe.members { not is_held(drives, member) }
}

pub spec fn replaces_stale_stripes(jobs: [Job], stripes: [Stripe?], drives: [Drive]) -> Bool {
  every slot in 0..stripes.size {
    if is_stale(stripes[slot], drives) { is_replaced(jobs, slot) }
  }
}

// Returns the stripes to write, so that the parity covers just what the drives hold.
pub fn plan(stripes: [Stripe?], drives: [Drive]) -> List<Job> {
  claim result.is_empty() == is_current(stripes, drives)

  // A block that its drive still holds is never dropped from its stripe.
  claim every job in result { is_safe(job, stripes, drives) }
  claim replace_different_slots(result)
  claim covers_new_blocks(result, stripes, drives)
  claim replaces_stale_stripes(result, stripes, drives)

  held = members_of(drives)
  covered = placed(stripes)
  uncovered = held.filter(member => not covered.has(member))
  if uncovered.is_empty() and held.has_all(covered) { return [] }

  var waiting = Waiting(uncovered, drives.size), jobs = List<Job>()

  // Stale stripes go first. They have to be rewritten anyway, so new blocks cost least there.
  for pass, wants_stale in [true, false] {
    invariant is_under_way(jobs, waiting, stripes, drives)
    invariant every job in jobs {
      job.replaces is some(at) and pass > 0 and (pass > 1 or is_stale(stripes[at], drives))
    }

    invariant pass == 0 or replaces_stale_stripes(jobs, stripes, drives)

    for slot in 0..stripes.size {
      invariant is_under_way(jobs, waiting, stripes, drives)
      invariant every job in jobs {
        job.replaces is some(at)
          and if is_stale(stripes[at], drives) == wants_stale { at < slot } else { not wants_stale }
      }

      invariant every at in 0..stripes.size {
        if is_stale(stripes[at], drives) and (at < slot or not wants_stale) {
          is_replaced(jobs, at)
        }
      }

      stripe = stripes[slot] else continue
      prove stripe.is_stale(held) == is_stale(stripes[slot], drives)
      if stripe.is_stale(held) != wants_stale { continue }
      members = waiting.fill(stripe.members.filter(member => held.has(member)))
      prove every member in members { is_held(drives, member) }
      if members != stripe.members { jobs.push(Job { replaces: slot, members }) }
    }
  }

  loop {
    invariant is_under_way(jobs, waiting, stripes, drives)
    invariant replaces_stale_stripes(jobs, stripes, drives)

    members = waiting.fill([])
    if members.is_empty() { return jobs }
    jobs.push(Job { replaces: none, members })
  }
}

// The jobs so far are sound, and the new blocks that they don't have are still waiting.
spec fn is_under_way(jobs: [Job], waiting: Waiting, stripes: [Stripe?], drives: [Drive]) -> Bool {
  (every job in jobs { is_safe(job, stripes, drives) })
    and replace_different_slots(jobs)
    and (every member: Member {
      if waiting.has(member) { is_held(drives, member) }
    })
    and every member: Member {
      if is_held(drives, member) {
        is_placed(stripes, member) or is_planned(jobs, member) or waiting.has(member)
      }
    }
}

// Each entry of one drive has the same blocks as some entry of the other, whatever its name.
spec fn has_all_contents(drive: Drive, of: Drive) -> Bool {
  every entry in of.tree.entries {
    any other in drive.tree.entries { other.blocks() == entry.blocks() }
  }
}

// If files have only been renamed, moved or copied within their drives, no stripe is rewritten.
pub proof fn renaming_rewrites_nothing(stripes: [Stripe?], was: [Drive], now: [Drive]) {
  require is_current(stripes, was), now.size == was.size
  require every at in 0..was.size {
    has_all_contents(now[at], was[at]) and has_all_contents(was[at], now[at])
  }

  claim is_current(stripes, now)
  claim plan(stripes, now).is_empty()
}
