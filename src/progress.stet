// What holds as an update works through its plan. This is all for proofs, and none of it runs.
import ./stripes {
  Job, Member, Stripe, are_same, covers_new_blocks, is_current, is_held, is_placed, is_safe,
  replace_different_slots, replaces_stale_stripes, stripe_at,
}
import ./trees { Drive }

// Each block that was in a stripe still is, unless its drive no longer holds it.
pub spec fn loses_nothing(was: [Stripe?], now: [Stripe?], drives: [Drive]) -> Bool {
  every member: Member {
    if is_placed(was, member) and is_held(drives, member) { is_placed(now, member) }
  }
}

// These jobs can be done in turn, or any of them left out, without losing a block.
pub spec fn are_safe(jobs: [Job], stripes: [Stripe?], drives: [Drive]) -> Bool {
  replace_different_slots(jobs) and every job in jobs { is_safe(job, stripes, drives) }
}

// However much of the job was done, it left the other stripes alone, and dropped none of the blocks
// that it was to keep.
pub spec fn is_attempted(job: Job, was: [Stripe?], now: [Stripe?]) -> Bool {
  every slot in 0..was.size {
    if was[slot] is some(stripe) {
      if job.replaces == slot {
        every member in stripe.members {
          if job.members.has(member) { is_placed(now, member) }
        }
      } else {
        stripe_at(now, slot) == was[slot]
      }
    }
  }
}

pub proof fn attempting_is_safe(jobs: [Job], was: [Stripe?], now: [Stripe?], drives: [Drive]) {
  require jobs.size > 0, are_safe(jobs, was, drives), is_attempted(jobs[0], was, now)
  claim loses_nothing(was, now, drives)
  claim are_safe(jobs[1..], now, drives)
}

pub proof fn free_slots_change_nothing(
  jobs: [Job],
  was: [Stripe?],
  now: [Stripe?],
  drives: [Drive],
) {
  require are_same(now, was)
  claim every member: Member { is_placed(now, member) == is_placed(was, member) }
  claim if are_safe(jobs, was, drives) { are_safe(jobs, now, drives) }
  claim if are_enough(jobs, was, drives) { are_enough(jobs, now, drives) }
}

// Doing all of these jobs would bring the parity up to date.
pub spec fn are_enough(jobs: [Job], stripes: [Stripe?], drives: [Drive]) -> Bool {
  covers_new_blocks(jobs, stripes, drives) and replaces_stale_stripes(jobs, stripes, drives)
}

// All of the job's blocks are in a stripe, and no other stripe is new or is in the one's place.
pub spec fn is_done(job: Job, was: [Stripe?], now: [Stripe?]) -> Bool {
  (every member in job.members { is_placed(now, member) }) and every slot in 0..now.size {
    if now[slot] is some(stripe) {
      stripe.members == job.members or (job.replaces != slot and now[slot] == stripe_at(was, slot))
    }
  }
}

pub proof fn doing_is_enough(jobs: [Job], was: [Stripe?], now: [Stripe?], drives: [Drive]) {
  require jobs.size > 0, are_safe(jobs, was, drives), loses_nothing(was, now, drives)
  claim if are_enough(jobs, was, drives) and is_done(jobs[0], was, now) {
    are_enough(jobs[1..], now, drives)
  }
}
