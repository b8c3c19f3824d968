// Brings the parity up to date with the drives.
import ./catalog { Catalog }
import ./contents { BlockSize }
import ./copies
import ./decay
import ./emptiness
import ./overlaps
import ./parity_file { Writer }
import ./progress { are_enough, are_safe, is_attempted, is_done, loses_nothing }
import ./recovery
import ./report { Refusal, print_lines, shown, warn }
import ./scan { Depth, Scan, scan_all }
import ./sources { Sources }
import ./spare { Spare }
import ./stripes { Job, Member, Stripe, is_current, is_held, is_placed, stripe_at }
import ./syncing
import ./target
import ./trees { Drive }
import ./update_report { has_no_damage, problems_of, summary_of }

pub type Batch = Int where it >= 1

// Returns whether every file is now protected.
pub fn run(
  spare_path: Path,
  batch: Batch?,
  allowed_empty: [Text],
  parity_depth: Depth,
  retired: Text?,
) -> Bool {
  // Nothing on the spare changes until the drives have been checked against the saved catalog, and
  // the drives that are saved are the ones that were checked, but for damage that's noted since.
  claim before Writer.open(_, _) { emptiness.check_scans returned _ }
  claim never uses files except [
    files.read,
    Spare.open_to_edit,
    syncing.sync_new_blocks,
    Writer.open,
    Writer.write,
    Writer.commit,
  ]
  claim before emptiness.check_scans(was, _, allowed) {
    allowed == allowed_empty and last starting_catalog returned saved and was == saved.drives
  }

  claim before current_drives(_, found) {
    last scan_all returned scans
      and found == scans
      and last refuse_if_incomplete(_, scans) returned _
  }

  claim before emptiness.check_scans(_, now, _) {
    last current_drives returned found and now == found
  }

  claim before Writer.commit(_, _, committed) {
    any emptiness.check_scans(_, now, _) returned _ { have_same_records(now, committed) }
  }

  // Nor does it change until a retiring drive's files have copies on those drives. That drive is in
  // every catalog that's saved, until the copies that failed meanwhile have been checked again.
  claim before Writer.open(_, _) {
    last starting_catalog returned loaded
      and last current_drives returned found
      and last copies.check(loaded, found) returned _
  }

  claim before Spare.save(_, saved) {
    last starting_catalog returned loaded
      and (saved.retiring == loaded.retiring or copies.check_again returned _)
  }

  // No catalog that it saves, even on its way to a crash, leaves out of the parity a block that was
  // in a sound stripe and that the drives are still recorded with. A damaged file's blocks are
  // such.
  claim before Spare.save(_, saved) {
    last starting_catalog returned loaded
      and last parity_file.damaged_slots returned damaged
      and keeps_sound_stripes(loaded.stripes, damaged, saved)
  }

  // If all is well, the saved parity covers just what the drives hold, and no file is damaged.
  claim if succeeds and result {
    last Spare.save(_, saved) returned _
      and is_current(saved.stripes, saved.drives)
      and has_no_damage(saved.drives)
      and forget_stripes returned 0
  }

  // Parity that's sound and up to date isn't written again.
  claim before Writer.write(_, _, _) {
    last starting_catalog returned loaded
      and last parity_file.damaged_slots returned damaged
      and last current_drives returned found
      and not (damaged.is_empty() and is_current(loaded.stripes, found))
  }

  spare = Spare.open_to_edit(spare_path)
  var recorded = starting_catalog(spare, allowed_empty, retired)
  overlaps.check_still_apart(recorded, spare_path)

  scans = scan_all(recorded, :quick)
  refuse_if_incomplete(recorded.drives, scans)
  summary = summary_of(recorded, scans)
  var current = current_drives(recorded.drives, scans)
  emptiness.look_again(recorded, current, allowed_empty)
  emptiness.check_scans(recorded.drives, current, allowed_empty)
  bad_copies = copies.check(recorded, current)

  // A drive is only said to be retired once it is, so then the summary waits for the last commit.
  if retired is none { print_lines(summary) }

  for number, drive in current { syncing.sync_new_blocks(recorded.drives[number], drive) }

  var sources = Sources(current)
  damaged_slots = parity_file.damaged_slots(spare, recorded, parity_depth)
  kept = forget_stripes(edit recorded, damaged_slots, spare, edit sources)

  var writer = Writer.open(spare, recorded)
  written = write_stripes(edit writer, edit sources, spare, current, batch)

  var failed = sources.into_failed_paths()
  copies.check_again(writer.catalog, current, bad_copies, edit failed)
  prove is_current(writer.catalog.stripes, current) or any paths in failed { not paths.is_empty() }
  note_failures(edit current, failed, writer.catalog.block_size)
  writer.forget_retiring()
  writer.commit(spare, current)
  if retired is not none { print_lines(summary) }

  problems = problems_of(writer.catalog, failed, kept)
  print_lines(problems)
  Console.print("{written.with_noun("block", "blocks")} of parity written")
  problems.is_empty()
}

// A drive that's to be retired is set aside, so that nothing reads it or plans for it.
fn starting_catalog(spare: Spare, allowed_empty: [Text], retired: Text?) -> Catalog {
  claim if succeeds {
    last Spare.load returned saved and match retired {
      some(name) => result.retiring is some(retiring)
        and retiring.drive.name == name
        and result.has_set_aside(retiring.number, saved)
      none => result == saved
    }
  }

  var catalog = spare.load()
  for name in allowed_empty { _ = catalog.drive_number(name) }
  if retired is some(name) { catalog.set_aside(catalog.drive_number(name)) }
  catalog
}

// Whatever a scan missed or couldn't read would be taken for having been removed, and so would the
// rest of an unfinished rebuild.
fn refuse_if_incomplete(recorded: [Drive], scans: [Scan]) {
  for number, found in scans {
    name = shown(recorded[number].name)
    if target.find_unfinished(found.tree) is some(folder) {
      place = if folder == "" { "" } else { " in {shown(folder)}" }
      fail Refusal {
        message: "drive {name} holds an unfinished rebuild{place}, so nothing was updated",
      }
    }

    if found.missed_a_move {
      fail Refusal {
        message: "drive {name} changed while it was being scanned, so nothing was updated. Run the "
          + "update again",
      }
    }

    for failure in found.failures { warn(failure.describe(recorded[number])) }
  }

  if scans.any(found => found.failures.size > 0) {
    fail Refusal { message: "some files can't be read, so nothing was updated" }
  }
}

fn current_drives(recorded: [Drive], take scans: List<Scan>) -> List<Drive> {
  var current = List<Drive>()
  for number, found in take scans {
    drive = recorded[number]
    current.push(Drive { name: drive.name, folder: drive.folder, tree: found.tree })
  }

  current
}

fn note_failures(edit current: List<Drive>, failed: [Set<Text>], block_size: BlockSize) {
  claim have_same_records(old current, current)
  claim current == old current or any paths in failed { not paths.is_empty() }

  for number, paths in failed { decay.note_damage(edit current[number], paths, block_size) }
}

// Once a damaged stripe is forgotten, its blocks are planned for like new ones. Returns how many
// had to be kept, since nothing else can give back a damaged file.
fn forget_stripes(
  edit catalog: Catalog,
  damaged_slots: [Size],
  spare: Spare,
  edit sources: Sources,
) -> Size {
  claim catalog.drives == old catalog.drives and catalog.stripes.size == old catalog.stripes.size
  claim every slot, stripe in (old catalog).stripes {
    catalog.stripes[slot] == stripe or damaged_slots.has(slot)
  }

  // One that's kept is recorded as damaged, so that later updates know.
  claim if succeeds {
    every slot in damaged_slots {
      if stripe_at(catalog.stripes, slot) is some(stripe) { stripe.parity is none and result > 0 }
    }
  }

  claim every member: Member {
    if (old sources).knows(member) { sources.knows(member) }
  }

  needed = recovery.last_resorts(spare, catalog, damaged_slots, edit sources)
  var kept = 0
  for slot in damaged_slots {
    if needed.has(slot) and edit catalog.stripes[slot] is some(stripe) {
      stripe.mark_damaged()
      kept += 1
    } else {
      catalog.stripes[slot] = none
    }
  }

  kept
}

// Commits all but the last batch, and returns how many blocks of parity it wrote.
fn write_stripes(
  edit writer: Writer,
  edit sources: Sources,
  spare: Spare,
  current: [Drive],
  batch: Batch?,
) -> Int {
  claim before Writer.commit(_, _, committed) { committed == current }
  claim before Spare.save(_, saved) { saved.retiring == old writer.catalog.retiring }
  claim before Spare.save(_, saved) {
    saved.drives == current and loses_nothing(old writer.catalog.stripes, saved.stripes, current)
  }

  claim if succeeds {
    loses_nothing(old writer.catalog.stripes, writer.catalog.stripes, current)
  }

  claim if succeeds and (old sources).knows_all(current) {
    sources.has_failed() or is_current(writer.catalog.stripes, current)
  }

  // Parity that's up to date isn't written again.
  claim before Writer.write(_, _, _) { not is_current(old writer.catalog.stripes, current) }

  spec knew_all = sources.knows_all(current)
  spec at_first = writer.catalog.stripes
  jobs = stripes.plan(writer.catalog.stripes, current)
  batch_size = batch else default_batch(max(jobs.size, writer.catalog.stripes.size))
  var written = 0
  for done, job in jobs {
    invariant are_safe(jobs[done..], writer.catalog.stripes, current)
    invariant loses_nothing(at_first, writer.catalog.stripes, current)
    invariant if knew_all {
      sources.knows_all(current)
        and (sources.has_failed() or are_enough(jobs[done..], writer.catalog.stripes, current))
    }

    spec uncommitted = writer.catalog.stripes
    if done > 0 and done % batch_size == 0 { writer.commit(spare, current) }
    spec before = writer.catalog.stripes
    proof progress.free_slots_change_nothing(jobs[done..], uncommitted, before, current)

    if carry_out(job, edit sources, edit writer) { written += 1 }
    proof progress.attempting_is_safe(jobs[done..], before, writer.catalog.stripes, current)
    proof progress.doing_is_enough(jobs[done..], before, writer.catalog.stripes, current)
  }

  written
}

spec fn keeps_sound_stripes(loaded: [Stripe?], damaged_slots: [Size], saved: Catalog) -> Bool {
  every slot in 0..loaded.size {
    if loaded[slot] is some(stripe) and not damaged_slots.has(slot) {
      every member in stripe.members {
        if is_held(saved.drives, member) { is_placed(saved.stripes, member) }
      }
    }
  }
}

spec fn have_same_records(checked: [Drive], committed: [Drive]) -> Bool {
  committed.size == checked.size
    and every at in 0..checked.size { committed[at].is_same_but_for_new_damage(checked[at]) }
}

// Each batch takes that much extra room on the spare, and ends by saving the whole catalog.
fn default_batch(stripe_count: Size) -> Batch { max(stripe_count / 32, 256) }

// Returns whether it wrote any parity.
fn carry_out(job: Job, edit sources: Sources, edit writer: Writer) -> Bool {
  claim if succeeds {
    is_attempted(job, old writer.catalog.stripes, writer.catalog.stripes)
  }

  claim if succeeds and knows_members(old sources, job) {
    sources.has_failed() or is_done(job, old writer.catalog.stripes, writer.catalog.stripes)
  }

  claim if (old sources).has_failed() { sources.has_failed() }
  claim every member: Member {
    if (old sources).knows(member) { sources.knows(member) }
  }

  var old_members = List<Member>()
  if job.replaces is some(slot) and writer.catalog.stripes[slot] is some(stripe) {
    old_members = stripe.members
  }

  var members = List<Member>(), blocks = List<List<u8>>()
  for at, member in job.members {
    invariant if knows_members(old sources, job) {
      sources.has_failed() or members == job.members[..at]
    }

    invariant every other: Member {
      if (old sources).knows(other) { sources.knows(other) }
    }

    invariant every kept in members { job.members[..at].has(kept) }
    invariant every seen in job.members[..at] {
      if old_members.has(seen) { members.has(seen) }
    }

    match take sources.read(member) {
      some(bytes) => {
        members.push(member)
        blocks.push(bytes)
      }

      // The old parity may be the only way to get this block back, so it stays.
      none if old_members.has(member) => return false

      // A new block that has changed since the scan waits for the next update.
      none => {}
    }
  }

  if members == old_members { return false }

  // allow(slow-guard): it only looks at the size of one block from each drive.
  writer.write(Job(job.replaces, members), blocks)
  blocks.size > 0
}

spec fn knows_members(sources: Sources, job: Job) -> Bool {
  every member in job.members { sources.knows(member) }
}
