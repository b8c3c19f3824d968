// Updates that are cut short, or that can't finish their work.
import io
import server/scenarios { check_all_or_nothing, power_loss, read_file_bytes, run_command }
import ./helpers/commands { ok, run_until_sync_fails }
import ./helpers/disk { decay, decay_silently, noise, on_disk, put, wipe }
import ./helpers/histories { Step, TestDrive, each_two_changes, files_on, furnish, take_step }
import ./helpers/listings { listing }
import ./helpers/stations {
  copy_spare, lose_and_rebuild, saved_catalog, with_archive, with_station,
}

with scenarios

// Runs an update in batches of one block, until the spare fails after this many syncs.
fn cut_update_short(syncs: Int) {
  run_until_sync_fails("update spare --batch 1 --allow-empty b --allow-empty c", syncs)
}

fn Step.changes_only_others(self, than: TestDrive) -> Bool {
  match self {
    :update(_) | :lose(_) => false
    :move(from, to) => from.drive != than and to.drive != than
    :write(spot, _, _, _)
      | :append(spot, _)
      | :remove(spot)
      | :rename(spot, _, _)
      | :link(spot, _, _)
      | :symlink(spot, _)
      | :make_folder(spot)
      | :make_pipe(spot)
      | :set_mode(spot, _)
      | :set_owner(spot, _) => spot.drive != than
  }
}

// Why an update leaves some of its work undone.
type Hindrance = cut_short(syncs: Syncs) | damaged_files | damaged_files_and_parity
type Syncs = Int where 0 <= it < 30

// Damages each stripe's parity where drive a's block doesn't need it, if there's such a place.
fn decay_parity_past_drive_a() {
  catalog = saved_catalog()
  for slot in 0..catalog.stripes.size {
    stripe = catalog.stripes[slot] else continue
    size = stripe.members.first_where(member => member.drive == 0)?.block.size else 0
    if stripe.members.any(member => member.block.size > size) {
      decay("spare/parity", slot * catalog.block_size + size)
    }
  }
}

// Changes the other drives, runs a hindered update, and loses drive a. Whatever the spare could
// have given back before that update, it still has to.
fn expect_update_to_cost_nothing(changes: [Step], hindrance: Hindrance) {
  for step in changes {
    if step.changes_only_others(than: :a) { take_step(step) }
  }

  if hindrance is not :cut_short(_) {
    for file in files_on(:a) { decay_silently(file.path, file.contents.map(byte => ~byte)) }
  }

  if hindrance is :damaged_files_and_parity { decay_parity_past_drive_a() }
  copy_spare(to: "earlier")
  if hindrance is :cut_short(syncs) {
    cut_update_short(syncs)
  } else {
    expect run_command("update spare --repair --allow-empty b --allow-empty c").exit_code < 2
  }

  wipe("a")
  for spare in ["earlier", "spare"] {
    expect run_command("rebuild {spare} a --into from-{spare}").exit_code < 2
  }

  expect Set.of(listing("from-spare")).has_all(Set.of(listing("from-earlier")))
}

test "whatever cuts an update short, the files that didn't change come back" {
  set_time_limit(120s)
  with_archive(() => {
    put("b/log", noise(4, 9000))
    put("c/new", noise(5, 9000))
    var exit_code = 0
    simulate(() => { exit_code = run_command("update spare --batch 1").exit_code })
    power_loss()
    if exit_code == 0 { _ = ok("status spare") }
    expect not run_command("check spare").stdout.contains("damaged")

    wipe("b")
    result = run_command("rebuild spare b --into b")
    expect read_file_bytes("b/notes") == "cold".bytes
    match read_file_bytes("b/log") {
      some(log) => expect log == noise(2, 5000) or log == noise(4, 9000)
      none => expect result.stdout.contains("lost: b/log: no update has protected all of it")
    }

    // The next update finishes the work.
    _ = ok("update spare")
    power_loss()
    lose_and_rebuild("c")
  })
}

// The simulation runs the command again after a failed sync, and then cuts the power.
test "an update doesn't build on space that the parity gained before a failed sync" {
  set_time_limit(120s)
  with_archive(() => {
    put("b/log", noise(4, 9000))
    put("c/new", noise(5, 19_000))
    on_disk(() => io.remove_tree("a/manuals"))
    simulate(() => { _ = run_command("update spare --batch 1 --allow-empty a") })
    power_loss()
    expect not run_command("check spare").stdout.contains("damaged")
  })
}

// This leaves out errors, since an update goes on past a block that it can't read, and names the
// file. The simulations of an update that's cut short have them.
test "a crash leaves an update of one batch either done or undone" {
  set_time_limit(120s)
  with_archive(() => {
    put("b/log", noise(4, 9000))
    on_disk(() => io.remove("b/notes"))
    check_all_or_nothing("update spare", reads: ["check spare"], except: [:error], ignored_files: [
      "spare/catalog", "spare/catalog.copy", "spare/parity",
    ])
  })
}

test "an update that's cut short costs no file, though logs on the other drives grew" {
  with_archive(() => {
    put("b/log", noise(2, 5000) + "one more line".bytes)
    put("c/stores", noise(3, 100) + "one more line".bytes)
    cut_update_short(each(0..20))
    lose_and_rebuild("a")
  })
}

test "a power cut that undoes a change on one drive costs no file on another" {
  with_archive(() => {
    on_disk(() => if each(true, false) {
      io.open_to_write("b/log").add("one more line")
    } else {
      io.save("c/new", noise(4, 9000), durable: false)
    })

    _ = ok("update spare")
    power_loss()
    lose_and_rebuild("a")
  })
}

test "an update that can't finish its work costs no file that could be rebuilt before it" (
  changes: List<Step>,
  hindrance: Hindrance,
) {
  set_time_limit(120s)
  with_archive(() => {
    furnish()
    expect_update_to_cost_nothing(changes, hindrance)
  })
}

test "an update that can't finish costs no file, after any two changes to one on another drive" {
  set_time_limit(120s)
  with_station(() => {
    // These come first on their drive, and are shorter than the blocks in their stripes.
    for name in ["i", "k"] { put("a/{name}", name) }
    furnish()
    hindrance: Hindrance = each(:cut_short(syncs: 12), :damaged_files, :damaged_files_and_parity)
    expect_update_to_cost_nothing(each_two_changes(), hindrance)
  })
}
