// The stop for a drive that appears empty or nearly so, before an update or during its scans.
import file_details
import io
import server/scenarios { CommandResult, run_command }
import ./helpers/commands { most_operations, ok, refusal, run_disturbed }
import ./helpers/disk { move, on_disk, put, wipe }
import ./helpers/listings { listing }
import ./helpers/stations {
  film_blocks, spare_files, with_archive, with_station, with_stray_log, with_touched_film,
}

with scenarios

type Remains = nothing | lost_and_found | folders | truncated_files | stray_file

// Each takes more than half of drive a's files off it.
type Loss = wiped | unplugged | removed | cut_to_nothing | moved_off | replaced

fn Loss.befall_a(self) {
  on_disk(() => match self {
    :wiped => for name in io.list_names("a") { io.remove_tree("a/{name}") }
    :unplugged => io.rename("a", "away")
    :removed => io.remove_tree("a/archive")
    :cut_to_nothing => for number in 0..6 { io.open_to_write("a/archive/{number}").resize(0) }
    :moved_off => io.rename("a/archive", "away")
    :replaced => for number in 0..6 {
      time = io.open("a/archive/{number}").stat().modified
      io.remove("a/archive/{number}")
      io.open_to_write("a/archive/new-{number}").add("NEW {number}")
      file_details.set_times("a/archive/new-{number}", time, time)
    }
  })
}

test "a drive that appears empty stops the update" {
  with_archive(() => {
    before = spare_files()
    put("a/new", "this waits too")
    wipe("b")
    match each(Remains.all) {
      :nothing => {}
      :lost_and_found => put("b/lost+found/1234", "cold")
      :folders => on_disk(() => io.make_folders("b/log"))
      :truncated_files => for name in ["log", "notes"] { put("b/{name}", "") }
      :stray_file => put("b/stray", "written to the mount point")
    }

    result = run_command("update spare --allow-empty c")
    expect result.exit_code == 2 and result.stderr.contains("drive b appears empty")
    expect spare_files() == before

    _ = ok("update spare --allow-empty b")
    _ = ok("update spare")
  })
}

test "a drive whose folder is gone stops the update" {
  with_archive(() => {
    put("d/file", "soon gone")
    _ = ok("add spare d d")
    _ = ok("update spare")
    on_disk(() => io.remove_tree("d"))

    expect run_command("update spare").stderr.contains("drive d appears empty")
    expect run_command("update spare --allow-empty e") == refusal("there's no drive named e")
    expect run_command("update spare --allow-empty d").exit_code == 0
  })
}

test "a drive isn't empty when its only file is edited or renamed" {
  with_archive(() => {
    put("c/stores", "counted again")
    _ = ok("update spare")
    on_disk(() => io.rename("c/stores", "c/supplies"))
    _ = ok("update spare")
  })
}

test "a stray file doesn't hide the loss of a drive of links and empty files" {
  with_station(() => {
    put("a/index/done", "")
    on_disk(() => file_details.make_symlink("/manuals/pump", "a/index/pump"))
    _ = ok("update spare")
    on_disk(() => io.rename("a/index", "a/contents"))
    _ = ok("update spare")

    before = spare_files()
    wipe("a")
    put("a/stray", "written to the mount point")
    result = run_command("update spare")
    expect result.exit_code == 2 and result.stderr.contains("drive a appears empty")
    expect spare_files() == before
  })
}

test "a log that's written again on a bare mount point doesn't let the update go on" {
  with_stray_log(() => {
    before = spare_files()
    expect run_command("update spare") == refusal(
      "drive a appears nearly empty: 3 of its 4 files are gone.\nNothing was updated, so it can "
        + "still be rebuilt. If you emptied it on purpose, update with --allow-empty a"
    )

    expect spare_files() == before
    expect ok("rebuild spare a --into out") == "4 rebuilt, 0 lost\n"
    expect listing("out") == listing("a")

    _ = ok("update spare --allow-empty a")
    _ = ok("update spare")
  })
}

test "status and check say that a drive is nearly empty, and what went" {
  with_stray_log(() => {
    expect run_command(each("status spare", "check spare")) == CommandResult {
      exit_code: 1,
      stdout: """
        nearly empty: a
        changed: a/log
        removed: a/gen
        removed: a/pump
        removed: a/radio
        4 blocks of parity out of date

        """,
    }
  })
}

test "an update goes on with exactly half of a drive's files gone" {
  with_stray_log(() => {
    put("bare/pump2", "pump manual\n")
    expect ok("update spare")
      == "a: 0 added, 1 changed, 1 moved, 2 removed\n1 block of parity written\n"
  })
}

test "a drive isn't nearly empty when all of its files are renamed at once" {
  with_stray_log(() => {
    _ = ok("relocate spare a a")
    on_disk(() => for name in io.list_names("a") { io.rename("a/{name}", "a/old-{name}") })
    expect ok("update spare")
      == "a: 0 added, 0 changed, 4 moved, 0 removed\n0 blocks of parity written\n"
  })
}

test "each name of a file counts, and only recorded files with data do" {
  with_station(["a", "b"], () => {
    for name in ["log", "pump", "gen"] { put("a/{name}", name) }
    for name in ["i", "j", "k"] { put("a/flags/{name}", "") }
    on_disk(() => file_details.make_hard_link("a/pump", "a/twin"))
    _ = ok("update spare")

    for name in ["i", "j", "k"] { put("a/new/{name}", name) }
    put("a/gen", "")
    on_disk(() => for name in ["pump", "twin"] { io.remove("a/{name}") })
    result = run_command("update spare --allow-empty b")
    expect result.exit_code == 2 and result.stderr.contains("3 of its 4 files are gone")
  })
}

test "a drive that's wiped while the scan reads its film stops the update" {
  with_touched_film("a", () => {
    before = spare_files()
    expect run_disturbed("update spare", film_blocks, () => wipe("a")) == refusal(
      "drive a appears empty: none of its files is in /here/a.\nNothing was updated, so it can still "
        + "be rebuilt. If you emptied it on purpose, update with --allow-empty a"
    )

    expect spare_files() == before
    expect ok("rebuild spare a --into new") == "13 rebuilt, 0 lost\n"
  })
}

test "an update goes on if a wipe during its scan is allowed, or if under half of the files go" {
  with_touched_film("a", () => {
    result = if each(true, false) {
      run_disturbed("update spare --allow-empty a", film_blocks, () => wipe("a"))
    } else {
      run_disturbed("update spare", film_blocks, () => on_disk(() => io.remove_tree("a/records")))
    }

    expect result is some(done) and done.exit_code == 0 and done.stdout.contains(" 5 removed\n")
  })
}

test "a drive that loses most of its files before the last scan ends stops the update" {
  set_time_limit(120s)
  with_touched_film(each("a", "b"), () => {
    (loss, operation) = (each(Loss.all), 3 * each(1..=most_operations / 3))
    (recorded, before) = (listing("a"), spare_files())
    result = run_disturbed("update spare", operation, () => loss.befall_a()) else return
    expect operation < most_operations - 3

    if operation <= film_blocks or result.exit_code == 2 {
      expect result.exit_code == 2 and result.stderr.contains("drive a appears")
      expect spare_files() == before
    } else {
      // It may have come after the scan, and then nothing is forgotten.
      expect ok("rebuild spare a --into new") == "{recorded.size} rebuilt, 0 lost\n"
    }
  })
}

test "a drive that has most of its files renamed during the scans doesn't stop the update" {
  set_time_limit(120s)
  with_touched_film(each("a", "b"), () => {
    (is_by_folder, operation) = (each(true, false), 3 * each(1..=most_operations / 3))
    result = run_disturbed("update spare", operation, () => if is_by_folder {
      move("a/archive", "a/old")
    } else {
      for number in 0..6 { move("a/archive/{number}", "a/records/old-{number}") }
    }) else return

    expect result.exit_code == 0 and result.stdout.ends_with("\n0 blocks of parity written\n")
  })
}
