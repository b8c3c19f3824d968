// Which rebuilds stay unfinished, so that no update takes part of a drive for all of it.
import file_details
import io
import system
import server/scenarios { CommandResult, power_loss, run_command }
import /src/target
import ./helpers/commands { ok, refusal, run_with_room, stays_unfinished }
import ./helpers/disk { decay, on_disk, put, wipe }
import ./helpers/histories { files_on }
import ./helpers/listings { files_in, listing, names_in_tree, only }
import ./helpers/stations {
  leave_unfinished, lose_folder_of_a, spare_files, with_archive, with_station, with_stray_log,
  with_two_manuals,
}

with scenarios

// Each leads from site/d to disk2/d, by links that are given as their targets and their names.
const ways_to_disk2: List<List<(Text, Text)>> = [
  [("../disk2/d", "site/d")],
  [("/here/disk2/d/", "site/d")],
  [("./.././disk2/d/.", "site/d")],
  [("../alias", "site/d"), ("disk2/d", "alias")],
  [("../alias/d", "site/d"), ("disk2", "alias")],
  [("disk2", "site")],
]

test "a rebuild that was cut short isn't taken for the drive" {
  with_archive(() => {
    wipe("b")
    expect run_with_room("rebuild spare b --into b", 4500).exit_code == 2

    expect run_command("update spare")
      == refusal("drive b holds an unfinished rebuild, so nothing was updated")
    expect run_command("rebuild spare b --into b")
      == refusal("b holds an unfinished rebuild. Add --resume to carry on with it")
    expect run_command("spread spare c --into b")
      == refusal("b holds an unfinished rebuild. Empty it, and try again")
  })
}

test "a rebuild that was cut short in a folder on the new drive stops the update" {
  with_archive(() => {
    put("b/index", "it comes first")
    _ = ok("update spare")
    wipe("b")
    expect run_with_room("rebuild spare b --into b/rescued", 4500).exit_code == 2
    expect run_command("update spare")
      == refusal("drive b holds an unfinished rebuild in rescued, so nothing was updated")
  })
}

test "whatever cuts a rebuild short, it doesn't pass for a whole one" {
  set_time_limit(120s)
  with_archive(() => {
    before = listing("b")
    wipe("b")
    var exit_code = 0
    simulate(() => {
      exit_code = run_command("rebuild spare b --into b").exit_code
    })

    power_loss()

    if exit_code == 0 { expect listing("b") == before }
    if exit_code != 1 and listing("b") != before {
      expect run_command("update spare").exit_code == 2
    }
  })
}

test "one file that's been rebuilt in the lost drive's place stops the update" {
  with_archive(() => {
    wipe("b")
    expect run_command("rebuild spare b --into b --only notes")
      == CommandResult { stdout: "1 rebuilt, 0 lost\n", stderr: stays_unfinished("b") }

    expect run_command("update spare").exit_code == 2
    on_disk(() => io.remove("b/.spare-drive-unfinished"))
    _ = ok("update spare")
  })
}

test "a second partial rebuild in the drive's place stops the update, once the first is removed" {
  with_archive(() => {
    wipe("b")
    for folder in ["first", "second"] {
      expect run_command("rebuild spare b --into b/{folder} --only notes").exit_code == 0
    }

    on_disk(() => io.remove_tree("b/first"))
    expect run_command("update spare")
      == refusal("drive b holds an unfinished rebuild in second, so nothing was updated")
  })
}

test "a file that's been rebuilt on a drive that's still there doesn't stop the update" {
  with_archive(() => {
    _ = ok("rebuild spare b --into b/rescued --only notes")
    _ = ok("update spare")
  })
}

test "a rebuild in the drive's place that lost a file can be tried again" {
  with_archive(() => {
    before = listing("b")
    wipe("b")
    decay("c/stores", 0)
    expect run_command("rebuild spare b --into b").exit_code == 1
    expect run_command("update spare").exit_code == 2

    decay("c/stores", 0)
    wipe("b")
    _ = ok("rebuild spare b --into b")
    expect listing("b") == before
  })
}

test "part of a rebuild onto a nearly empty drive stays unfinished" {
  with_stray_log(() => {
    expect run_command("rebuild spare a --into bare/part --only pump").exit_code == 0
    expect run_command("update spare")
      == refusal("drive a holds an unfinished rebuild in part, so nothing was updated")

    on_disk(() => io.remove_tree("bare/part"))
    _ = ok("rebuild spare a --into bare/whole")
    _ = ok("update spare")
  })
}

test "no rebuild in a lost drive's place lets an update forget a file that it left out" {
  set_time_limit(120s)
  with_archive(() => {
    put("b/index/first", "it comes first")
    _ = ok("update spare")
    files = files_on(:b)
    wipe("b")
    if each(false, true) { put("b/log", "written to the mount point") }
    if each(false, true) { decay("a/manuals/pump", 4100) }
    into: Str = each("b", "b/rescued", "b/some/way/down")
    only: Str = each("", " --only index", " --only notes --only log --only index")
    _ = run_with_room("rebuild spare b --into {into}{only}", each(0, 4500, 1 << 30))

    rebuilt = files_on(:b).map(file => copy file.contents)
    is_whole = files.all(file => rebuilt.has(file.contents))
    before = spare_files()
    exit_code = run_command("update spare").exit_code
    if is_whole { expect exit_code < 2 } else { expect exit_code == 2 and spare_files() == before }
  })
}

test "a lost drive's place may be a link to a folder that the rebuild makes" {
  with_two_manuals(recorded => {
    lose_folder_of_a()
    on_disk(() => {
      io.make_folders("disk2")
      file_details.make_symlink("disk2/a", "a")
    })

    expect run_command("rebuild spare a --into disk2/a --only manuals")
      == CommandResult { stdout: "3 rebuilt, 0 lost\n", stderr: stays_unfinished("disk2/a") }
    expect run_command("update spare").exit_code == 2

    expect ok("rebuild spare a --into disk2/a --resume") == "2 already there\n4 rebuilt, 0 lost\n"
    expect listing("disk2/a") == recorded
    expect ok("update spare").ends_with("\n0 blocks of parity written\n")
  })
}

test "however a lost drive's path is linked, nothing that's put there lets an update forget a file" {
  set_time_limit(120s)
  with_station(["b"], () => {
    for path in ["index", "manuals/gen", "manuals/pump"] { put("site/d/{path}", path) }
    _ = ok("add spare d site/d")
    _ = ok("update spare")

    links = ways_to_disk2[each(0..ways_to_disk2.size)]
    existing: Str = each("tmp", "disk2", "disk2/d")
    on_disk(() => {
      here = io.Folder.open_to_edit(".")
      here.remove_tree(if links[0].1 == "site" { "site" } else { "site/d" })
      here.make_folders(existing)
      for (to, name) in links {
        file_details.make_symlink(system.any_path(to), system.any_path(name))
      }
    })

    into: Str = each("disk2/d", "disk2/d/rescued", "elsewhere")
    is_in_place = into != "elsewhere"
    if each(true, false) {
      expect run_command("rebuild spare d --into {into} --only manuals").exit_code == 0
      expect names_in_tree(into).has(target.unfinished) == is_in_place
    } else {
      result = run_command("spread spare d --into {into} --room 8K --into other --room 4K")
      expect (result == refusal("{into} overlaps drive d")) == is_in_place
    }

    expect run_command("update spare").exit_code == 2
  })
}

test "a resumed rebuild of part of a drive stays unfinished, wherever it is" {
  with_two_manuals(_ => {
    if each(false, true) { wipe("a") }

    // Most of the drive's files are in this folder, and it has the mark of a rebuild.
    into: Str = each("a/rescued", "a/some/way/down", "b/rescued", "out")
    leave_unfinished(into)
    result = run_command("rebuild spare a --into {into} --resume --only index --only manuals/gen")
    expect result.exit_code == 0 and result.stdout == "2 already there\n3 rebuilt, 0 lost\n"
    expect names_in_tree(into).has(target.unfinished)
  })
}

test "a resume in a new or empty folder only stays unfinished in the lost drive's place" {
  with_two_manuals(_ => {
    is_lost = each(false, true)
    if is_lost { wipe("a") }
    into: Str = each("a/rescued", "a/some/way/down", "b/rescued", "out")
    if each(false, true) {
      on_disk(() => io.Folder.open_to_edit(".").make_folders(into))
    }

    result = run_command("rebuild spare a --into {into} --resume --only index --only manuals/gen")
    expect result.exit_code == 0 and result.stdout == "0 already there\n3 rebuilt, 0 lost\n"
    expect names_in_tree(into).has(target.unfinished) == (is_lost and into.starts_with("a/"))
  })
}

test "a folder in the lost drive's place stays unfinished, though most of the drive is back" {
  with_two_manuals(recorded => {
    lose_folder_of_a()
    expect run_command("rebuild spare a --into a --only manuals/gen --only index").exit_code == 0
    expect run_command("rebuild spare a --into a --resume --only index").stdout
      == "1 already there\n1 rebuilt, 0 lost\n"
    expect run_command("update spare")
      == refusal("drive a holds an unfinished rebuild, so nothing was updated")

    _ = ok("rebuild spare a --into a --resume")
    expect listing("a") == recorded
  })
}

test "what wasn't asked for isn't counted, and waits for a later resume" {
  with_two_manuals(_ => {
    leave_unfinished("out")
    if each(false, true) { put("out/manuals/gen", "GEN manual\n") }
    unasked = only(listing("out"), ["manuals", "manuals/gen"])
    expect run_command("rebuild spare a --into out --resume --only index") == CommandResult {
      stdout: "1 already there\n1 rebuilt, 0 lost\n",
      stderr: stays_unfinished("out"),
    }

    expect only(listing("out"), ["manuals", "manuals/gen"]) == unasked
  })
}

test "one file can be fetched into a half-done rebuild, and the rest later" {
  with_two_manuals(recorded => {
    leave_unfinished("half")
    on_disk(() => io.remove("half/index"))
    expect run_command("rebuild spare a --into half --resume --only index") == CommandResult {
      stdout: "0 already there\n1 rebuilt, 0 lost\n",
      stderr: stays_unfinished("half"),
    }

    expect ok("rebuild spare a --into half --resume") == "2 already there\n4 rebuilt, 0 lost\n"
    expect listing("half") == recorded
  })
}

test "wherever a rebuild is resumed, it only passes for the drive once all of it is back" {
  set_time_limit(120s)
  with_two_manuals(_ => {
    files = files_on(:a).map(file => copy file.contents)
    if each(false, true) { wipe("a") }
    into: Str = each("a/rescued", "b/rescued", "out")
    leave_unfinished(into)
    if each(false, true) { put("{into}/manuals/pump/notes", "in the way") }
    if each(false, true) {
      on_disk(() => io.Folder.open_to_edit(".").remove("{into}/index"))
    }

    if each(false, true) { on_disk(() => io.remove("b/maps")) }
    only: Str = each("", " --only index", " --only manuals", " --only index --only manuals")
    result = run_command("rebuild spare a --into {into} --resume{only}")

    back = files_in(into).map(file => copy file.contents)
    is_finished = only == "" and files.all(contents => back.has(contents))
    expect names_in_tree(into).has(target.unfinished) == not is_finished
    expect result.stderr.contains("{into} stays unfinished") == not is_finished

    if into == "out" { _ = ok("relocate spare a out") }
    expect run_command("update spare --allow-empty a --allow-empty b").exit_code
      == if is_finished { 0 } else { 2 }
  })
}
