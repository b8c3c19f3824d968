// Carrying on with an unfinished rebuild, and keeping what it has already made.
import file_details
import io
import system { FileTime }
import server/scenarios {
  CommandResult, check_concurrent, main_host, power_loss, read_file_bytes, run_command, wait,
  write_file,
}
import /src/target
import ./helpers/commands { ok, refusal }
import ./helpers/disk { as_root, noise, on_disk, put, wipe }
import ./helpers/histories { Step, TestDrive, furnish, take_step, update_all }
import ./helpers/listings { Item, details_of, files_in, inode_of, listing, names_in, names_in_tree }
import ./helpers/stations { leave_unfinished, lose_folder_of_a, with_archive, with_two_manuals }

with scenarios

// Runs a scene in which drive a's index is also named manuals/index, and the drive is lost.
fn with_linked_index(scene: fn(List<Item>)) {
  with_two_manuals(_ => {
    on_disk(() => file_details.make_hard_link("a/index", "a/manuals/index"))
    _ = ok("update spare")
    recorded = listing("a")
    lose_folder_of_a()
    scene(recorded)
  })
}

// Leaves out a symbolic link's own time, since a link can't be opened to sync that.
fn lasting(items: [Item]) -> List<Item> {
  items.map(item => {
    Item {
      ..item,
      modified: if item.kind is :link { FileTime.from_seconds(0) } else { item.modified },
    }
  })
}

type Changes = Int where 0 <= it < 60

test "an unfinished rebuild is only carried on with --resume, and a finished one isn't" {
  with_two_manuals(recorded => {
    leave_unfinished("out")
    (before, inodes) = (listing("out"), [inode_of("out/index"), inode_of("out/manuals/gen")])
    expect run_command("rebuild spare a --into out")
      == refusal("out holds an unfinished rebuild. Add --resume to carry on with it")
    expect run_command("spread spare a --into out --resume").exit_code == 2
    expect listing("out") == before

    expect ok("rebuild spare a --into out --resume") == "2 already there\n4 rebuilt, 0 lost\n"
    expect listing("out") == recorded and details_of("out") == details_of("a")
    expect [inode_of("out/index"), inode_of("out/manuals/gen")] == inodes

    expect run_command("rebuild spare a --into out --resume") == refusal("out isn't empty")
    expect ok("rebuild spare a --into new --resume --only index")
      == "0 already there\n1 rebuilt, 0 lost\n"
    expect names_in("new") == ["index"]
  })
}

test "the rest is fetched some days after the urgent manuals, whatever their folder's mode" {
  with_two_manuals(_ => {
    put("a/manuals/radio", "radio manual\n")
    on_disk(() => file_details.chmod("a/manuals", 0o555))
    _ = ok("update spare")
    recorded = listing("a")
    lose_folder_of_a()
    expect run_command("rebuild spare a --into a --only manuals/gen --only manuals/pump").exit_code
      == 0
    expect run_command("update spare").exit_code == 2

    wait(72h)
    expect ok("rebuild spare a --into a --resume") == "2 already there\n5 rebuilt, 0 lost\n"
    expect listing("a") == recorded
    expect ok("update spare").ends_with("\n0 blocks of parity written\n")
  })
}

test "a lost file is fetched once what it needed is back" {
  with_two_manuals(recorded => {
    lose_folder_of_a()
    on_disk(() => io.remove("b/maps"))
    lost = "lost: a/index: it needs b/maps, which is changed, gone or unreadable\n"
    for (option, kept) in [("", ""), (" --resume", "2 already there\n")] {
      result = run_command("rebuild spare a --into a{option}")
      expect result.exit_code == 1 and result.stdout == "{lost}{kept}3 rebuilt, 1 lost\n"
    }

    put("b/maps", "maps\n")
    expect ok("rebuild spare a --into a --resume") == "2 already there\n4 rebuilt, 0 lost\n"
    expect listing("a") == recorded
  })
}

test "a kept file needs neither the parity nor the other drives" {
  with_two_manuals(recorded => {
    leave_unfinished("out")
    put("out/manuals/pump", "pump manual\n")
    lose_folder_of_a()
    write_file("spare/parity", "")
    main_host().edit_disk(disk => { expect disk.stall("b") })

    expect ok("rebuild spare a --into out --resume") == "3 already there\n4 rebuilt, 0 lost\n"
    expect listing("out") == recorded
  })
}

test "a file is kept even if its recorded mode doesn't let its owner read it" {
  with_two_manuals(_ => {
    on_disk(
      () => for path in ["manuals/gen", "manuals"] {
        file_details.set_metadata(io.Folder.open_to_edit("a"), path, mode: 0o044)
      }
    )

    as_root(() => { _ = ok("update spare") })
    lose_folder_of_a()
    as_root(() => {
      expect run_command("rebuild spare a --into a --only manuals").exit_code == 0
    })

    expect ok("rebuild spare a --into a --resume") == "2 already there\n4 rebuilt, 0 lost\n"
    as_root(() => { expect details_of("a/manuals/gen").0 == 0o044 })
  })
}

test "no file is kept after a failed sync" {
  with_linked_index(recorded => {
    expect run_command("rebuild spare a --into a --only manuals").exit_code == 0
    on_disk(() => io.make_folders("a/{target.unfinished}/failed-sync"))
    inode = inode_of("a/manuals/gen")

    expect ok("rebuild spare a --into a --resume") == "0 already there\n5 rebuilt, 0 lost\n"
    expect listing("a") == recorded and inode_of("a/manuals/gen") != inode
  })
}

test "one drive's rebuild isn't finished as another's" {
  with_two_manuals(recorded => {
    put("b/index", "index\n")
    _ = ok("update spare")
    lose_folder_of_a()
    expect run_command("rebuild spare a --into a --only index --only manuals/gen").exit_code == 0
    before = (listing("a"), details_of("a"))
    expect run_command("rebuild spare b --into a --resume")
      == refusal("a holds an unfinished rebuild of drive a")
    expect (listing("a"), details_of("a")) == before

    // A copy of another drive's file doesn't make it that drive's.
    put("a/maps", "maps\n")
    expect ok("rebuild spare a --into a --resume") == "2 already there\n4 rebuilt, 0 lost\n"
    expect listing("a").filter(item => item.path != "maps") == recorded
  })
}

test "a resumed rebuild doesn't join a run that's still going" {
  set_time_limit(120s)
  with_archive(() => {
    option: Str = each("", " --resume")
    check_concurrent(
      "rebuild spare b --into new{option}",
      "rebuild spare b --into new --resume",
      busy: ["in use by another run"],
    )
  })
}

test "a kept file gets its other names, whichever it has, and counts for each that it had" {
  with_linked_index(recorded => {
    (had, asked): (Str, Str) = each(("index", "manuals/index"), ("manuals/index", "index"))
    expect run_command("rebuild spare a --into a --only {had}").exit_code == 0
    inode = inode_of(if had == "index" { "a/index" } else { "a/manuals/index" })

    // The file can't be rebuilt any more.
    on_disk(() => io.remove("b/maps"))
    result = run_command("rebuild spare a --into a --resume --only {asked}")
    expect result.exit_code == 0 and result.stdout.starts_with("0 already there\n")

    expect ok("rebuild spare a --into a --resume") == "2 already there\n5 rebuilt, 0 lost\n"
    expect listing("a") == recorded and inode_of("a/index") == inode
  })
}

test "a copy that should be a link is linked, or else is kept and named" {
  with_linked_index(recorded => {
    leave_unfinished("a")
    put("a/manuals/index", "index\n")
    inode = inode_of("a/manuals/index")
    can_link = each(true, false)
    main_host().edit_disk(disk => { disk.supports_links = can_link })

    result = run_command("rebuild spare a --into a --resume")
    counts = "3 already there\n5 rebuilt, 0 lost\n"
    if can_link {
      expect result == CommandResult { stdout: counts } and listing("a") == recorded
    } else {
      inexact = "inexact: a/manuals/index: couldn't restore its hard link\n"
      expect result == CommandResult { exit_code: 1, stdout: inexact + counts }
      expect inode_of("a/manuals/index") == inode
    }
  })
}

test "one file isn't kept as two that are recorded apart" {
  with_two_manuals(_ => {
    put("a/twin", "index\n")
    _ = ok("update spare")
    lose_folder_of_a()
    leave_unfinished("a")
    on_disk(() => file_details.make_hard_link("a/index", "a/twin"))
    expect run_command("rebuild spare a --into a --resume").stdout.starts_with("lost: a/twin: ")
  })
}

test "on a disk that ignores case, one file isn't kept as two that are recorded apart" {
  with_two_manuals(_ => {
    put("a/inDEX", "INDEX\n")
    _ = ok("update spare")
    lose_folder_of_a()
    leave_unfinished("out")
    main_host().edit_disk(disk => { disk.ignores_case = true })

    result = run_command("rebuild spare a --into out --resume")
    expect result.exit_code == 1 and result.stdout.starts_with("lost: a/inDEX: ")
    expect read_file_bytes("out/index") == "index\n".bytes
  })
}

test "whatever cuts a rebuild short, resumed or not, it can be resumed" {
  set_time_limit(120s)
  with_archive(() => {
    put("a/index", noise(4, 5000))
    on_disk(() => {
      file_details.make_hard_link("a/index", "a/twin")
      file_details.make_symlink("manuals/pump", "a/link")
      file_details.chmod("a/manuals", 0o555)
    })

    _ = ok("update spare")
    recorded = listing("a")
    wipe("a")
    is_resumed = each(false, true)
    if is_resumed {
      expect run_command("rebuild spare a --into a --only twin").exit_code == 0
    }

    option = if is_resumed { " --resume" } else { "" }
    simulate(() => { _ = run_command("rebuild spare a --into a{option}") })
    if each(false, true) { power_loss() }

    // It may have got as far as removing its mark.
    if names_in("a").has(target.unfinished) or names_in("a") == [] {
      expect ok("rebuild spare a --into a --resume").ends_with("\n5 rebuilt, 0 lost\n")
      power_loss()
    }

    expect lasting(listing("a")) == lasting(recorded)
  })
}

test "after any history, a rebuild that stops any number of times ends as it would have" (
  steps: List<Step>,
  lost: TestDrive,
  stops: List<Changes>,
  is_in_place: Bool,
) {
  set_time_limit(120s)
  with_archive(() => {
    furnish()
    for step in steps { take_step(step) }
    update_all(2)
    recorded = listing(lost.name)
    wipe(lost.name)

    into: Str = if is_in_place { lost.name } else { "new" }
    on_disk(() => io.make_folders("./{into}/{target.unfinished}"))
    command = "rebuild spare {lost.name} --into {into} --resume"
    for changes in stops {
      main_host().edit_disk(disk => { disk.failing_changes = [changes] })
      _ = run_command(command)
      main_host().edit_disk(disk => { disk.failing_changes = [] })
      if not names_in(into).has(target.unfinished) { break }
    }

    if names_in(into).has(target.unfinished) {
      had = files_in(into).filter(file => not file.path.contains(target.unfinished))
      keeps = not names_in_tree(into).has("{target.unfinished}/failed-sync")
      expect ok(command)
        == "{if keeps { had.size } else { 0 }} already there\n{recorded.size} rebuilt, 0 lost\n"
      now = files_in(into)
      if keeps { expect had.all(file => now.has(file)) }
    }

    expect listing(into) == recorded
  })
}
