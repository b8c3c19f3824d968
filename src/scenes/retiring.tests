// Taking a drive off the spare, once its files have copies on the others.
import file_details
import io
import server/scenarios {
  CommandResult, main_host, power_loss, read_file_bytes, run_command, wait, write_file,
}
import /src/catalog { Catalog }
import ./helpers/commands { most_operations, ok, refusal, run_disturbed, run_until_sync_fails }
import ./helpers/disk { decay, decay_silently, move, noise, on_disk, put, wipe }
import ./helpers/histories { Step, TestDrive, files_on, furnish, take_step, update_all }
import ./helpers/listings { listing }
import ./helpers/stations {
  across_two, lose_and_rebuild, saved_catalog, spare_files, three_ways, with_archive,
  with_lost_drive, with_manuals, with_station,
}

with scenarios

fn no_copy(drive: Str, paths: [Text]) -> CommandResult {
  CommandResult {
    ..refusal(
      "drive {drive} isn't retired, since it has files with no sound copy on another drive"
    ),
    stdout: paths.map(path => "no copy: {drive}/{path}\n").join(""),
  }
}

// Runs a scene in which the second of four drives is gone, and has been spread over two others.
fn with_b_spread(scene: fn()) {
  with_station(["a"], () => {
    for number, name in ["a", "b", "c", "d"] {
      put("{name}/long", noise(number, 9000))
      put("{name}/short", "what's on {name}")
      if name != "a" { expect run_command("add spare {name} {name}").exit_code == 0 }
    }

    wait(1m)
    _ = ok("update spare")
    on_disk(() => io.remove_tree("b"))
    _ = ok("spread spare b --into a/from-b --room 12K --into d/from-b --room 12K")
    wait(1m)
    scene()
  })
}

type Pages = Int where 0 <= it <= 2

test "a drive is only retired once each of its files has a copy, under any name" {
  with_manuals(() => {
    put("b/copy", "fuel record\n")
    put("b/index", "INDEX\n")
    (files, spare) = (listing("a"), spare_files())
    allowed: Str = each("", " --allow-empty a")
    expect run_command("update spare --retire a{allowed}")
      == no_copy("a", ["index", "manuals/gen", "manuals/pump", "manuals/radio", "records/food"])
    expect run_command("update spare --retire x") == refusal("there's no drive named x")
    expect spare_files() == spare

    _ = ok(three_ways)
    expect ok("update spare --retire a{allowed}")
      == "a: retired\nb: 14 added, 0 changed, 0 moved, 0 removed\n8 blocks of parity written\n"
    expect listing("a") == files and ok("status spare") == "everything is protected\n"
    for command in ["rebuild spare a --into new", "relocate spare a a", "update spare --retire a"] {
      expect run_command(command) == refusal("there's no drive named a")
    }

    _ = ok("add spare a a")
    expect ok("update spare").contains("removed\na: 8 added")
    for drive in ["a", "b"] { lose_and_rebuild(drive) }
  })
}

test "after a lost drive is spread and retired, each of the others comes back" {
  with_b_spread(() => {
    expect ok("update spare --retire b") == """
      a: 2 added, 0 changed, 0 moved, 0 removed
      b: retired
      c: 0 added, 0 changed, 0 moved, 0 removed
      d: 2 added, 0 changed, 0 moved, 0 removed
      7 blocks of parity written

      """
    for drive in ["a", "c", "d"] { lose_and_rebuild(drive) }
    expect read_file_bytes("a/from-b/long") == noise(1, 9000)
    expect read_file_bytes("d/from-b/short") == "what's on b".bytes
  })
}

test "a failing drive can be spread and retired" {
  with_lost_drive(_ => {
    main_host().edit_disk(disk => { disk.denied = ["a", "/here/a"] })
    _ = ok(across_two)
    _ = ok("update spare --retire a")
  })
}

test "a copy that has decayed doesn't count, and its file can still be rebuilt" {
  with_b_spread(() => {
    decay("a/from-b/long", 5000)
    before = spare_files()
    expect run_command("update spare --retire b") == no_copy("b", ["long"])
    expect spare_files() == before

    _ = ok("rebuild spare b --into new --only long")
    expect read_file_bytes("new/long") == noise(1, 9000)
  })
}

test "a copy is read even if it looks unchanged, and is named if it's decayed" {
  with_archive(() => {
    put("a/stores", noise(3, 100))
    wait(1m)
    _ = ok("update spare")
    decay_silently("a/stores", noise(4, 100))
    expect run_command("update spare --retire c") == no_copy("c", ["stores"])

    put("b/stores", noise(3, 100))
    result = run_command("update spare --retire c")
    expect result.exit_code == 1 and result.stdout.contains("c: retired\ndamaged: a/stores\n")
  })
}

test "empty files, links and pipes only need copies if the drive had no data" {
  with_station(["a", "b"], () => {
    for path in ["a/flag/up", "a/flag.old"] { put(path, "") }
    on_disk(() => {
      file_details.make_symlink("flag", "a/link")
      file_details.make_symlink("other", "b/link")
      file_details.make_pipe("a/pipe", 0o640)
    })

    has_data = each(false, true)
    if has_data { put("a/log", "mon") }
    _ = ok("update spare")
    paths: List<Text> = if has_data { ["log"] } else { ["flag.old", "flag/up", "link", "pipe"] }
    expect run_command("update spare --retire a") == no_copy("a", paths)

    if has_data { put("b/log", "mon") } else { _ = ok("spread spare a --into b/from-a") }
    _ = ok("update spare --retire a")
  })
}

test "files are given up by a plain update first, even on the last drive" {
  with_station(["a"], () => {
    put("a/log", "mon")
    _ = ok("update spare")
    wipe("a")
    expect run_command("update spare --retire a --allow-empty a") == no_copy("a", ["log"])
    _ = ok("update spare --allow-empty a")
    expect ok("update spare --retire a") == "a: retired\n0 blocks of parity written\n"
    expect ok("check spare") == "everything is protected\n"
  })
}

test "a retirement stops for another drive that appears empty" {
  with_b_spread(() => {
    wipe("c")
    expect run_command("update spare --retire b").stderr.contains("drive c appears empty")
    _ = ok("update spare --retire b --allow-empty c")
  })
}

test "a retiring drive isn't read, even through a link in another drive's place" {
  with_b_spread(() => {
    put("b/inner/long", noise(2, 9000))
    on_disk(() => {
      io.remove_tree("c")
      file_details.make_symlink("b/inner", "c")
    })

    expect run_command("update spare --retire b") == refusal("drive b overlaps drive c")
  })
}

test "a retiring drive isn't read to weigh damaged parity, which a damaged file may need" {
  with_archive(() => {
    _ = ok("spread spare a --into c/from-a")
    decay("b/notes", 0)
    decay("spare/parity", 2 * 4096 + 4)

    // Any call on the drive would never return.
    main_host().edit_disk(disk => { expect disk.stall("a") })
    result = run_command("update spare --retire a --repair")
    expect result.exit_code == 1 and result.stdout.starts_with("a: retired\n")
    expect result.stdout.contains("1 block of damaged parity kept")

    _ = ok("rebuild spare b --into new --only notes")
    expect read_file_bytes("new/notes") == "cold".bytes
  })
}

test "a stripe's block from a retired drive is taken from a copy, even one that grew" {
  with_archive(() => {
    var catalog = saved_catalog()
    catalog.set_aside(0)
    write_file("spare/catalog", Catalog { ..catalog, retiring: none }.encode())
    before = listing("b")
    wipe("b")
    expect run_command("rebuild spare b --into first").stdout
      .starts_with("lost: b/log: it needs a copy of a file that was on a retired drive\n")

    since: Str = each("", "one more page")
    put("c/pump", noise(1, 9000) + since.bytes)
    _ = ok("rebuild spare b --into second")
    expect listing("second") == before
  })
}

test "a damaged file stays rebuildable through retirements, and a drive that's added" {
  with_b_spread(() => {
    decay("c/long", 0)
    result = run_command("update spare --retire b")
    expect result.exit_code == 1 and result.stdout.contains("b: retired\n")
    expect result.stdout.contains("damaged: c/long\n")

    on_disk(() => io.make_folders("b"))
    expect run_command("add spare b b").exit_code == 0
    _ = ok("spread spare a --into b/from-a")
    wipe("a")
    expect run_command("update spare --retire a").stdout.starts_with("a: retired\n")

    _ = ok("rebuild spare c --into new --only long")
    expect read_file_bytes("new/long") == noise(2, 9000)
    on_disk(() => file_details.copy_with_times("new/long", "c/long"))
    _ = ok("update spare")
    for drive in ["b", "c", "d"] { lose_and_rebuild(drive) }
  })
}

test "a copy that's removed during a retirement costs no file, and one that's moved still counts" {
  set_time_limit(120s)
  with_lost_drive(_ => {
    _ = ok(across_two)
    is_moved = each(true, false)
    operation = each(1..=most_operations)
    result = run_disturbed("update spare --retire a", operation, () => if is_moved {
      move("b/from-a", "b/filed")
    } else {
      on_disk(() => io.remove("b/from-a/index"))
    }) else return

    expect operation < most_operations
    if result.exit_code == 0 {
      wipe("b")
      _ = ok("rebuild spare b --into b")
      expect files_on(:b).any(file => file.contents == noise(4, 5000))
    } else {
      expect not is_moved and result == no_copy("a", ["index"])
      expect ok("rebuild spare a --into new") == "3 rebuilt, 0 lost\n"
    }
  })
}

test "whatever cuts a retirement short, each drive's files come back, even the retiring one's" {
  set_time_limit(120s)
  with_archive(() => {
    lost = each(TestDrive.all)
    recorded = listing(lost.name)
    _ = ok("spread spare a --into b/from-a")
    var result = CommandResult {}
    simulate(() => { result = run_command("update spare --retire a --batch 1") })
    power_loss()

    wipe(lost.name)
    rebuilt = run_command("rebuild spare {lost.name} --into {lost.name}")
    if rebuilt == refusal("there's no drive named a") {
      expect listing("b/from-a") == recorded
    } else {
      // An update goes on past a block that it can't read, and names what that leaves unprotected.
      back = listing(lost.name)
      for item in recorded {
        expect back.has(item) or result.stdout.contains("unprotected: {lost.name}/{item.path}\n")
      }

      if lost is :a {
        expect result.exit_code != 0 and not result.stdout.contains("retired")
      }
    }
  })
}

test "a retirement that's cut short is finished by another, or undone by a plain update" {
  set_time_limit(120s)
  with_archive(() => {
    _ = ok("spread spare a --into b/from-a")
    syncs = each(0..40)
    run_until_sync_fails("update spare --retire a --batch 1", syncs)

    is_known = run_command("relocate spare a a").exit_code == 0
    if syncs == 39 { expect not is_known }
    if is_known and each(true, false) {
      _ = ok("update spare --retire a")
    } else {
      _ = ok("update spare")
      if is_known { lose_and_rebuild("a") }
    }

    for drive in ["b", "c"] { lose_and_rebuild(drive) }
  })
}

test "after any history, a lost drive is spread and retired, and the others come back" (
  steps: List<Step>,
  lost: TestDrive,
  pages: Pages,
) {
  set_time_limit(120s)
  with_archive(() => {
    furnish()
    for step in steps { take_step(step) }
    update_all(2)
    (files, count) = (files_on(lost), listing(lost.name).size)
    wipe(lost.name)

    // There's always room, but seldom for the whole tree in one folder.
    [one, other] = TestDrive.all.filter(drive => drive != lost) else panic("there are three")
    sizes = files.map(file => file.contents.size.ceil_div(4096))
    rooms = [(one, 4 * ((sizes.max() else 0) + pages)), (other, 4 * max(sizes.sum() - 1, 0))]
    into = rooms.map(((drive, kib)) => "--into {drive.name}/new --room {kib}K").join(" ")
    result = run_command("spread spare {lost.name} {into}")
    expect result.stdout.ends_with("\n{count} rebuilt, 0 lost\n")
    var spread_files = List<(Text, List<u8>)>()
    for (drive, kib) in rooms {
      found = files_on(drive).filter(file => file.path.contains("/new/"))
      expect found.sum(file => file.contents.size.round_up(4096)) <= kib * 1024
      spread_files += found.map(file => (copy file.path[6..], copy file.contents))
    }

    expect spread_files.sorted()
      == files.map(file => (copy file.path[2..], copy file.contents)).sorted()
    _ = ok("update spare --retire {lost.name} --batch 2")
    for drive in [one, other] { lose_and_rebuild(drive.name) }
    _ = ok("check spare")
  })
}
