// Rebuilding a drive across several folders.
import file_details
import server/scenarios { CommandResult, power_loss, read_file_bytes, run_command }
import /src/target
import ./helpers/commands { ok, refusal, run_disturbed, run_with_room }
import ./helpers/disk { decay, noise, on_disk, put, wipe }
import ./helpers/histories { TestDrive, files_on }
import ./helpers/listings { details_of, inode_of, listing, names_in_tree, only }
import ./helpers/stations {
  across_two, spare_files, three_ways, with_lost_drive, with_manuals, with_station,
}

with scenarios

const three_way_plan = """
  a/index -> b/two (4 KiB)
  a/manuals/gen -> b/two (4 KiB)
  a/manuals/pump -> b/three (4 KiB)
  a/manuals/radio -> b/three (4 KiB)
  a/records -> b/one (8 KiB)

  """

test "a spread keeps each piece's path, and the details of the folders above it" {
  with_manuals(() => {
    on_disk(() => {
      file_details.chown("a/manuals", 7, 8)
      file_details.chmod("a/manuals", 0o555)
      file_details.chmod("a", 0o750)
    })

    _ = ok("update spare")
    (recorded, top, spare) = (listing("a"), details_of("a"), spare_files())
    wipe("a")
    expect ok(three_ways) == "{three_way_plan}8 rebuilt, 0 lost\n"
    expect listing("b/one") == only(recorded, ["records", "records/food", "records/fuel"])
    expect listing("b/two") == only(recorded, ["index", "manuals", "manuals/gen"])
    expect listing("b/three") == only(recorded, ["manuals", "manuals/pump", "manuals/radio"])
    for name in ["one", "two", "three"] { expect details_of("b/{name}") == top }
    expect spare_files() == spare
  })
}

test "a plan writes nothing, and nor does a spread without room" {
  with_manuals(() => {
    before = listing("b")
    expect ok("{three_ways} --plan") == three_way_plan
    plan: Str = each("", " --plan")
    expect run_command("spread spare a --into b/one --room 8K --into b/two --room 12K{plan}")
      == CommandResult {
        ..refusal("there isn't room for all of drive a"),
        stdout: "no room: a/index (4 KiB)\na/manuals -> b/two (12 KiB)\na/records -> b/one (8 KiB)\n",
      }

    expect listing("b") == before
  })
}

test "a folder that gets nothing is left alone" {
  with_station(["a"], () => {
    put("a/file", noise(1, 5000))
    _ = ok("update spare")
    expect ok("spread spare a --into x --room 4K --into y --room 1M")
      == "a -> y (8 KiB)\n1 rebuilt, 0 lost\n"
    expect inode_of("x") is none and listing("y") == listing("a")

    put("a/file", noise(1, 1_000_000) + noise(2, 30_000))
    _ = ok("update spare")
    expect ok("spread spare a --into ./new/./z/ --room 1M --plan")
      == "a -> ./new/./z/ (1,008 KiB)\n"
  })
}

test "a spread needs good rooms, and empty folders that are apart" {
  with_manuals(() => {
    on_disk(() => {
      file_details.make_symlink("../a", "b/to-a")
      file_details.make_symlink("one", "b/to-one")
    })

    (arguments, message): (Str, Str) = each(
      ("b/two", "give one --room for each --into, or none"),
      ("b/two --room 4096", "4096 isn't a size, which is a whole number with K, M or G"),
      ("b/maps --room 1M", "b/maps: it isn't a folder"),
      ("b/to-one --room 1M", "b/to-one: no such file or folder"),
      ("b/to-one/./two --room 1M", "b/to-one: no such file or folder"),
      ("./b/one/ --room 1M", "./b/one/ overlaps b/one"),
      ("b/one/two --room 1M", "b/one/two overlaps b/one"),
      ("b --room 1M", "b overlaps b/one"),
      ("spare/two --room 1M", "spare/two overlaps the spare"),
      ("b/to-a/two --room 1M", "b/to-a/two overlaps drive a"),
      ("full --room 1M", "full isn't empty"),
    )

    put("full/file", "")
    before = listing("b")
    expect run_command("spread spare a --into b/one --room 1M --into {arguments}")
      == refusal(message)
    expect listing("b") == before
  })
}

test "a spread needs a folder, and a drive that's been recorded" {
  with_station(() => {
    expect run_command("spread spare a --into new --room 1M")
      == refusal("no update has recorded anything on drive a")
    expect run_command("spread spare x --into new --room 1M") == refusal("there's no drive named x")
    _ = ok("update spare")
    expect run_command("spread spare a").exit_code == 2
    expect ok("spread spare a --into new --room 0K") == "a -> new (0 KiB)\n0 rebuilt, 0 lost\n"
  })
}

test "with no rooms given, folders share 95% of their file system's free space" {
  with_station(() => {
    for name in ["i", "j", "k"] { put("a/{name}", name) }
    _ = ok("update spare")

    // 95% of this is just over 8 KiB, and a byte less isn't enough.
    command = "spread spare a --into b/one --into b/new/two --into c --plan"
    expect run_with_room(command, 8624)
      == CommandResult { stdout: "a/i -> b/one (4 KiB)\na/j -> b/one (4 KiB)\na/k -> c (4 KiB)\n" }
    expect run_with_room(command, 8623).stdout
      == "a/i -> b/one (4 KiB)\na/j -> c (4 KiB)\nno room: a/k (4 KiB)\n"
  })
}

test "names that land together are linked, and a copy elsewhere is named" {
  with_station(["a", "b"], () => {
    put("a/i", "one file")
    on_disk(() => for name in ["j", "k", "l"] { file_details.make_hard_link("a/i", "a/{name}") })
    _ = ok("update spare")
    result = run_command("spread spare a --into b/one --room 8K --into b/two --room 8K")
    expect result.exit_code == 1
      and result.stdout.ends_with(
        "a/l -> b/two (4 KiB)\ninexact: a/k: couldn't restore its hard link\n4 rebuilt, 0 lost\n"
      )

    expect inode_of("b/one/i") == inode_of("b/one/j") and inode_of("b/two/k") == inode_of("b/two/l")
    expect inode_of("b/one/i") != inode_of("b/two/k")
    expect read_file_bytes("b/two/k") == "one file".bytes
  })
}

test "each later folder that gets a name of one file has a copy, which is named once" {
  with_station(["a", "b"], () => {
    put("a/d/i", "one file")
    on_disk(
      () => for name in ["j", "k", "l"] { file_details.make_hard_link("a/d/i", "a/d/{name}") }
    )
    _ = ok("update spare")
    result = run_command("spread spare a --into x --room 4K --into y --room 8K --into z --room 4K")
    expect result.exit_code == 1 and result.stdout.ends_with("""
      a/d/l -> z (4 KiB)
      inexact: a/d/j: couldn't restore its hard link
      inexact: a/d/l: couldn't restore its hard link
      5 rebuilt, 0 lost

      """)
  })
}

test "a spread names what it can't rebuild, and rebuilds the rest" {
  with_manuals(() => {
    wipe("a")
    decay("b/maps", 0)
    expect run_command(three_ways) == CommandResult {
      exit_code: 1,
      stdout: three_way_plan
        + "lost: a/index: it needs b/maps, which is changed, gone or unreadable\n7 rebuilt, 1 lost\n",
    }

    expect names_in_tree("b/two") == ["manuals", "manuals/gen"]
  })
}

test "whatever cuts a spread short, no folder of it passes for a whole one" {
  set_time_limit(120s)
  with_lost_drive(recorded => {
    var exit_code = 0
    simulate(() => { exit_code = run_command(across_two).exit_code })
    power_loss()

    has_files =
      [TestDrive.b, :c].any(drive => files_on(drive).any(file => file.path.contains("from")))
    if exit_code == 0 { expect listing("b/from-a") + listing("c/from-a") == recorded }
    is_whole = read_file_bytes("b/from-a/index") == noise(4, 5000)
      and read_file_bytes("c/from-a/manuals/pump") == noise(1, 9000)
    if exit_code != 1 and has_files and not is_whole {
      for drive in ["b", "c"] {
        expect inode_of("./{drive}/from-a/{target.unfinished}") is not none
      }
    }
  })
}

test "an update refuses the drive with a spread's first folder, if its second wasn't written" {
  with_lost_drive(_ => {
    expect run_with_room(across_two, 10_000).exit_code == 2

    expect read_file_bytes("b/from-a/index") == noise(4, 5000)
    expect run_command("update spare --allow-empty a")
      == refusal("drive b holds an unfinished rebuild in from-a, so nothing was updated")
  })
}

test "no update can run during a spread" {
  with_lost_drive(_ => {
    result = run_disturbed(across_two, 60, () => {
      expect run_command("update spare --allow-empty a")
        == refusal("spare is in use by another run")
    })

    expect result?.exit_code == 0
  })
}
