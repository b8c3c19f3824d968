// Files that have decayed, which are named and stay rebuildable.
import file_details
import io
import server/scenarios { CommandResult, read_file_bytes, run_command, wait }
import ./helpers/commands { ok }
import ./helpers/disk { decay, decay_silently, noise, on_disk, put, put_dated, wipe }
import ./helpers/listings { inode_of }
import ./helpers/stations { february, january, january_decayed, with_archive, with_station }

with scenarios

fn with_fuel_records(scene: fn()) {
  with_station(["a", "b"], () => {
    put("a/keep", "keep\n")
    put_dated("a/jan.txt", january)
    put("b/pump", "pump manual\n")
    put("b/gen", "gen manual\n")
    wait(1m)
    _ = ok("update spare")
    scene()
  })
}

// Loses drive a, and returns what a file of it comes back with.
fn rebuilt_text(path: Str) -> Text? {
  wipe("a")
  _ = ok("rebuild spare a --into new")
  scenarios.read_file("new/{path}")
}

test "check names a damaged file, which stays rebuildable through an update" {
  with_archive(() => {
    expect ok("check spare") == "everything is protected\n"
    decay("b/log", 4999)

    expect run_command("check spare") == CommandResult { exit_code: 1, stdout: "damaged: b/log\n" }
    expect run_command("update spare").exit_code == 1
    _ = ok("rebuild spare b --into new")
    expect read_file_bytes("new/log") == noise(2, 5000)

    on_disk(() => file_details.copy_with_times("new/log", "b/log"))
    expect ok("update spare").ends_with("0 blocks of parity written\n")
    _ = ok("check spare")
  })
}

test "a stripe with a damaged block is left as it is, and that's reported" {
  with_archive(() => {
    before = read_file_bytes("spare/parity")
    decay("b/log", 4100)
    put("c/urgent", "fuel")
    result = run_command("update spare")

    expect result.exit_code == 1
    expect result.stdout.ends_with(
      "damaged: b/log\nunprotected: c/urgent\n0 blocks of parity written\n"
    )
    expect read_file_bytes("spare/parity") == before
  })
}

test "a damaged file stays rebuildable through an update, though a log on another drive grew" {
  with_archive(() => {
    decay("b/notes", 0)
    put("a/manuals/pump", noise(1, 9000) + "one more page".bytes)
    expect run_command("update spare").stdout.contains("damaged: b/notes\n")

    expect ok("rebuild spare b --into new --only notes") == "1 rebuilt, 0 lost\n"
    expect read_file_bytes("new/notes") == "cold".bytes
  })
}

test "a file that was named as damaged stays rebuildable when it's renamed" {
  with_fuel_records(() => {
    put_dated("a/jan.txt", january_decayed)
    named = run_command("update spare")
    expect named.exit_code == 1 and named.stdout.contains("damaged: a/jan.txt\n")

    on_disk(() => io.rename("a/jan.txt", "a/old.txt"))
    renamed = run_command("update spare")
    expect renamed.exit_code == 1
    expect renamed.stdout.ends_with("damaged: a/old.txt\n0 blocks of parity written\n")
    expect rebuilt_text("old.txt") == january
  })
}

test "decay is found in a file whose folder alone was renamed" {
  with_fuel_records(() => {
    on_disk(() => {
      io.make_folders("a/fuel")
      io.rename("a/jan.txt", "a/fuel/jan.txt")
    })

    wait(each(5s, 0s))
    _ = ok("update spare")
    decay_silently("a/fuel/jan.txt", january_decayed)
    on_disk(() => io.rename("a/fuel", "a/diesel"))

    expect run_command("check spare").stdout.ends_with("damaged: a/diesel/jan.txt\n")
    expect run_command("update spare").stdout.ends_with("\n0 blocks of parity written\n")
    expect run_command("check spare").stdout == "damaged: a/diesel/jan.txt\n"
    expect rebuilt_text("diesel/jan.txt") == january
  })
}

test "decay that an update meets as it writes parity is remembered through a rename" {
  with_archive(() => {
    decay_silently("b/log", noise(2, 4999) + [0])
    put("c/urgent", "fuel")
    expect run_command("update spare").stdout.contains("damaged: b/log\n")

    on_disk(() => io.rename("b/log", "b/old"))
    expect run_command("update spare").stdout
      .ends_with("damaged: b/old\nunprotected: c/urgent\n0 blocks of parity written\n")
    wipe("b")
    _ = ok("rebuild spare b --into new")
    expect read_file_bytes("new/old") == noise(2, 5000)
  })
}

test "a new file isn't taken for a removed one with its size, time and inode" {
  with_fuel_records(() => {
    inode = inode_of("a/jan.txt")
    on_disk(() => io.remove("a/jan.txt"))
    put_dated("a/feb.txt", february)
    expect inode_of("a/feb.txt") == inode

    expect run_command(each("status spare", "check spare")) == CommandResult {
      exit_code: 1,
      stdout: "added: a/feb.txt\nremoved: a/jan.txt\n1 block of parity out of date\n",
    }

    expect ok("update spare") == """
      a: 1 added, 0 changed, 0 moved, 1 removed
      b: 0 added, 0 changed, 0 moved, 0 removed
      1 block of parity written

      """
    if each(true, false) {
      expect rebuilt_text("feb.txt") == february
    } else {
      wipe("b")
      expect ok("rebuild spare b --into new") == "2 rebuilt, 0 lost\n"
    }
  })
}
