// What an ordinary update writes, and what status and check report before it.
import file_details
import io
import server/scenarios { CommandResult, read_file_bytes, run_command }
import ./helpers/commands { ok, refusal }
import ./helpers/disk { noise, on_disk, put, wipe }
import ./helpers/stations { spare_files, with_archive, with_station }

with scenarios

test "parity is the exclusive or of the drives' blocks" {
  with_station(() => {
    put("a/file", [1, 2, 3])
    put("c/file", [5])
    _ = ok("update spare")
    expect read_file_bytes("spare/parity") == [4, 2, 3]
  })
}

test "renaming files and folders leaves the parity alone" {
  with_archive(() => {
    before = read_file_bytes("spare/parity")
    on_disk(() => {
      io.rename("a/manuals", "a/books")
      io.rename("c/stores", "c/supplies")
      _ = io.swap("b/log", "b/notes")
    })

    expect ok("update spare").ends_with("0 blocks of parity written\n")
    expect read_file_bytes("spare/parity") == before
  })
}

test "an edit rewrites only the stripes of the blocks that it changed" {
  with_archive(() => {
    put("a/manuals/pump", noise(1, 9000) + [0])
    expect ok("update spare").ends_with("1 block of parity written\n")
  })
}

test "a file that can't be read stops the update" {
  with_archive(() => {
    before = read_file_bytes("spare/catalog")
    on_disk(() => file_details.chmod("b/log", 0))

    expect run_command("update spare") == refusal(
      "b/log: access is denied\nspare-drive: some files can't be read, so nothing was updated"
    )
    expect read_file_bytes("spare/catalog") == before
  })
}

test "an update names what it can't read on one drive, before it refuses the next" {
  with_archive(() => {
    on_disk(() => {
      file_details.chmod("b/log", 0)
      io.make_folders("c/.spare-drive-unfinished")
    })

    expect run_command("update spare") == refusal(
      "b/log: access is denied\n"
        + "spare-drive: drive c holds an unfinished rebuild, so nothing was updated"
    )
  })
}

test "status lists the changes, and update counts them" {
  with_archive(() => {
    expect ok("status spare") == "everything is protected\n"
    put("a/two\nlines", "new")
    put("c/stores", "counted again")
    on_disk(() => {
      io.rename("a/manuals/pump", "a/pump")
      io.remove("b/notes")
      file_details.chmod("b/log", 0o600)
    })

    before = spare_files()
    expect run_command("status spare") == CommandResult {
      exit_code: 1,
      stdout: """
        moved: a/manuals/pump -> a/pump
        added: a/two\\x0alines
        changed: b/log
        removed: b/notes
        changed: c/stores
        3 blocks of parity out of date

        """,
    }

    expect spare_files() == before

    expect ok("update spare") == """
      a: 1 added, 0 changed, 1 moved, 0 removed
      b: 0 added, 1 changed, 0 moved, 1 removed
      c: 0 added, 1 changed, 0 moved, 0 removed
      3 blocks of parity written

      """
    expect ok("status spare") == "everything is protected\n"

    wipe("c")
    expect run_command("status spare").stdout.starts_with("empty: c\n")
  })
}

test "check doesn't say that a file which it can't read was removed" {
  with_archive(() => {
    on_disk(() => file_details.chmod("b/log", 0))
    expect run_command("check spare")
      == CommandResult { exit_code: 1, stdout: "unreadable: b/log: access is denied\n" }
  })
}

test "whatever check can't read, it names just that, and still lists real changes" {
  with_archive(() => {
    put("b/two\nlines\\", "odd")
    _ = ok("update spare")
    (path, title): (Path, Str) = each(
      ("a/manuals", "a/manuals"),
      ("a/manuals/pump", "a/manuals/pump"),
      ("b/two\nlines\\", `b/two\x0alines\x5c`),
    )

    on_disk(() => {
      file_details.chmod(path, 0)
      io.rename("c/stores", "c/supplies")
    })

    // A folder's new mode can be read, though what's in it can't.
    changed = if title == "a/manuals" { "changed: a/manuals\n" } else { "" }
    expect run_command("check spare").stdout
      == "unreadable: {title}: access is denied\n{changed}moved: c/stores -> c/supplies\n"
  })
}
