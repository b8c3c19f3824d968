// Rebuilding a drive, or part of one, in a new folder.
import file_details
import io
import server/scenarios {
  CommandResult, check_concurrent, main_host, read_file_bytes, run_command, write_file,
}
import /src/target
import ./helpers/commands { ok, refusal }
import ./helpers/disk { as_root, decay, noise, on_disk, put, wipe }
import ./helpers/histories {
  Spot, Step, TestDrive, each_two_changes, files_on, furnish, take_step, update_all,
}
import ./helpers/listings { FileCopy, Item, listing, names_in }
import ./helpers/stations {
  lose_and_rebuild, saved_catalog, spare_files, with_archive, with_station,
}

with scenarios

// It has at most been renamed and appended to, or there's a copy of it on one of the drives.
fn FileCopy.is_kept(self, among: [FileCopy]) -> Bool {
  among.any(file => {
    is_same_file = file.path == @path or (file.path[0] == @path[0] and file.inode == @inode)
    file.contents == @contents or (is_same_file and file.contents.starts_with(@contents))
  })
}

// Updates, makes these changes, and loses a drive. Each of its entries has to come back as it was
// at the update, unless it's named as needing a file that really has been changed or removed.
fn expect_rebuild_after(changes: [Step], lost: TestDrive) {
  update_all(2)
  others = TestDrive.all.filter(drive => drive != lost)
  recorded = listing(lost.name)
  recorded_files = others.flat_map(files_on)
  for step in changes {
    if step is not :update(_) | :lose(_) { take_step(step) }
  }

  wipe(lost.name)
  files = others.flat_map(files_on)
  harmed = recorded_files.filter(file => not file.is_kept(files))
  survivors = others.map(drive => listing(drive.name))
  spare = spare_files()
  result = run_command("rebuild spare {lost.name} --into {lost.name}")

  var rebuilt = List<Item>(), lines = result.stdout.lines()
  for item in recorded {
    at = lines.find_where(line => line.starts_with("lost: {lost.name}/{item.path}: ")) else {
      rebuilt.push(item)
      continue
    }

    line = lines.remove(at)
    expect harmed.any(
      file => line.ends_with("it needs {file.path}, which is changed, gone or unreadable")
    )
  }

  is_marked = names_in(lost.name).has(target.unfinished)
  expect is_marked == (rebuilt != recorded)
  if is_marked {
    as_root(() => on_disk(() => io.remove("./{lost.name}/{target.unfinished}")))
  }

  expect listing(lost.name) == rebuilt
  expect lines == ["{rebuilt.size} rebuilt, {recorded.size - rebuilt.size} lost"]
  expect result.exit_code == if rebuilt == recorded { 0 } else { 1 }
  expect others.map(drive => listing(drive.name)) == survivors and spare_files() == spare
}

test "any one drive comes back with its names, links, modes, owners and times" {
  with_archive(() => {
    put("a/manuals/empty", "")
    put("a/manuals/zeros", List.filled(9000, u8(0)))
    on_disk(() => {
      io.make_folders("a/bare")
      file_details.make_hard_link("a/manuals/pump", "a/pump")
      file_details.make_symlink("manuals/nowhere", "a/link")
      file_details.make_pipe("a/pipe", 0o640)
      file_details.chown("a/pump", 7, 8)
      file_details.chmod("a/pump", 0o4755)
      file_details.chmod("a/manuals", 0o555)
    })

    _ = ok("update spare")
    drive: Str = each("a", "b", "c")
    before = listing(drive)
    on_disk(() => file_details.chmod("a/manuals", 0o755))
    wipe(drive)

    expect ok("rebuild spare {drive} --into new") == "{before.size} rebuilt, 0 lost\n"
    expect listing("new") == before
  })
}

test "a rebuild needs a recorded drive and an empty folder" {
  with_station(() => {
    expect run_command("rebuild spare a --into new")
      == refusal("no update has recorded anything on drive a")
    put("b/file", "keep")
    _ = ok("update spare")
    expect run_command("rebuild spare a --into b") == refusal("b isn't empty")
    expect run_command("rebuild spare x --into new") == refusal("there's no drive named x")
  })
}

test "a rebuilt drive takes over with no change to the parity" {
  with_archive(() => {
    before = read_file_bytes("spare/parity")
    wipe("a")
    _ = ok("rebuild spare a --into new")
    expect run_command("relocate spare a b") == refusal("/here/b overlaps drive b")
    _ = ok("relocate spare a new")
    _ = ok("update spare")
    expect read_file_bytes("spare/parity") == before

    wipe("b")
    _ = ok("rebuild spare b --into newer")
  })
}

test "one file can be rebuilt alone, even if it's a second name of another" {
  with_archive(() => {
    on_disk(() => {
      io.make_folders("a/shelf")
      file_details.make_hard_link("a/manuals/pump", "a/shelf/pump")
    })

    _ = ok("update spare")
    decay("a/shelf/pump", 5)

    expect run_command("rebuild spare a --into new --only shel") == refusal("a/shel isn't recorded")
    expect ok("rebuild spare a --into new --only shelf/pump") == "2 rebuilt, 0 lost\n"
    expect names_in("new") == ["shelf"]
    expect read_file_bytes("new/shelf/pump") == noise(1, 9000)
  })
}

test "one folder can be rebuilt alone, with all that's in it" {
  with_archive(() => {
    put("a/manuals/old/boiler", "retired")
    put("a/manuals2", "not this one")
    _ = ok("update spare")
    path: Str = each("manuals", "./manuals/")

    expect ok("rebuild spare a --into new --only {path}") == "4 rebuilt, 0 lost\n"
    expect listing("new/manuals") == listing("a/manuals") and names_in("new") == ["manuals"]
  })
}

test "two rebuilds in one folder act as if one ran after the other" {
  set_time_limit(120s)
  with_archive(() => {
    check_concurrent("rebuild spare b --into new", "rebuild spare a --into new", busy: [
      "in use by another run",
      "holds an unfinished rebuild",
    ])
  })
}

test "a file whose parity can't be used is named, and the others are rebuilt" {
  with_archive(() => {
    wipe("b")
    damaged: Path = each("a/manuals/pump", "spare/parity")
    decay(damaged, 4100)
    reason = if damaged.display() == "spare/parity" {
      "its parity is damaged"
    } else {
      "it needs a/manuals/pump, which is changed, gone or unreadable"
    }

    expect run_command("rebuild spare b --into new")
      == CommandResult { exit_code: 1, stdout: "lost: b/log: {reason}\n1 rebuilt, 1 lost\n" }
    expect names_in("new") == ["notes"]
  })
}

test "a file that doesn't match its checksum is refused, even if its blocks do" {
  with_archive(() => {
    var catalog = saved_catalog()
    if edit catalog.drives[2].tree.entries[1].kind is :file(file) { file.contents.checksum[0] ^= 1 }
    write_file("spare/catalog", catalog.encode())

    expect run_command("rebuild spare c --into new").stdout
      == "lost: c/stores: it doesn't match its checksum\n0 rebuilt, 1 lost\n"
    expect names_in("new") == []
  })
}

test "when two drives are lost, only the files that share stripes are" {
  with_archive(() => {
    for drive in ["b", "c"] { wipe(drive) }
    expect run_command("rebuild spare b --into new").stdout
      == "lost: b/log: it needs c/stores, which is changed, gone or unreadable\n1 rebuilt, 1 lost\n"
    expect read_file_bytes("new/notes") == "cold".bytes
  })
}

test "a rebuild finds files that have moved or grown since the update" {
  with_archive(() => {
    before = listing("a")
    wipe("a")
    put("c/moved", noise(2, 5000))
    put("c/stores", noise(3, 100) + "one more line".bytes)
    on_disk(() => {
      io.remove("b/log")
      io.rename("b/notes", "b/renamed")
    })

    _ = ok("rebuild spare a --into new")
    expect listing("new") == before
  })
}

test "a log that grew and was renamed is found, even if its inode has changed" {
  with_archive(() => {
    put("b/log.1", noise(2, 5000) + "one more line".bytes)
    on_disk(() => io.remove("b/log"))
    lose_and_rebuild("a")
  })
}

test "what parity can't rebuild is taken from what's left of the drive" {
  with_archive(() => {
    before = listing("a")
    decay("a/manuals/pump", 0)
    on_disk(() => io.remove("b/notes"))

    _ = ok("rebuild spare a --into new")
    expect listing("new") == before
  })
}

test "a hard link or an owner that can't be restored is named, and set-ID is dropped" {
  with_archive(() => {
    on_disk(() => {
      file_details.chmod("c/stores", 0o4755)
      file_details.make_hard_link("c/stores", "c/twin")
      file_details.make_folder("new", 0o700)
      for path in ["c", "new"] { file_details.chown("./{path}", 1000, 1000) }
    })

    _ = ok("update spare")
    wipe("c")
    main_host().edit_disk(disk => {
      (disk.user, disk.group, disk.supports_links) = (1000, 1000, false)
    })

    expect run_command("rebuild spare c --into new") == CommandResult {
      exit_code: 1,
      stdout: """
        inexact: c/twin: couldn't restore its hard link
        inexact: c/twin: couldn't restore its owner, set-ID bits
        inexact: c/stores: couldn't restore its owner, set-ID bits
        2 rebuilt, 0 lost

        """,
    }

    expect read_file_bytes("new/twin") == noise(3, 100)
    on_disk(() => {
      expect file_details.metadata("new/stores", false)?.mode == 0o755
    })
  })
}

test "on a disk without links, a symbolic link is named as lost" {
  with_archive(() => {
    on_disk(() => file_details.make_symlink("stores", "c/link"))
    _ = ok("update spare")
    main_host().edit_disk(disk => { disk.supports_links = false })
    result = run_command("rebuild spare c --into new")

    expect result.exit_code == 1 and result.stdout.starts_with("lost: c/link: ")
    expect result.stdout.ends_with("\n1 rebuilt, 1 lost\n") and names_in("new") == ["stores"]
  })
}

test "a mode that the disk ignores is named, as on exFAT" {
  with_archive(() => {
    on_disk(() => file_details.chmod("c/stores", 0o600))
    _ = ok("update spare")
    main_host().edit_disk(disk => { disk.fixed_mode = 0o755 })

    expect run_command("rebuild spare c --into new") == CommandResult {
      exit_code: 1,
      stdout: "inexact: c/stores: couldn't restore its mode\n1 rebuilt, 0 lost\n",
    }
  })
}

test "after any history, each drive comes back as it was" (steps: List<Step>) {
  set_time_limit(120s)
  with_archive(() => {
    furnish()
    for step in steps { take_step(step) }
    for drive in TestDrive.all { take_step(:lose(drive)) }
    _ = ok("update spare")
    _ = ok("check spare")
  })
}

// The runtime would deny the steps' own writes in such a folder, so its mode isn't drawn.
test "a folder like /tmp comes back, with others' files and hard links in it" {
  with_station(() => {
    furnish()
    file = Spot { drive: :b, name: :one, folder: :one }
    take_step(:link(file, to: :two, folder: :one))
    take_step(:link(file, to: :three, folder: none))
    take_step(:set_owner(file, 2))
    on_disk(() => file_details.chmod("b/one", 0o1777))
    for drive in TestDrive.all { take_step(:lose(drive)) }
  })
}

test "a drive that fails some time after an update comes back, but for what's named" (
  earlier: List<Step>,
  since: List<Step>,
  lost: TestDrive,
) {
  set_time_limit(120s)
  with_archive(() => {
    furnish()
    for step in earlier { take_step(step) }
    expect_rebuild_after(since, lost)
  })
}

test "a drive comes back, but for what's named, after any two changes to one file on another" {
  set_time_limit(120s)
  with_station(() => {
    furnish()
    expect_rebuild_after(each_two_changes(), :a)
  })
}
