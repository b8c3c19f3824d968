// Damage to the spare's own catalog and parity, and how it's mended.
import file_details
import io
import server/scenarios { CommandResult, read_file_bytes, run_command, write_file }
import ./helpers/commands { ok }
import ./helpers/disk { decay, decay_silently, noise, on_disk, put, put_dated }
import ./helpers/listings { names_in }
import ./helpers/stations { january, january_decayed, lose_and_rebuild, with_archive, with_station }

with scenarios

type Repair =
  | spoil_file
  | restore_file
  | spoil_parity
  | cut_parity
  | grow_other_drive
  | update
  | repair

// Only decay that no update has looked for may outlast one that exits with 0.
fn expect_known_damage_to_be_mended(steps: [Repair]) {
  with_station(() => {
    put("a/long", noise(1, 100))
    put_dated("b/short", january)
    _ = ok("update spare")

    var is_decay_unseen = false
    for number, step in steps {
      match step {
        :spoil_file => put_dated("b/short", january_decayed)
        :restore_file => put_dated("b/short", january)
        :grow_other_drive => put("c/{number}", noise(10 + number, 9000))
        :cut_parity => on_disk(() => io.open_to_write("spare/parity").resize(50))
        :spoil_parity => {
          on_disk(() => io.open_to_write("spare/parity").write_at(50, "spoiled"))
          is_decay_unseen = true
        }
        :update | :repair => {
          result =
            run_command(if step is :repair { "update spare --repair" } else { "update spare" })
          if step is :repair { is_decay_unseen = false }
          if result.exit_code == 0 and not is_decay_unseen { _ = ok("check spare") }
        }
      }
    }
  })
}

type Harm = decayed | cut_short | removed

test "a damaged catalog is replaced from its copy" {
  with_station(() => {
    write_file("d/file", "")
    write_file("spare/catalog", "noise")
    expect run_command("add spare d d")
      == CommandResult { stderr: "spare-drive: spare/catalog is damaged, so its copy is used\n" }
    expect read_file_bytes("spare/catalog") == read_file_bytes("spare/catalog.copy")

    for name in ["catalog", "catalog.copy"] { write_file("spare/{name}", "noise") }
    expect run_command("add spare e d").stderr.contains("no catalog that can be read")
  })
}

test "check names a damaged copy of the catalog" {
  with_archive(() => {
    decay("spare/catalog.copy", 30)
    expect run_command("check spare") == CommandResult {
      exit_code: 1,
      stdout: "spare/catalog.copy is damaged, which update mends\n",
    }
  })
}

test "check finds damaged parity, and update --repair mends it" {
  with_archive(() => {
    decay("spare/parity", 4100)
    expect run_command("check spare") == CommandResult {
      exit_code: 1,
      stdout: "1 block of parity damaged, which update --repair mends\n",
    }

    expect ok("update spare --repair").ends_with("1 block of parity written\n")
    _ = ok("check spare")
  })
}

test "any update rewrites parity that's missing or cut off" {
  with_archive(() => {
    is_missing = each(true, false)
    on_disk(() => if is_missing {
      io.remove("spare/parity")
    } else {
      io.open_to_write("spare/parity").resize(5000)
    })

    expect run_command("status spare").exit_code == 1
    _ = ok("update spare")
    _ = ok("check spare")
  })
}

test "check notices any harm to any file on the spare, and update --repair mends it" {
  with_archive(() => {
    names = names_in("spare")
    path: Path = "spare/{names[each(0..names.size)]}"
    match each(Harm.all) {
      :decayed => decay(path, 30)
      :cut_short => on_disk(() => io.open_to_write(path).resize(30))
      :removed => on_disk(() => io.remove(path))
    }

    expect run_command("check spare").exit_code == 1
    expect run_command("update spare --repair").exit_code == 0
    _ = ok("check spare")
  })
}

test "update --repair keeps damaged parity that can still give back a damaged file" {
  with_archive(() => {
    if each(true, false) { decay("b/notes", 0) } else { decay_silently("b/notes", "c0ld") }
    decay("spare/parity", 2 * 4096 + 4)
    result = run_command("update spare --repair")
    expect result.exit_code == 1
      and result.stdout.ends_with(
        "damaged: b/notes\n1 block of damaged parity kept, until those files are rebuilt\n"
          + "0 blocks of parity written\n"
      )

    _ = ok("rebuild spare b --into new --only notes")
    expect read_file_bytes("new/notes") == "cold".bytes
    on_disk(() => file_details.copy_with_times("new/notes", "b/notes"))
    expect ok("update spare --repair").ends_with("1 block of parity written\n")
    _ = ok("check spare")
  })
}

test "update --repair doesn't keep damaged parity that's of no use to the damaged file" {
  with_archive(() => {
    decay("b/notes", 0)
    decay("spare/parity", 2 * 4096 + 3)
    expect run_command("update spare --repair").stdout
      .ends_with("damaged: b/notes\nunprotected: b/notes\n1 block of parity written\n")
    lose_and_rebuild("a")
  })
}

test "update --repair keeps parity that a damaged file needs, though another file moved or grew" {
  with_archive(() => {
    decay("b/notes", 0)
    decay("spare/parity", 2 * 4096 + 4)
    if each(true, false) {
      put("a/manuals/pump", noise(1, 9000) + "one more page".bytes)
    } else {
      on_disk(() => file_details.move("a/manuals/pump", "c/pump"))
    }

    expect run_command("update spare --repair --allow-empty a").exit_code == 1
    expect ok("rebuild spare b --into new --only notes") == "1 rebuilt, 0 lost\n"
  })
}

test "damaged parity that was kept is mended by the update after its file is back" {
  with_archive(() => {
    decay("b/notes", 0)
    decay("spare/parity", 2 * 4096 + 4)
    expect run_command("update spare --repair").stdout.contains("1 block of damaged parity kept")

    _ = ok("rebuild spare b --into new --only notes")
    on_disk(() => file_details.copy_with_times("new/notes", "b/notes"))
    _ = ok("update spare")
    lose_and_rebuild("a")
  })
}

test "no update exits with 0 while parity has damage that one has met" (steps: List<Repair>) {
  set_time_limit(120s)
  expect_known_damage_to_be_mended(steps + [:restore_file, :update])
}

test "whatever follows the keeping of damaged parity, no update exits with 0 until it's mended" {
  harm: Repair = each(:spoil_parity, :cut_parity)
  expect_known_damage_to_be_mended([
    :spoil_file,
    harm,
    :repair,
    each(Repair.all),
    :update,
    :restore_file,
    :update,
  ])
}

test "after edits on two drives and harm to the spare, each command says what's wrong" {
  with_station(["a", "b"], () => {
    put("a/index", "index\n")
    put("a/manuals/gen", "gen manual\n")
    put("a/manuals/pump", "pump manual\n".repeat(400))
    put("b/maps", "maps\n")
    expect ok("update spare --batch 1") == """
      a: 4 added, 0 changed, 0 moved, 0 removed
      b: 1 added, 0 changed, 0 moved, 0 removed
      4 blocks of parity written

      """
    expect ok("spread spare a --into x --room 12K --into y --room 1M --plan") == "a -> y (16 KiB)\n"

    put("a/index", "new index\n")
    put("b/maps", "new maps\n")
    expect run_command("rebuild spare a --into y") == CommandResult {
      exit_code: 1,
      stdout: """
        lost: a/index: it needs b/maps, which is changed, gone or unreadable
        3 rebuilt, 1 lost

        """,
    }

    for name in ["catalog.copy", "parity"] { write_file("spare/{name}", "noise") }
    expect run_command("check spare") == CommandResult {
      exit_code: 1,
      stdout: """
        changed: a/index
        changed: b/maps
        spare/catalog.copy is damaged, which update mends
        4 blocks of parity damaged, which update --repair mends
        1 block of parity out of date

        """,
    }

    expect ok("update spare --repair") == """
      a: 0 added, 1 changed, 0 moved, 0 removed
      b: 0 added, 1 changed, 0 moved, 0 removed
      4 blocks of parity written

      """
  })
}
