// These tests run the real main on a simulated machine.
import server/scenarios { CommandResult, main_host, read_file_bytes, run_command, write_file }

// Runs a command that has to succeed, and returns what it prints.
fn ok(arguments: Str) -> Text {
  result = run_command(arguments)
  expect result == CommandResult { stdout: result.stdout }
  result.stdout
}

fn refusal(message: Str) -> CommandResult {
  CommandResult { exit_code: 2, stderr: "spare-drive: {message}\n" }
}

// Runs a scene with the empty drives a, b and c, and a spare, each on a file system of its own.
fn with_station(scene: fn()) {
  scenarios.run(main, autostart: false, () => {
    main_host().edit_disk(
      disk => for name in ["a", "b", "c", "spare"] {
        disk.folders[name] = true
        disk.mount(name)
      }
    )

    _ = ok("init spare --block-kib 4")
    for name in ["a", "b", "c"] { _ = ok("add spare {name} {name}") }
    scene()
  })
}

test "a spare isn't set up twice, or with an odd block size" with scenarios {
  with_station(() => {
    expect run_command("init spare") == refusal("spare/catalog already exists")
    expect run_command("init other --block-kib 5").exit_code == 2
  })
}

test "a drive needs a name and a folder of its own" with scenarios {
  with_station(() => {
    for folder in ["a/inner", "spare/inner", "d"] { write_file("{folder}/file", "") }
    expect run_command("add spare a d") == refusal("there's already a drive named a")
    expect run_command("add spare d a/inner") == refusal("/here/a/inner overlaps drive a")
    expect run_command("add spare d spare/inner") == refusal("/here/spare/inner overlaps the spare")
    expect run_command("add spare d .") == refusal("/here overlaps the spare")
    expect run_command("add spare d nowhere") == refusal("nowhere: no such file or folder")
    expect run_command("add spare d d/file").exit_code == 2
  })
}

test "drives that share a file system get a warning" with scenarios {
  with_station(() => {
    for folder in ["d", "e"] { write_file("{folder}/file", "") }
    _ = ok("add spare d d")
    expect run_command("add spare e e") == CommandResult {
      stderr: "spare-drive: /here/e is on the same file system as drive d, so both may fail at once\n",
    }
  })
}

test "a damaged catalog is replaced from its copy" with scenarios {
  with_station(() => {
    write_file("d/file", "")
    write_file("spare/catalog", "noise")
    expect run_command("add spare d d")
      == CommandResult { stderr: "spare-drive: spare/catalog is damaged, so its copy is used\n" }
    expect read_file_bytes("spare/catalog") == read_file_bytes("spare/catalog.copy")

    for name in ["catalog", "catalog.copy"] { write_file("spare/{name}", "noise") }
    expect run_command("add spare e d").stderr.contains("no catalog that can be read")
  })
}
