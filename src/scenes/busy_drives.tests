// Updates during which files are moved, made or removed.
import file_details
import io
import sim
import system { FileKind }
import tasks
import server/scenarios { CommandResult, power_loss, run_command, wait }
import ./helpers/commands { most_operations, ok, run_disturbed }
import ./helpers/disk { decay, move, noise, on_disk, put, put_dated, wipe }
import ./helpers/listings { listing }
import ./helpers/stations {
  copy_spare, february, january, january_decayed, lose_and_rebuild, spare_files, with_archive,
  with_station,
}

with scenarios

// A scan goes through these folders in order, so a move may take something behind it or ahead.
fn with_filing(scene: fn()) {
  with_station(["a", "b"], () => {
    for path in ["early/log", "early/log.1", "late/pump", "late/shelf/gen", "late/shelf/log"] {
      put("a/{path}", "what's in {path}")
    }

    // Those that get replaced have copies, so that no move takes a block off the drive.
    for path in ["early/old", "late/old", "middle/old"] {
      put_dated("a/{path}", "mar: diesel 70 drums\n")
    }

    put_dated("a/early/feb", february)
    on_disk(() => {
      file_details.make_folder("a/late/bare", 0o750)
      file_details.make_symlink("pump", "a/late/link")
      file_details.make_hard_link("a/early/log", "a/late/twin")
    })

    _ = ok("update spare")
    put_dated("a/late/jan", january)
    _ = ok("update spare")
    put_dated("a/late/jan", january_decayed)
    expect run_command("update spare").exit_code == 1

    // This joins the stripe of each sound file, so the next update has to read them all.
    put("b/stores", noise(1, 7 * 4096))
    wait(1m)
    scene()
  })
}

type Filing = move(Text, to: Text) | replace(Text, by: Text) | swap(Text, Text) | rotate(Text)

const filings: List<Filing> = [
  :move("late/pump", "early/pump"),
  :move("early/feb", "late/feb"),
  :move("late/shelf", "early/shelf"),
  :move("early", "late/shelf/early"),
  :move("late", "archive"),
  :move("late/jan", "early/jan"),
  :move("late/bare", "early/bare"),
  :move("late/link", "early/link"),
  :move("late/twin", "early/twin"),
  :replace("early/old", by: "late/pump"),
  :replace("early/old", by: "late/jan"),
  :replace("early/old", by: "late/link"),
  :replace("early/old", by: "late/twin"),
  :replace("late/old", by: "early/feb"),
  :swap("early/feb", "late/old"),
  :swap("early", "late"),
  :swap("early/feb", "late/shelf"),
  :swap("early/feb", "late/link"),
  :rotate("early/log"),
]

fn Filing.carry_out(self) {
  on_disk(() => {
    drive = io.Folder.open_to_edit("a")
    match self {
      :move(from, to) | :replace(to, from) => drive.rename(from, to)
      :swap(one, other) => expect drive.swap(one, other)
      :rotate(path) => {
        drive.rename("{path}.1", "{path}.2")
        drive.rename(path, "{path}.1")
        drive.save(path, "")
      }
    }
  })
}

// Counts the things in a folder by kind, mode and contents, wherever they are. It leaves out the
// log that a rotation starts, and counts the damaged file as its sound version if asked.
fn things_in(top: Str, mends: Bool = false) -> Map<(FileKind, Int, List<u8>), Int> {
  var things = Map<(FileKind, Int, List<u8>), Int>()
  for item in listing(top) {
    if item.kind is :file and item.contents.is_empty() { continue }
    is_mended = mends and item.contents == january_decayed.bytes
    contents = if is_mended { copy january.bytes } else { copy item.contents }
    things.increment((item.kind, item.mode, contents))
  }

  things
}

// The one file that's damaged is all that it names.
fn expect_no_other_problem(result: CommandResult) {
  named = result.stdout.lines()
    .filter(line => line.starts_with("damaged") or line.starts_with("unprotected"))
  expect result.exit_code == 1 and result.stderr == ""
  expect named.size > 0 and named.all(line => line.starts_with("damaged: a/"))
  expect named.all(line => line.ends_with("/jan") or line.ends_with("early/old"))
}

// Expects that an update during which things were moved has all of them, and that the next has no
// parity to write. Or else it stopped, and changed nothing.
fn expect_nothing_forgotten(result: CommandResult, spare_before: [List<u8>?]) {
  if result.exit_code == 2 {
    expect result.stderr.contains("drive a changed") and spare_files() == spare_before
    return
  }

  expect_no_other_problem(result)
  copy_spare(to: "later")
  later = run_command("update later")
  expect_no_other_problem(later)
  expect later.stdout.ends_with("\n0 blocks of parity written\n")

  things = things_in("a", mends: true)
  wipe("a")
  _ = ok("rebuild spare a --into new")
  rebuilt = things_in("new")
  expect things.filter((thing, count) => (rebuilt.get(thing) else 0) < count) == Map()
}

type Chore = make | append | remove | remove_folder | remove_link | save_again | file_to_folder

// Runs an update, and makes each move when it has done that many more file operations.
fn update_during(moves: [(Int, Filing)]) -> CommandResult {
  moved = tasks.Notify.new()
  tasks.all(
    () => for (operations, filing) in moves {
      _ = sim.pause_at_file_operation(
        operations,
        1m,
        () => moved.wait(10s),
        _ => {
          filing.carry_out()
          moved.wake_all()
        },
      )
    },
    () => run_command("update spare"),
  ).1
}

test "a folder that's moved while an update reads a large file isn't taken as removed" {
  with_station(["a"], () => {
    for number in 0..4 { put("a/archive/{number}", noise(number, 100)) }
    for number in 4..7 { put("a/work/pumps/{number}", noise(number, 100)) }
    wait(1m)
    _ = ok("update spare")
    pumps = listing("a/work/pumps")

    put("a/incoming/large", noise(7, 200 * 4096))
    place: Str = each("archive/pumps", "work/zone")
    expect run_disturbed("update spare", 150, () => move("a/work/pumps", "a/{place}"))
      == CommandResult {
        stdout: "a: 2 added, 0 changed, 4 moved, 0 removed\n200 blocks of parity written\n",
      }

    expect ok("update spare").ends_with("\n0 blocks of parity written\n")
    wipe("a")
    _ = ok("rebuild spare a --into new")
    expect listing("new/{place}") == pumps
  })
}

test "a folder that's moved after the scan keeps its parity, and isn't called damaged" {
  with_station(["a", "b"], () => {
    put("a/long", noise(1, 100 * 4096))
    put("a/work/pump", "pump manual")
    put("b/log", noise(2, 101 * 4096))
    wait(1m)
    _ = ok("update spare")

    // Every stripe has to be written again, and the manual's comes last.
    put("b/log", noise(3, 101 * 4096))
    expect run_disturbed("update spare", 300, () => move("a/work", "a/done")) == CommandResult {
      stdout: """
        a: 0 added, 0 changed, 0 moved, 0 removed
        b: 0 added, 1 changed, 0 moved, 0 removed
        101 blocks of parity written

        """,
    }

    wipe("a")
    expect ok("rebuild spare a --into new") == "3 rebuilt, 0 lost\n"
  })
}

test "whatever is moved, at whatever moment of an update, keeps its parity" {
  set_time_limit(120s)
  with_filing(() => {
    filing = filings[each(0..filings.size)]
    operation = each(1..=most_operations)
    before = spare_files()
    result = run_disturbed("update spare", operation, () => filing.carry_out()) else return
    expect operation < most_operations

    // It only has cause to stop if something has taken another's place.
    if filing is :move(_, _) { expect result.exit_code < 2 }
    expect_nothing_forgotten(result, before)
  })
}

test "a file isn't missed if it's moved into a folder that's then moved too" {
  set_time_limit(120s)
  with_filing(() => {
    before = spare_files()
    result = update_during([
      (5 * each(1..20), :move("late/shelf/gen", "late/bare/gen")),
      (5 * each(1..20), :move("late/bare", "early/bare")),
    ])

    expect result.exit_code < 2
    expect_nothing_forgotten(result, before)
  })
}

test "a new file that's moved during an update is on its drive for good" {
  set_time_limit(120s)
  with_archive(() => {
    on_disk(() => io.save("c/new", noise(4, 9000), durable: false))
    operation = each(1..=most_operations)
    result = run_disturbed("update spare", operation, () => {
      on_disk(() => io.rename("c/new", "c/filed", durable: false))
    }) else return

    expect operation < most_operations and result.exit_code == 0
    power_loss()
    lose_and_rebuild("a")
  })
}

test "update --repair keeps parity that a damaged file needs, whenever another file is moved" {
  set_time_limit(120s)
  with_archive(() => {
    decay("b/notes", 0)
    decay("spare/parity", 2 * 4096 + 4)
    operation = each(1..=most_operations)
    result = run_disturbed("update spare --repair", operation, () => move("a/manuals", "a/books"))
      else return

    expect operation < most_operations and not result.stdout.contains("damaged: a/")
    expect ok("rebuild spare b --into new --only notes") == "1 rebuilt, 0 lost\n"
  })
}

test "making, appending to or removing files doesn't stop an update" {
  set_time_limit(120s)
  with_filing(() => {
    chore = each(Chore.all)
    operation = each(1..=most_operations)
    result = run_disturbed("update spare", operation, () => on_disk(() => match chore {
      :make => io.save("a/early/new", "new")
      :append => io.open_to_write("a/early/log").add("one more line")
      :remove => io.remove("a/late/pump")
      :remove_folder => io.remove_tree("a/late/shelf")
      :remove_link => io.remove("a/late/link")
      :save_again => io.save("a/late/jan", "jan: counted again")
      :file_to_folder => {
        io.remove("a/early/feb")
        io.make_folders("a/early/feb")
        io.save("a/early/feb/diesel", "90 drums")
      }
    })) else return

    expect operation < most_operations
    expect result.exit_code < 2 and result.stderr == ""
  })
}
