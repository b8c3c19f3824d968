// Updates during which a file with several names changes, or its inode passes to a new one.
import file_details
import io
import system { FileKind, FileTime }
import server/scenarios { read_file_bytes, run_command }
import ./helpers/commands { most_operations, ok, run_disturbed }
import ./helpers/disk { on_disk, put, wipe }
import ./helpers/listings { inode_of, listing, only }
import ./helpers/stations { film_blocks, with_station, with_touched_film }

with scenarios

type Thing = file | symlink | pipe

// Makes it on drive a with two names, and dates it so many seconds after a fixed time.
fn Thing.make(self, contents: Str, path: Str, twin: Str, later: Int = 0) {
  drive = io.Folder.open_to_edit("a")
  place = system.any_path("a/{path}")
  match self {
    :file => io.open_to_write(place).add(contents)
    :symlink => file_details.make_symlink(system.any_path(contents), place)
    :pipe => file_details.make_pipe(place, 0o640)
  }

  file_details.set_metadata(drive, path, modified: FileTime.from_seconds(1_775_044_800 + later))
  file_details.make_hard_link_in(drive, path, twin)
}

// Gives each name with its kind and contents.
fn holdings(top: Str) -> List<(Text, FileKind, List<u8>)> {
  listing(top).map(item => (copy item.path, item.kind, copy item.contents))
}

// Runs a scene in which drive a has this thing, with a name in each of two folders.
fn with_linked(thing: Thing, scene: fn()) {
  with_station(["a"], () => {
    for name in ["early/log", "late/log", "middle"] { put("a/{name}", name) }
    on_disk(() => thing.make("old", "early/old", "late/old"))
    _ = ok("update spare")
    scene()
  })
}

test "a new file with two names isn't taken for a removed one that had its inode" {
  with_touched_film("a", () => {
    on_disk(() => file_details.make_hard_link("a/archive/0", "a/archive/twin"))
    inode = inode_of("a/archive/0")
    result = run_disturbed("update spare", film_blocks, () => on_disk(() => {
      for name in ["0", "twin"] { io.remove("a/archive/{name}") }
      io.open_to_write("a/records/fuel").add("Diesel: 40 drums")
      file_details.make_hard_link("a/records/fuel", "a/records/fuel2")
    }))

    expect result?.exit_code == 0 and inode_of("a/records/fuel") == inode
    wipe("a")
    _ = ok("rebuild spare a --into new --only records")
    expect read_file_bytes("new/records/fuel") == "Diesel: 40 drums".bytes
    expect inode_of("new/records/fuel") == inode_of("new/records/fuel2")
  })
}

test "whenever an inode passes to a new file, each name only comes back with what it has held" {
  set_time_limit(120s)
  with_linked(each(Thing.all), () => {
    (thing, first_name): (Thing, Str) =
      (each(Thing.all), each("early/old", "early/new", "late/new"))
    before = holdings("a")
    operation = each(1..=most_operations / 2)
    result = run_disturbed("update spare", operation, () => on_disk(() => {
      for folder in ["early", "late"] { io.remove("a/{folder}/old") }

      // With the size and time that are recorded for its path, it would be a damaged file.
      thing.make(
        "new",
        first_name,
        "late/twin",
        later: if first_name == "early/old" { 1 } else { 0 },
      )
    })) else return

    expect operation < most_operations / 2 and result.exit_code < 2
    held = before + holdings("a")
    wipe("a")
    expect run_command("rebuild spare a --into new").exit_code < 2
    expect holdings("new").filter(holding => not held.has(holding)) == []
  })
}

test "names of one file stay linked, whenever it gets another name or owner" {
  set_time_limit(120s)
  with_linked(each(Thing.all), () => {
    (gets_name, operation) = (each(true, false), each(1..=most_operations / 2))
    result = run_disturbed("update spare", operation, () => on_disk(() => if gets_name {
      file_details.make_hard_link("a/early/old", "a/late/twin")
    } else {
      file_details.set_metadata(io.Folder.open_to_edit("a"), "early/old", group: 7)
    })) else return

    expect result.exit_code == 0
    wipe("a")
    _ = ok("rebuild spare a --into new")
    names = only(listing("new"), ["early/old", "late/old", "late/twin"])
    expect names.size >= 2 and names.all(item => item.first_name == "early/old")
  })
}
