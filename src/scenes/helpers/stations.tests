// The drives that scenes start from, and the spare that protects them.
import io
import server/scenarios { main_host, read_file_bytes, run_command, wait, write_file }
import /src/catalog { Catalog }
import /src/main { with_machine }
import /src/target
import ./commands { ok }
import ./disk { as_root, noise, on_disk, put, wipe }
import ./listings { Item, listing, names_in }

// Runs a scene with empty drives and a spare, each on a file system of its own.
pub fn with_station(drive_names: [Text] = ["a", "b", "c"], scene: fn()) {
  with_machine(() => {
    main_host().edit_disk(
      disk => for name in drive_names + ["spare"] {
        disk.folders[name] = true
        disk.mount(name)
      }
    )

    _ = ok("init spare --block-kib 4")
    for name in drive_names { _ = ok("add spare {name} {name}") }
    scene()
  })
}

// Runs a scene in which these files have been protected, in three stripes.
pub fn with_archive(scene: fn()) {
  with_station(() => {
    put("a/manuals/pump", noise(1, 9000))
    put("b/log", noise(2, 5000))
    put("b/notes", "cold")
    put("c/stores", noise(3, 100))
    wait(1m)
    expect ok("update spare").ends_with("3 blocks of parity written\n")
    scene()
  })
}

pub const january = "jan: diesel 86 drums\n"
pub const january_decayed = "jan: diesel 8X drums\n"
pub const february = "feb: diesel 90 drums\n"

// Runs a scene in which drive a had a log and three manuals, and now has just a new log.
pub fn with_stray_log(scene: fn()) {
  with_station(["a"], () => {
    put("a/log", "mon\n")
    for name in ["pump", "gen", "radio"] { put("a/{name}", "{name} manual\n") }
    expect ok("update spare")
      == "a: 4 added, 0 changed, 0 moved, 0 removed\n4 blocks of parity written\n"

    put("bare/log", "tuesday\n")
    _ = ok("relocate spare a bare")
    scene()
  })
}

// Runs a scene in which drive a has two folders and a file, and drive b has one file.
pub fn with_manuals(scene: fn()) {
  with_station(["a", "b"], () => {
    for name in ["pump", "gen", "radio"] { put("a/manuals/{name}", "{name} manual\n") }
    for name in ["fuel", "food"] { put("a/records/{name}", "{name} record\n") }
    put("a/index", "index\n")
    put("b/maps", "maps\n")
    expect ok("update spare") == """
      a: 8 added, 0 changed, 0 moved, 0 removed
      b: 1 added, 0 changed, 0 moved, 0 removed
      6 blocks of parity written

      """
    scene()
  })
}

pub const three_ways =
  "spread spare a --into b/one --room 8K --into b/two --room 8K --into b/three --room 10K"

pub const across_two = "spread spare a --into b/from-a --room 8K --into c/from-a --room 12K"

// Runs a scene in which drive a is lost. Spread across two, its manuals go to c and the rest to b.
pub fn with_lost_drive(scene: fn(List<Item>)) {
  with_archive(() => {
    put("a/index", noise(4, 5000))
    _ = ok("update spare")
    recorded = listing("a")
    wipe("a")
    scene(recorded)
  })
}

// Runs a scene in which drive a has an index and two manuals, and passes it that drive's listing.
pub fn with_two_manuals(scene: fn(List<Item>)) {
  with_station(["b"], () => {
    put("a/index", "index\n")
    for name in ["gen", "pump"] { put("a/manuals/{name}", "{name} manual\n") }
    put("b/maps", "maps\n")
    _ = ok("add spare a a")
    expect ok("update spare").ends_with("\n3 blocks of parity written\n")
    scene(listing("a"))
  })
}

// Leaves what a rebuild of that drive would, if it were killed in its last file.
pub fn leave_unfinished(folder: Str) {
  put("{folder}/{target.unfinished}/draft", "pump m")
  put("{folder}/index", "index\n")
  put("{folder}/manuals/gen", "gen manual\n")
}

pub fn lose_folder_of_a() { as_root(() => on_disk(() => io.remove_tree("a"))) }

// Reading the film takes an update more file operations than this.
pub const film_blocks = 100

// Runs a scene in which drive a has six files in archive and four in records. The next update has
// to read a film on this drive.
pub fn with_touched_film(drive: Str, scene: fn()) {
  with_station([], () => {
    for number in 0..6 { put("a/archive/{number}", "old {number}") }
    for number in 0..4 { put("a/records/{number}", "new {number}") }
    put("b/maps", "maps")
    film = List.filled(film_blocks * 4096, u8(7))
    put("{drive}/film", film)
    for name in ["a", "b"] { expect run_command("add spare {name} {name}").exit_code == 0 }
    wait(1m)
    _ = ok("update spare")
    put("{drive}/film", film)
    wait(1m)
    scene()
  })
}

pub fn spare_files() -> List<List<u8>?> {
  ["catalog", "catalog.copy", "parity"].map(name => read_file_bytes("spare/{name}"))
}

pub fn saved_catalog() -> Catalog {
  Catalog.decode(read_file_bytes("spare/catalog") else []) else panic("no catalog")
}

pub fn copy_spare(to: Str) {
  for name in names_in("spare") {
    write_file("{to}/{name}", read_file_bytes("spare/{name}") else panic("it was just listed"))
  }
}

// Wipes a drive, rebuilds it in the same place, and expects it to be just as it was.
pub fn lose_and_rebuild(drive: Str) {
  before = listing(drive)
  wipe(drive)
  _ = ok("rebuild spare {drive} --into {drive}")
  expect listing(drive) == before
}
