// What a resume does with things in its folder that aren't as recorded, or aren't only its own.
import file_details
import io
import system { FileTime }
import server/scenarios { CommandResult, read_file_bytes, run_command, wait }
import /src/target
import ./helpers/commands { ok, stays_unfinished }
import ./helpers/disk { as_root, decay_silently, move, noise, on_disk, put, wipe }
import ./helpers/listings { details_of, listing, only }
import ./helpers/stations { leave_unfinished, lose_folder_of_a, with_archive, with_two_manuals }

with scenarios

// Leaves drive a's manual as a killed rebuild would, but with these contents, written so much
// later.
fn leave_pump_as(folder: Str, contents: [u8], after: Duration = 0s) {
  wipe("a")
  on_disk(() => io.make_folders("./{folder}/{target.unfinished}"))
  wait(after)
  put("{folder}/manuals/pump", contents)
  on_disk(() => file_details.chmod("./{folder}/manuals/pump", 0o600))
}

fn pump_with_zeros(from: Size, to: Size) -> List<u8> {
  whole = noise(1, 9000)
  whole[..from] + List.filled(to - from, u8(0)) + whole[to..]
}

type Intruder = wrong_contents | cut_off | link | pipe | empty_folder | link_for_folder

// Puts something else in the place of one of the manuals, or of their folder, and returns its path.
fn Intruder.plant_in(self, folder: Str) -> Text {
  path = if self is :link_for_folder { "{folder}/manuals" } else { "{folder}/manuals/gen" }
  here: Path = "."
  place = here.inside(path) else panic("it's a plain path")
  on_disk(() => {
    io.remove_tree(place)
    match self {
      :wrong_contents => io.save(place, "GEN manual\n")
      :cut_off => io.save(place, "gen m")
      :link => file_details.make_symlink("../index", place)
      :pipe => file_details.make_pipe(place, 0o600)
      :empty_folder => io.make_folders(place)
      :link_for_folder => file_details.make_symlink("../b", place)
    }
  })

  path
}

const left_as_it_is = "what has its name isn't as recorded, and is left as it is"

// None of these leaves what a power cut could have.
type Work = append | overwrite | cut | move_in_revision

type Detail = mode | owner | time

test "what's been edited or added in the lost drive's place is left as it is" {
  with_two_manuals(_ => {
    lose_folder_of_a()
    expect run_command("rebuild spare a --into a --only manuals").exit_code == 0
    put("a/manuals/pump", each("pump manual\nand a note\n", "PUMP manual\n", "pump", ""))
    put("a/manuals/new", "a new manual")
    before = only(listing("a"), ["manuals/pump", "manuals/new"])

    result = run_command("rebuild spare a --into a --resume")
    expect result.exit_code == 1 and result.stdout == """
      lost: a/manuals/pump: what has its name isn't as recorded, and is left as it is
      1 already there
      3 rebuilt, 1 lost

      """
    expect only(listing("a"), ["manuals/pump", "manuals/new"]) == before
    expect run_command("update spare").exit_code == 2

    move("a/manuals/pump", "a/manuals/pump.edited")
    expect ok("rebuild spare a --into a --resume") == "2 already there\n4 rebuilt, 0 lost\n"
  })
}

test "in any folder, what isn't as recorded is left and named" {
  with_two_manuals(_ => {
    lose_folder_of_a()
    into: Str = each("a", "b/from-a", "out")
    leave_unfinished(into)
    path = each(Intruder.all).plant_in(into)[into.size + 1..]
    before = only(listing(into), [path])

    result = run_command("rebuild spare a --into {into} --resume")
    expect result.exit_code == 1 and result.stdout.starts_with("lost: a/{path}: ")
    expect only(listing(into), [path]) == before and read_file_bytes("b/pump") is none
  })
}

test "a later edit or a folder of other files is left and named, and the rest is rebuilt" {
  with_two_manuals(recorded => {
    leave_unfinished("out")
    wait(1h)
    put("out/index", "index, with a note\n")
    for (option, exit_code) in [("", 1), (" --only index", 1), (" --only manuals", 0)] {
      expect run_command("rebuild spare a --into out --resume{option}").exit_code == exit_code
      expect read_file_bytes("out/index") == "index, with a note\n".bytes
    }

    move("out/index", "notes")
    put("out/index/notes", "mine")
    expect run_command("rebuild spare a --into out --resume").stdout.starts_with("lost: a/index: ")
    expect read_file_bytes("out/index/notes") == "mine".bytes
    expect listing("out").has(recorded[3])
  })
}

test "my own version of a file is left in a folder off the drives, until I rename it" {
  with_two_manuals(recorded => {
    leave_unfinished("out")
    put("out/index", "my index\n")
    expect run_command("rebuild spare a --into out --resume") == CommandResult {
      exit_code: 1,
      stdout: "lost: a/index: {left_as_it_is}\n1 already there\n3 rebuilt, 1 lost\n",
      stderr: stays_unfinished("out"),
    }

    expect read_file_bytes("out/index") == "my index\n".bytes
    expect read_file_bytes("out/manuals/pump") == "pump manual\n".bytes

    move("out/index", "out/mine")
    expect ok("rebuild spare a --into out --resume") == "2 already there\n4 rebuilt, 0 lost\n"
    expect listing("out").filter(item => item.path != "mine") == recorded
    expect read_file_bytes("out/mine") == "my index\n".bytes
  })
}

test "no resume undoes my work, wherever and whenever it was done" {
  set_time_limit(120s)
  with_two_manuals(recorded => {
    lose_folder_of_a()
    into: Str = each("a", "b/from-a", "out")
    put("{into}/revision", "gen manual, revised yesterday\n")
    wait(24h)
    leave_unfinished(into)
    wait(each(0s, 65s))
    (work, clears_draft) = (each(Work.all), each(false, true))
    on_disk(() => {
      here = io.Folder.open_to_edit(".")
      path = "{into}/manuals/gen"
      file_details.set_metadata(here, path, mode: 0o600)
      match work {
        :append => here.open_to_write(path).add("my notes\n")
        :overwrite => here.open_to_write(path).write_at(0, "GEN")
        :cut => here.open_to_write(path).resize(3)
        :move_in_revision => here.rename("{into}/revision", path)
      }

      if clears_draft { here.remove("{into}/{target.unfinished}/draft") }
    })

    mine = only(listing(into), ["manuals/gen"])
    command = "rebuild spare a --into {into} --resume"
    if each(false, true) { expect run_command("{command} --only index").exit_code == 0 }
    for kept in [1, 2] {
      expect run_command(command) == CommandResult {
        exit_code: 1,
        stdout: "lost: a/manuals/gen: {left_as_it_is}\n{kept} already there\n3 rebuilt, 1 lost\n",
        stderr: stays_unfinished(into),
      }

      expect only(listing(into), ["manuals/gen"]) == mine
    }

    others: List<Text> = ["index", "manuals/pump"]
    expect only(listing(into), others) == only(recorded, others)
  })
}

test "what a power cut left of a file is rebuilt, in any folder" {
  with_archive(() => {
    recorded = listing("a")
    torn: List<List<u8>> = [
      [],
      noise(1, 4608),
      pump_with_zeros(0, 9000),
      pump_with_zeros(512, 1024),
      pump_with_zeros(8704, 9000),
    ]

    contents = torn[each(0..torn.size)]
    into: Str = each("a", "out")
    if each(true, false) {
      leave_pump_as(into, contents)
    } else {
      // The power failed after it had got its mode and time.
      if into == "out" { _ = ok("rebuild spare a --into out") }
      on_disk(() => io.make_folders("./{into}/{target.unfinished}"))
      decay_silently("{into}/manuals/pump", contents)
    }

    expect ok("rebuild spare a --into {into} --resume") == "0 already there\n2 rebuilt, 0 lost\n"
    expect listing(into) == recorded
  })
}

test "a file that was edited after a kill, however slightly, isn't taken as torn" {
  with_archive(() => {
    edited: List<List<u8>> = [
      noise(1, 8999),
      noise(1, 9000) + [0],
      pump_with_zeros(512, 1023),
      pump_with_zeros(0, 8192)[..8999] + "!".bytes,
    ]

    contents = edited[each(0..edited.size)]
    into: Str = each("a", "out")
    leave_pump_as(into, contents)
    result = run_command("rebuild spare a --into {into} --resume")
    expect result.exit_code == 1 and result.stdout.starts_with("lost: a/manuals/pump: ")
    expect read_file_bytes("{into}/manuals/pump") == contents
  })
}

test "a file that was emptied over a minute after a kill isn't taken as torn" {
  with_archive(() => {
    into: Str = each("a", "out")
    leave_pump_as(into, [], after: 65s)
    result = run_command("rebuild spare a --into {into} --resume")
    expect result.exit_code == 1 and result.stdout.starts_with("lost: a/manuals/pump: ")
    expect read_file_bytes("{into}/manuals/pump") == []
  })
}

test "a resume doesn't change a drive's file through a hard link in its folder" {
  with_two_manuals(_ => {
    on_disk(() => {
      io.make_folders("out/{target.unfinished}")
      file_details.make_hard_link("a/index", "out/index")
      file_details.chmod("a/index", 0o600)
    })

    expect run_command("rebuild spare a --into out --resume") == CommandResult {
      exit_code: 1,
      stdout: "inexact: a/index: couldn't restore its mode\n1 already there\n4 rebuilt, 0 lost\n",
    }

    expect details_of("a/index").0 == 0o600
  })
}

test "a resume changes nothing outside its folder, and names what that leaves inexact" {
  set_time_limit(120s)
  with_two_manuals(_ => {
    on_disk(() => {
      file_details.make_hard_link("a/index", "a/twin")
      file_details.make_symlink("index", "a/link")
      file_details.make_pipe("a/pipe", 0o640)
      file_details.chmod("a/manuals/gen", 0o044)
    })

    as_root(() => { _ = ok("update spare") })
    (path, names): (Str, List<Text>) = each(
      ("index", ["twin", "index"]),
      ("twin", ["twin", "index"]),
      ("manuals/gen", ["manuals/gen"]),
      ("link", ["link"]),
      ("pipe", ["pipe"]),
    )

    changed: Detail? = each(none, :mode, :owner, :time)
    if path == "link" and changed == :mode { return }
    has_two_names_inside = each(false, true)
    on_disk(() => {
      here = io.Folder.open_to_edit(".")
      for folder in [target.unfinished, "manuals"] { here.make_folders("out/{folder}") }
      file_details.make_hard_link_in(here, "a/{path}", "out/{path}")
      if has_two_names_inside { file_details.make_hard_link_in(here, "a/{path}", "out/mine") }
      match changed {
        some(:mode) => file_details.set_metadata(here, "a/{path}", mode: 0o400)
        some(:owner) => file_details.set_metadata(here, "a/{path}", group: 7)
        some(:time) =>
          file_details.set_metadata(here, "a/{path}", modified: FileTime.from_seconds(9))
        none => {}
      }
    })

    as_root(() => {
      before = listing("a")
      result = run_command("rebuild spare a --into out --resume")
      expect listing("a") == before

      inexact = match changed {
        some(detail) => names.map(name => "inexact: a/{name}: couldn't restore its {detail.name}\n")
        none => []
      }

      kept = if path == "link" or path == "pipe" { 0 } else { 1 }
      expect result == CommandResult {
        exit_code: if changed is none { 0 } else { 1 },
        stdout: inexact.join("") + "{kept} already there\n7 rebuilt, 0 lost\n",
      }
    })
  })
}
