// Setting up a spare, keeping its drives apart, and the command line.
import file_details
import io
import server/scenarios {
  CommandResult, check_concurrent, read_file_bytes, run_command, write_file,
}
import ./helpers/commands { ok, refusal }
import ./helpers/disk { noise, on_disk, put }
import ./helpers/listings { inode_of }
import ./helpers/stations { spare_files, three_ways, with_archive, with_manuals, with_station }

with scenarios

table Concurrent | arguments: Str {
  update         | "update spare"
  add            | "add spare d d"
  check          | "check spare"
}

test "a spare isn't set up twice, or with an odd block size" {
  with_station(() => {
    expect run_command("init spare") == refusal("spare/catalog already exists")
    expect run_command("init other --block-kib 5").exit_code == 2
  })
}

test "a drive needs a name and a folder of its own" {
  with_station(() => {
    for folder in ["a/inner", "spare/inner", "d"] { write_file("{folder}/file", "") }
    expect run_command("add spare a d") == refusal("there's already a drive named a")
    expect run_command("add spare d a/inner") == refusal("/here/a/inner overlaps drive a")
    expect run_command("add spare d spare/inner") == refusal("/here/spare/inner overlaps the spare")
    expect run_command("add spare d .") == refusal("/here overlaps the spare")
    expect run_command("add spare d nowhere") == refusal("nowhere: no such file or folder")
    expect run_command("add spare d d/file").exit_code == 2
  })
}

test "drives that share a file system get a warning" {
  with_station(() => {
    for folder in ["d", "e"] { write_file("{folder}/file", "") }
    _ = ok("add spare d d")
    expect run_command("add spare e e") == CommandResult {
      stderr: "spare-drive: /here/e is on the same file system as drive d, so both may fail at once\n",
    }
  })
}

test "a spare that has ended up inside a drive stops the update" {
  with_archive(() => {
    write_file("b/spare/catalog", read_file_bytes("spare/catalog") else panic("no catalog"))
    expect run_command("update b/spare") == refusal("the spare is inside drive b")
  })
}

test "a drive that's been rebuilt on another, and linked to, stops the update" {
  with_archive(() => {
    put("d/file", "soon lost")
    _ = ok("add spare d d")
    _ = ok("update spare")
    on_disk(() => io.remove_tree("d"))
    _ = ok("rebuild spare d --into b/rescued")
    on_disk(() => file_details.make_symlink("b/rescued", "d"))

    expect run_command("update spare") == refusal("drive d overlaps drive b")
  })
}

test "an update accepts a drive behind a link just where relocate would" {
  with_archive(() => {
    for folder in ["d", "e", "a/inner", "c/inner", "spare/inner"] { put("{folder}/file", "") }
    _ = ok("add spare d d")
    place: Path = each("e", "a", "a/inner", "c/inner", "spare", "spare/inner", ".")
    on_disk(() => {
      io.remove_tree("d")
      file_details.make_symlink(place, "d")
    })

    expect run_command("update spare").exit_code == run_command("relocate spare d d").exit_code
  })
}

test "an option that takes one value is refused if it's repeated" {
  with_manuals(() => {
    _ = ok(three_ways)
    before = spare_files()
    (arguments, option): (Str, Str) = each(
      ("update spare --retire b --retire a", "--retire"),
      ("update spare --retire a --retire a", "--retire"),
      ("rebuild spare a --into old --into new", "--into"),
    )

    expect run_command(arguments) == refusal("{option} was given twice (see --help)")
    expect spare_files() == before and inode_of("new") is none
  })
}

test "two commands at once act as if one ran after the other" {
  set_time_limit(120s)
  with_archive(() => {
    put("b/log", noise(4, 100))
    put("d/file", "new")
    check_concurrent(
      each(Concurrent.all).arguments,
      each(Concurrent.all).arguments,
      reads: ["check spare"],
      busy: ["in use by another run"],
    )
  })
}
