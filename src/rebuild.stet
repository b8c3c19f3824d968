// Rebuilds a drive's tree in a new folder.
import io
import ./recovery { Lost, Recovery }
import ./report { Refusal, shown }
import ./spare { Spare }
import ./target { Target }
import ./trees { Drive, Entry }

type Rebuild {
  drive: read Drive,
  target: Target,
  recovery: Recovery,
  linkable: Map<Text, Text> = Map(),  // a rebuilt name for each inode, by its first recorded name
  lost: Size = 0,
  inexact: Size = 0,
}

// Returns whether everything came back as it was. If `only` is empty, that's the whole tree.
pub fn run(spare_path: Path, name: Str, into: Path, only: [Text]) -> Bool {
  spare = Spare.open_to_read(spare_path)
  catalog = spare.load()
  number = catalog.drive_number(name)
  drive = catalog.drives[number]
  top = drive.tree.entries.first()
    else fail Refusal { message: "no update has recorded anything on drive {shown(name)}" }

  chosen = only.map(path => path.trim_prefix("./").trim_suffix("/"))
  for path in chosen {
    if not drive.tree.entries.any(entry => entry.path == path) {
      fail Refusal { message: "{drive.title_of(path)} isn't recorded" }
    }
  }

  var rebuild = Rebuild {
    drive,
    target: Target.create(into, catalog.block_size),
    recovery: Recovery(spare, catalog, number),
  }

  var rebuilt = List<read Entry>()
  for entry in drive.tree.entries[1..] {
    is_chosen = chosen.is_empty()
      or chosen.any(path => is_within(entry.path, path) or is_within(path, entry.path))
    if is_chosen and rebuild.add(entry) { rebuilt.push(entry) }
  }

  // A folder's mode may keep us out of it, and its time moves with each change, so it comes last.
  for entry in reverse rebuilt { rebuild.set_details(entry) }
  rebuild.target.finish()
  rebuild.set_details(top)
  rebuild.target.sync_top()

  Console.print("{rebuilt.size} rebuilt, {rebuild.lost} lost")
  rebuild.lost == 0 and rebuild.inexact == 0
}

fn is_within(path: Str, folder: Str) -> Bool {
  folder.is_empty() or (path.strip_prefix(folder) is some(rest) and (rest == "" or rest[0] == '/'))
}

expect is_within("a/b", "a") and is_within("a", "a") and is_within("a", "")
expect not is_within("ab", "a") and not is_within("a", "a/b")

// Returns whether the entry was rebuilt, and names it if it wasn't.
fn Rebuild.add(edit self, entry: Entry) -> Bool {
  first_name = entry.first_name()
  if @linkable.get(first_name) is some(other) {
    if target.is_possible(() => @target.add_hard_link(entry.path, other)) { return true }
    @report_inexact(entry, "hard link")
  }

  @target.add(entry, block => @recovery.block(block)) catch e {
    reason = match e {
      Lost(lost) => lost.reason
      io.Error(error) if target.is_about_one_name(error.reason) => error.unquoted()
      io.Error(error) => fail error
    }

    Console.print("lost: {@drive.title_of(entry.path)}: {reason}")
    @lost += 1
    return false
  }

  @linkable[first_name] = entry.path
  true
}

fn Rebuild.set_details(edit self, entry: Entry) {
  missed = @target.set_details(entry)
  if missed.size > 0 { @report_inexact(entry, missed.join(", ")) }
}

fn Rebuild.report_inexact(edit self, entry: Entry, missed: Str) {
  Console.print("inexact: {@drive.title_of(entry.path)}: couldn't restore its {missed}")
  @inexact += 1
}
