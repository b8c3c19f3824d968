// Reports what an update would find, and changes nothing.
import ./changes { Change }
import ./emptiness
import ./parity_file
import ./report { print_lines, shown }
import ./scan { Depth, scan_all }
import ./spare { Spare }
import ./stripes
import ./trees { Drive }

// Returns whether the spare is up to date, with nothing damaged.
pub fn run(spare_path: Path, depth: Depth) -> Bool {
  claim never uses files except [files.read, Spare.open_to_read]

  spare = Spare.open_to_read(spare_path)
  recorded = spare.load()
  var current = List<Drive>(), lines = List<Text>()
  for number, scan in take scan_all(recorded, depth) {
    drive = recorded.drives[number]
    var found = scan
    for failure in found.failures { lines.push("unreadable: {failure.describe(drive)}") }
    found.fill_gaps(drive.tree)

    loss = emptiness.of(drive.tree, found.tree)
    if loss is some(:empty) {
      lines.push("empty: {shown(drive.name)}")
    } else {
      if loss is not none { lines.push("nearly empty: {shown(drive.name)}") }
      for change in changes.between(drive.tree, found.tree) { lines.push(describe(change, drive)) }
    }

    for entry in found.tree.entries {
      if entry.is_damaged() { lines.push("damaged: {drive.title_of(entry.path)}") }
    }

    current.push(Drive { name: drive.name, folder: drive.folder, tree: found.tree })
  }

  for path in spare.damaged_catalogs() {
    lines.push("{shown(path)} is damaged, which update mends")
  }

  damaged = parity_file.damaged_slots(spare, recorded, depth).size
  if damaged > 0 {
    lines.push(
      "{damaged.with_noun("block", "blocks")} of parity damaged, which update --repair mends"
    )
  }

  due = stripes.plan(recorded.stripes, current).size
  if due > 0 {
    lines.push("{due.with_noun("block", "blocks")} of parity out of date")
  }

  print_lines(lines)
  if lines.is_empty() { Console.print("everything is protected") }
  lines.is_empty()
}

fn describe(change: Change, drive: Drive) -> Text {
  match change {
    :added(path) => "added: {drive.title_of(path)}"
    :changed(path) => "changed: {drive.title_of(path)}"
    :moved(from, to) => "moved: {drive.title_of(from)} -> {drive.title_of(to)}"
    :removed(path) => "removed: {drive.title_of(path)}"
  }
}
