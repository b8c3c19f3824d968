import codec
import sha256
import system { FakeDisk }
import tasks
import unix { FileIdentity }

with Fs, Disk, FileInfo, FileControl = FakeDisk.new()

fn scan_drive(recorded: Tree = Tree {}) -> Scan {
  scan_tree(io.Folder.open_to_read("drive"), recorded, 4096)
}

fn paths_in(tree: Tree) -> List<Text> { tree.entries.map(entry => copy entry.path) }

test "a file is cut into blocks, and has its SHA-256" {
  Fs.files["drive/abc"] = "abc".bytes
  Fs.files["drive/empty"] = []
  Fs.files["drive/long"] = List.filled(2 * 4096 + 5, u8(7))
  tree = scan_drive().tree

  expect tree.entries.map(entry => entry.blocks().map(block => Int(block.size)))
    == [[], [3], [], [4096, 4096, 5]]
  expect tree.blocks().size == 3
  expect tree.entries[1].kind is :file(file)
    and codec.hex(file.contents.checksum).starts_with("ba7816bf8f01cfea414140de5dae2223")
}

test "links, pipes and modes are recorded, and lost+found isn't" {
  Fs.files["drive/a/file"] = "abc".bytes
  Fs.files["drive/lost+found/scrap"] = "abc".bytes
  file_details.chmod("drive/a/file", 0o4751)
  file_details.make_hard_link("drive/a/file", "drive/hard")
  file_details.make_pipe("drive/pipe", 0o600)
  file_details.make_symlink("a", "drive/soft")
  tree = scan_drive().tree

  expect paths_in(tree) == ["", "a", "a/file", "hard", "pipe", "soft"]
  expect tree.entries[2].mode == 0o4751
  expect tree.entries[3].hard_link_to == "a/file"
  expect tree.entries[4].kind is :pipe
  expect tree.entries[5].kind == :symlink("a".bytes)
}

test "a lost+found that isn't the file system's own is recorded" {
  path: Str = each("a/lost+found/scrap", "lost+found")
  Fs.files["drive/{path}"] = "abc".bytes

  expect paths_in(scan_drive().tree).has(path)
}

test "a file that shrinks before it's read is recorded with what's left" {
  Fs.files["drive/file"] = List.filled(5000, u8(7))
  file = io.open("drive/file")

  expect Contents.read(file, 9000, 4096) == Contents.read(file, 5000, 4096)
}

test "what can't be read is a failure, and the scan goes on" {
  for path in ["drive/a/file", "drive/b", "drive/c"] { Fs.files[path] = "abc".bytes }
  for name in ["a", "b"] { file_details.chmod("drive/{name}", 0) }
  found = scan_drive()

  expect found.failures
    == [Failure { path: "a", reason: :denied }, Failure { path: "b", reason: :denied }]
  expect paths_in(found.tree).has("c")
}

fn file_at(tree: Tree, path: Str) -> File {
  entry = tree.entries.first_where(entry => entry.path == path) else panic("no entry")
  :file(file) = entry.kind else panic("not a file")
  file
}

// Records a drive whose files have been left alone for a while.
fn settled_drive() -> Tree {
  Fs.files["drive/a/one"] = "one".bytes
  Fs.files["drive/a/two"] = "two".bytes

  // This gives them times of change that differ from their modification times, unlike FAT's.
  _ = tasks.sleep(1s)
  for name in ["one", "two"] { file_details.chmod("drive/a/{name}", 0o640) }
  _ = tasks.sleep(1m)
  scan_drive().tree
}

test "an unchanged file isn't read again, even if its folder is renamed" {
  recorded = settled_drive()
  reads = Disk.read_at_yielding.calls.size
  expect reads > 0
  io.rename("drive/a", "drive/b")

  expect file_at(scan_drive(recorded).tree, "b/one") == file_at(recorded, "a/one")
  expect Disk.read_at_yielding.calls.size == reads
}

test "a file that was read just after a change is read again" {
  Fs.files["drive/one"] = "one".bytes
  recorded = scan_drive().tree
  reads = Disk.read_at_yielding.calls.size
  _ = tasks.sleep(1m)

  expect file_at(recorded, "one").standing is :fresh
  expect file_at(scan_drive(recorded).tree, "one").standing is :settled
  expect Disk.read_at_yielding.calls.size > reads
}

test "new contents under the old size and time are damage, until the file is touched" {
  recorded = settled_drive()
  time = recorded.entries[2].modified
  overwrite("drive/a/one", "ONE")
  named = scan_drive(recorded).tree
  name: Str = each("one", "renamed")
  io.rename("drive/a/one", "drive/a/{name}")

  again = scan_drive(scan_drive(named).tree).tree
  expect file_at(again, "a/{name}").standing == :damaged_to(sha256.sha256("ONE"))
  expect file_at(again, "a/{name}").contents == file_at(recorded, "a/one").contents

  file_details.set_times("drive/a/{name}", FileTime.of(Clock.now()), time)
  expect file_at(scan_drive(again).tree, "a/{name}").contents.checksum == sha256.sha256("ONE")
}

test "two files with the same size and time can swap names" {
  recorded = settled_drive()
  expect io.swap("drive/a/one", "drive/a/two")
  file = file_at(scan_drive(recorded).tree, "a/one")

  expect file.standing is :fresh | :settled and file.contents == file_at(recorded, "a/two").contents
}

test "a thorough scan reads even the files that look unchanged" {
  var recorded = settled_drive()
  if edit recorded.entries[2].kind is :file(file) { file.contents.checksum[0] ^= 1 }
  top = io.Folder.open_to_read("drive")

  expect not scan_tree(top, recorded, 4096, :quick).tree.entries[2].is_damaged()
  expect scan_tree(top, recorded, 4096, :thorough).tree.entries[2].is_damaged()
}

// Writes to a file in place, and puts its time back.
fn overwrite(path: Path, contents: Str) {
  time = io.open(path).stat().modified
  io.open_to_write(path).write_at(0, contents)
  file_details.set_times(path, time, time)
}

fn damaged_in(tree: Tree) -> List<Text> {
  tree.entries.filter(entry => entry.is_damaged()).map(entry => copy entry.path)
}

test "a file that decays, and is renamed before it's been named, is taken as new" {
  recorded = settled_drive()
  overwrite("drive/a/one", "ONE")
  io.rename("drive/a/one", each("drive/a/renamed", "drive/one"))
  tree = scan_drive(recorded).tree

  expect damaged_in(tree) == []
  expect tree.entries.any(entry => entry.checksum() == sha256.sha256("ONE"))
}

test "a file is damaged even if it has come to hold the same as another" {
  recorded = settled_drive()
  overwrite("drive/a/one", "two")
  named = scan_drive(recorded).tree
  expect damaged_in(named) == ["a/one"]

  io.remove("drive/a/two")
  expect file_at(scan_drive(named).tree, "a/one").contents == file_at(recorded, "a/one").contents
}

test "a copy of a damaged file is recorded with what it holds" {
  recorded = settled_drive()
  overwrite("drive/a/one", "ONE")
  named = scan_drive(recorded).tree
  file_details.copy_with_times("drive/a/one", "drive/a/copy")

  expect damaged_in(scan_drive(named).tree) == ["a/one"]
}

test "a new hard link doesn't hide damage, whichever name comes first" {
  recorded = settled_drive()
  overwrite("drive/a/one", "ONE")
  name: Str = each("before", "then")
  file_details.make_hard_link("drive/a/one", "drive/a/{name}")
  tree = scan_drive(recorded).tree

  expect Set.of(damaged_in(tree)) == Set.of(["a/{name}", "a/one"])
  expect file_at(tree, "a/{name}").contents == file_at(recorded, "a/one").contents
}

test "a damaged file keeps its own record when it's linked over another" {
  recorded = settled_drive()
  (kept, replaced): (Str, Str) = each(("one", "two"), ("two", "one"))
  overwrite("drive/a/{kept}", "BAD")
  io.remove("drive/a/{replaced}")
  file_details.make_hard_link("drive/a/{kept}", "drive/a/{replaced}")
  tree = scan_drive(recorded).tree

  expect damaged_in(tree) == ["a/one", "a/two"]
  expect file_at(tree, "a/{kept}").contents == file_at(recorded, "a/{kept}").contents
}

test "a sound file isn't damaged by being linked over one with its size and time" {
  recorded = settled_drive()
  (kept, replaced): (Str, Str) = each(("one", "two"), ("two", "one"))
  io.remove("drive/a/{replaced}")
  file_details.make_hard_link("drive/a/{kept}", "drive/a/{replaced}")
  tree = scan_drive(recorded).tree

  expect damaged_in(tree) == []
  expect file_at(tree, "a/{replaced}").contents == file_at(recorded, "a/{kept}").contents
}

test "files can swap names even if their inodes have been renumbered" {
  var recorded = settled_drive()
  for edit entry in recorded.entries {
    if edit entry.kind is :file(file) { file.inode += 100 }
  }

  expect io.swap("drive/a/one", "drive/a/two")
  expect damaged_in(scan_drive(recorded).tree) == []
}

test "a renamed file is sound, even if a copy with another time takes its old name" {
  _ = settled_drive()
  io.save("drive/a/copy", "one")
  recorded = scan_drive().tree
  io.rename("drive/a/one", "drive/a/two")
  io.rename("drive/a/copy", "drive/a/one")

  expect damaged_in(scan_drive(recorded).tree) == []
}

// A file that's put in `files` has the same whole second for all its times, as one on FAT has.
test "where times of change say nothing, a new file isn't taken for one whose folder was renamed" {
  Fs.files["drive/a/one"] = "one".bytes
  _ = tasks.sleep(1m)
  recorded = scan_drive().tree
  io.rename("drive/a", "drive/b")
  Fs.files["drive/b/one"] = "new".bytes
  file = file_at(scan_drive(recorded).tree, "b/one")

  was = file_at(recorded, "a/one")
  expect (file.inode, file.changed) == (was.inode, was.changed)
  expect file.contents.checksum == sha256.sha256("new")
}

// Records a drive with the damaged file a/one, as an older catalog would have it.
fn older_damaged_drive() -> Tree {
  recorded = settled_drive()
  overwrite("drive/a/one", "ONE")
  var named = scan_drive(recorded).tree
  if edit named.entries[2].kind is :file(file) { file.standing = :damaged }
  _ = tasks.sleep(1m)
  named
}

test "a file that an older catalog has as damaged stays so, and is brought up to date" {
  recorded = older_damaged_drive()
  FileInfo.id_of.answer_next(:unsupported)
  file = file_at(scan_drive(recorded).tree, "a/one")

  expect file.standing == :damaged_to(sha256.sha256("ONE"))
  expect file.contents.checksum == sha256.sha256("one")
}

test "a renamed file that an older catalog has as damaged is known by when it was created" {
  recorded = older_damaged_drive()
  named_at = file_at(recorded, "a/one").changed.to_nanos() else panic("out of range")
  io.rename("drive/a/one", "drive/a/other")
  (created, expected): (Int?, Str) = each((named_at, "one"), (named_at + 1, "ONE"), (none, "ONE"))
  FileInfo.id_of.answer_next(:ok(FileIdentity { mount: 1, created }))

  expect file_at(scan_drive(recorded).tree, "a/other").contents.checksum == sha256.sha256(expected)
}

test "a file that an older catalog has as damaged is unreadable if its time of creation is" {
  recorded = older_damaged_drive()
  FileInfo.id_of.answer_next(:failed(:other))

  expect scan_drive(recorded).failures == [Failure { path: "a/one", reason: :other }]
}

test "on a drive that's in use, a moved file is told from a new one by when it was created" {
  recorded = settled_drive()
  recorded_at = file_at(recorded, "a/one").changed.to_nanos() else panic("out of range")
  overwrite("drive/a/one", "ONE")

  // To the scan, this move comes after it began.
  Fs.time += 60_000_000_000
  io.rename("drive/a/one", each("drive/a/moved", "drive/one"))
  (created, count): (Int?, Int) = each((recorded_at, 1), (recorded_at + 1, 0), (none, 0))
  FileInfo.id_of.answer_next(:ok(FileIdentity { mount: 1, created }))

  expect damaged_in(scan_drive(recorded).tree).size == count
}
