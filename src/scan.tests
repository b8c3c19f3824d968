import codec
import system { FakeDisk }

with Fs, Disk, FileInfo, FileControl = FakeDisk.new()

fn scan_drive() -> Scan { scan(io.Folder.open_to_read("drive"), 4096) }

fn paths(tree: Tree) -> List<Text> { tree.entries.map(entry => copy entry.path) }

test "a file is cut into blocks, and has its SHA-256" {
  Fs.files["drive/abc"] = "abc".bytes
  Fs.files["drive/empty"] = []
  Fs.files["drive/long"] = List.filled(2 * 4096 + 5, u8(7))
  tree = scan_drive().tree

  expect tree.entries.map(entry => entry.blocks().map(block => Int(block.size)))
    == [[], [3], [], [4096, 4096, 5]]
  expect tree.blocks().size == 3
  expect tree.entries[1].kind is :file(file)
    and codec.hex(file.contents.checksum).starts_with("ba7816bf8f01cfea414140de5dae2223")
}

test "links, pipes and modes are recorded, and lost+found isn't" {
  Fs.files["drive/a/file"] = "abc".bytes
  Fs.files["drive/lost+found/scrap"] = "abc".bytes
  file_details.chmod("drive/a/file", 0o4751)
  file_details.make_hard_link("drive/a/file", "drive/hard")
  file_details.make_pipe("drive/pipe", 0o600)
  file_details.make_symlink("a", "drive/soft")
  tree = scan_drive().tree

  expect paths(tree) == ["", "a", "a/file", "hard", "pipe", "soft"]
  expect tree.entries[2].mode == 0o4751
  expect tree.entries[3].hard_link_to == "a/file"
  expect tree.entries[4].kind is :pipe
  expect tree.entries[5].kind == :symlink("a".bytes)
}

test "what can't be read is a failure, and the scan goes on" {
  for path in ["drive/a/file", "drive/b", "drive/c"] { Fs.files[path] = "abc".bytes }
  for name in ["a", "b"] { file_details.chmod("drive/{name}", 0) }
  found = scan_drive()

  expect found.failures.map(e => e.unquoted()) == ["a: access is denied", "b: access is denied"]
  expect paths(found.tree).has("c")
}
