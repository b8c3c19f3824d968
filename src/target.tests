import system { FakeDisk }

with Fs, Disk, FileInfo, FileControl = FakeDisk.new()

test "a file system without locks can still be rebuilt on" {
  Fs.has_flock = false
  _ = Target.create("new", 4096, :rebuild)
  expect io.list_names("new") == [unfinished]
}
