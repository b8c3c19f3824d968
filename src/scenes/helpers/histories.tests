// Steps that change the drives, from which tests draw whole histories.
import file_details
import io
import unix { Metadata }
import server/scenarios { wait }
import ./commands { ok }
import ./disk { as_root, move, noise, on_disk, put }
import ./listings { FileCopy, files_in, listing }
import ./stations { lose_and_rebuild }

// There are few names and few different blocks, so that steps often meet.
pub type TestDrive = a | b | c
pub type FileName = one | two | three
pub type Seed = u8 where it < 4

// Any name may be a file's, a link's or a folder's, and be another kind's later.
pub data Spot { drive: TestDrive, name: FileName, folder: FileName? = none }

// Each lets the owner read, since a file that can't be read stops an update.
pub table TestMode | bits: Int {
  private          | 0o700
  read_only        | 0o555
  set_user         | 0o4755
  set_group        | 0o2750
  sticky           | 0o1775
  open             | 0o777
}

pub type Step =
  | write(Spot, first: Seed?, second: Seed?, tail: Seed)
  | append(Spot, is_long: Bool)
  | remove(Spot)
  | move(Spot, to: Spot)
  | rename(Spot, to: FileName, folder: FileName?)
  | link(Spot, to: FileName, folder: FileName?)
  | symlink(Spot, target: FileName)
  | make_folder(Spot)
  | make_pipe(Spot)
  | set_mode(Spot, TestMode)
  | set_owner(Spot, Seed)
  | update(batch: Seed)
  | lose(TestDrive)

fn Spot.name_on_disk(self) -> Text {
  inside = if @folder is some(folder) { "{folder.name}/" } else { "" }
  "{@drive.name}/{inside}{@name.name}"
}

fn Spot.path(self) -> Path {
  here: Path = "."
  here.inside(@name_on_disk()) else panic("it's a plain path")
}

fn Spot.parent(self) -> Spot? { Spot { drive: @drive, name: try @folder } }

// Neither is the other, or is inside it.
fn Spot.is_apart_from(self, other: Spot) -> Bool {
  self != other and @parent() != other and other.parent() != self
}

// Returns none if there's nothing there. It follows no link.
fn Spot.metadata(self) -> Metadata? {
  if @parent() is some(parent) and parent.metadata()?.kind != :folder { return none }
  file_details.metadata(@path(), false)
}

fn Spot.remove(self) {
  if @metadata() is not none { io.remove_tree(@path()) }
}

// Removes whatever would be in the way of something new here, and makes its folder.
fn Spot.make_room(self) {
  @remove()
  if @parent() is some(parent) and parent.metadata()?.kind != :folder {
    parent.remove()
    io.make_folders(parent.path())
  }
}

fn Spot.move(self, to: Spot) {
  found = @metadata() else return
  if not @is_apart_from(to) or (to.drive != @drive and found.kind is not :file) { return }
  to.make_room()
  file_details.move(@path(), to.path())
}

fn change_files(step: Step) {
  match step {
    :write(spot, first, second, tail) => {
      blocks = [first, second].filter_map(seed => noise(try seed, 4096))
      if spot.metadata()?.kind != :file { spot.make_room() }
      io.save(spot.path(), blocks.join([]) + noise(0, tail))
    }
    :append(spot, is_long) => if spot.metadata()?.kind == :file {
      io.open_to_write(spot.path()).add(noise(5, if is_long { 5000 } else { 2 }))
    }
    :remove(spot) => spot.remove()
    :move(from, to) => from.move(to)
    :rename(spot, name, folder) => spot.move(Spot { ..spot, name, folder })
    :link(spot, name, folder) => {
      other = Spot { ..spot, name, folder }
      if spot.metadata() is some(found)
          and found.kind is not :folder
          and spot.is_apart_from(other) {
        other.make_room()
        file_details.make_hard_link(spot.path(), other.path())
      }
    }
    :symlink(spot, target) => {
      spot.make_room()
      file_details.make_symlink(link_target(target), spot.path())
    }
    :make_folder(spot) => {
      spot.make_room()
      io.make_folders(spot.path())
    }
    :make_pipe(spot) => {
      spot.make_room()
      file_details.make_pipe(spot.path(), 0o640)
    }
    :set_mode(spot, mode) => if spot.metadata() is some(found) and found.kind is not :link {
      file_details.chmod(spot.path(), mode.bits)
    }
    :set_owner(spot, id) => if spot.metadata() is not none {
      file_details.set_metadata(
        io.Folder.open_to_edit("."),
        spot.name_on_disk(),
        user: id,
        group: id + 1,
      )
    }
    :update(_) | :lose(_) => panic("it changes no file")
  }
}

// These may lead to a folder, to a file, to another drive, to the link itself, or nowhere.
fn link_target(name: FileName) -> Path {
  match name {
    :one => "one"
    :two => "two"
    :three => "../b/one"
  }
}

// The program only reads the drives.
pub fn update_all(batch: Int) {
  before = TestDrive.all.map(drive => listing(drive.name))
  _ = ok("update spare --batch {batch} --allow-empty a --allow-empty b --allow-empty c")
  expect TestDrive.all.map(drive => listing(drive.name)) == before
}

pub fn take_step(step: Step) {
  wait(1s)
  match step {
    :update(batch) => update_all(batch + 1)
    :lose(drive) => {
      update_all(2)
      lose_and_rebuild(drive.name)
    }
    else => as_root(() => on_disk(() => change_files(step)))
  }
}

// Gives each drive a folder and two files, so that even a first step has something to change. No
// other file has their blocks, so nothing stands in for them.
pub fn furnish() {
  for number, drive in TestDrive.all {
    put("{drive.name}/one/one", noise(10 + number, 4100))
    put("{drive.name}/two", noise(20 + number, 10))
  }

  take_step(:update(3))
}

// Chooses two changes to one file on drive b, since drawn steps seldom meet at one.
pub fn each_two_changes() -> List<Step> {
  file = Spot { drive: :b, name: :one, folder: :one }
  changes: List<Step> = [
    :append(file, is_long: false),
    :append(file, is_long: true),
    :rename(file, to: :three, folder: none),
    :rename(Spot { drive: :b, name: :one }, to: :three, folder: none),
    :link(file, to: :three, folder: none),
    :move(file, to: Spot { drive: :c, name: :three }),
    :write(file, first: 1, second: none, tail: 1),
    :make_pipe(file),
    :symlink(Spot { drive: :b, name: :one }, target: :two),
  ]

  [changes[each(0..changes.size)], changes[each(0..changes.size)]]
}

pub fn files_on(drive: TestDrive) -> List<FileCopy> { files_in(drive.name) }
