// Histories of files that can't be told apart by size, time or inode, against a model of the truth.
import io
import server/scenarios { run_command, wait }
import ./helpers/commands { ok }
import ./helpers/disk { decay, decay_silently, on_disk, put, put_dated, wipe }
import ./helpers/histories { FileName }
import ./helpers/stations { lose_and_rebuild, with_station }

with scenarios

// In these histories all the files have one size and one time, and removed files' inodes are
// reused.
type Shelf = left | right | top
data Page { shelf: Shelf, name: FileName }

type Mishap =
  | copy_in(Page)
  | replace(Page, by: Page)  // remove one, and copy in another
  | remove(Page)
  | rename(Page, to: Page)
  | rename_shelf(Shelf, to: Shelf)
  | overwrite(Page)
  | decay(Page)
  | grow_other_drive  // so that the update has to read drive a's blocks
  | update

fn Page.path(self) -> Text { "{@shelf.name}/{@name.name}" }

// What really happened to a file, which the program can't see. Contents are numbered.
data TrueFile {
  holds: Int,
  recorded: Int? = none,     // what the last update protected for this very file
  is_handled: Bool = false,  // it was itself renamed or written to since then
  is_named: Bool = false,    // that update named it as damaged, and it has decayed no further
}

data Truth { files: Map<Text, TrueFile> = Map(), record: Map<Text, Int> = Map(), latest: Int = 0 }

fn page_text(number: Int) -> Text { "page {number.zero_pad(6)}" }

// The rules in README.md: what a file should come back with, after an update.
fn Truth.due(self, path: Str, file: TrueFile) -> Int {
  if file.recorded is some(own) and (own == file.holds or file.is_named or not file.is_handled) {
    return own
  }

  @record.get(path) else file.holds
}

fn Truth.next_contents(edit self) -> Int {
  @latest += 1
  @latest
}

fn Truth.remove(edit self, path: Str) {
  if @files.swap_remove(path) is not none {
    on_disk(() => io.Folder.open_to_edit("a").remove(path))
  }
}

fn Truth.copy_in(edit self, path: Str) {
  @remove(path)
  holds = @next_contents()
  @files[path] = TrueFile { holds }
  put_dated("a/{path}", page_text(holds))
}

fn Truth.spoil(edit self, path: Str, is_silent: Bool) {
  holds = @next_contents()
  edit file = @files.get(path) else return
  file = TrueFile { ..file, holds, is_named: false, is_handled: file.is_handled or not is_silent }
  if is_silent {
    decay_silently("a/{path}", page_text(holds))
  } else {
    put_dated("a/{path}", page_text(holds))
  }
}

fn Truth.rename(edit self, from: Str, to: Str) {
  if from == to { return }
  file = @files.swap_remove(from) else return
  @files[to] = TrueFile { ..file, is_handled: true }
  on_disk(() => io.Folder.open_to_edit("a").rename(from, to))
}

// Whatever was on the other shelf is removed.
fn Truth.rename_shelf(edit self, from: Shelf, to: Shelf) {
  if from == to { return }
  for name in FileName.all {
    target = Page { shelf: to, name }.path()
    @remove(target)
    if @files.swap_remove(Page { shelf: from, name }.path()) is some(file) { @files[target] = file }
  }

  on_disk(() => { _ = io.swap("a/{from.name}", "a/{to.name}") })
}

fn damaged_on_a(report: Str) -> Set<Text> {
  Set.of(report.lines().filter_map(line => copy try line.strip_prefix("damaged: a/")))
}

// Expects check to name just the damaged files, and each file to come back with what it's due.
fn Truth.update(edit self) {
  due = Map.of_pairs(@files.map((path, file) => (copy path, @due(path, file))))
  damaged = Set.of(due.keys().filter(path => due.get(path) != @files.get(path)?.holds))
  expect damaged_on_a(run_command("check spare").stdout) == damaged

  // Only a file that has decayed in silence can escape an update's notice.
  result = run_command("update spare --allow-empty a")
  named = damaged_on_a(result.stdout)
  expect damaged.has_all(named) and result.exit_code == if named.is_empty() { 0 } else { 1 }
  expect @files.all((path, file) => {
    not damaged.has(path) or named.has(path) or not (file.is_handled or file.is_named)
  })

  _ = ok("rebuild spare a --into new")
  for path, recorded in due {
    expect scenarios.read_file("new/{path}") == page_text(recorded)
    holds = @files.get(path)?.holds else panic("it was just listed")
    @files[path] = TrueFile { holds, recorded, is_named: named.has(path) }
  }

  wipe("new")
  @record = due
}

fn Truth.go_through(edit self, mishap: Mishap) {
  wait(1s)
  match mishap {
    :copy_in(page) => @copy_in(page.path())
    :replace(page, other) => {
      @remove(page.path())
      @copy_in(other.path())
    }
    :remove(page) => @remove(page.path())
    :rename(from, to) => @rename(from.path(), to.path())
    :rename_shelf(from, to) => @rename_shelf(from, to)
    :overwrite(page) => @spoil(page.path(), is_silent: false)
    :decay(page) => @spoil(page.path(), is_silent: true)
    :grow_other_drive => {
      number = @next_contents()
      put("b/{number}", page_text(number))
    }
    :update => @update()
  }
}

fn expect_right_contents(mishaps: [Mishap]) {
  with_station(["a", "b"], () => {
    var truth = Truth {}
    put("a/keep", "keep")
    on_disk(() => for shelf in Shelf.all { io.make_folders("a/{shelf.name}") })
    for shelf in Shelf.all {
      for name in [FileName.one, :two] { truth.copy_in(Page { shelf, name }.path()) }
    }

    truth.update()
    for mishap in mishaps { truth.go_through(mishap) }
    truth.update()
    if truth.files.all((_, file) => file.recorded == file.holds) {
      for drive in ["a", "b"] { lose_and_rebuild(drive) }
    }
  })
}

test "among files of one size and time, each comes back with its own contents" (
  mishaps: List<Mishap>,
) {
  set_time_limit(120s)
  expect_right_contents(mishaps)
}

test "files of one size and time keep their own contents, in histories that are seldom drawn" {
  one = Page { shelf: :left, name: :one }
  two = Page { shelf: :left, name: :two }
  free = Page { shelf: :left, name: :three }
  histories: List<List<Mishap>> = [
    // A new file gets the inode of a damaged one, or of one with its last name.
    [:overwrite(one), :update, :replace(one, free)],
    [:rename(one, free), :update, :replace(free, Page { shelf: :top, name: :three })],
    // A damaged file takes the place of another.
    [:overwrite(one), :update, :rename(one, two)],
    [:decay(one), :rename_shelf(:left, :right)],
    // Sound files each move along by one name.
    [:rename(two, free), :rename(one, two)],
  ]

  expect_right_contents(histories[each(0..histories.size)])
}
