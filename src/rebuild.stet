// Rebuilds a drive's tree in a new folder, or carries on with an unfinished one.
import io
import ./catalog { Catalog }
import ./contents { Block }
import ./leftovers { Leftovers }
import ./lost_drive
import ./recovery { Lost, Recovery }
import ./report { Refusal, shown, warn }
import ./spare { Spare }
import ./stripes { Member }
import ./target { Target }
import ./trees { Drive, Entry, is_within }

pub type Rebuild {
  drive: read Drive,
  number: Size,  // the drive's
  recovery: Recovery,
  linkable: Map<Text, Text> = Map(),  // a rebuilt name for each inode, by its first recorded name
  leftovers: Leftovers = Leftovers(),
  lost: Size = 0,
  inexact: Size = 0,
}

pub fn Rebuild.new(spare: Spare, catalog: Catalog, number: Size) -> Rebuild {
  from catalog

  Rebuild { drive: catalog.drives[number], number, recovery: Recovery(spare, catalog) }
}

pub fn top_of(drive: Drive) -> read Entry {
  drive.tree.entries.first()
    else fail Refusal { message: "no update has recorded anything on drive {shown(drive.name)}" }
}

// Returns whether everything came back as it was. If `only` is empty, that's the whole tree.
pub fn run(spare_path: Path, name: Str, into: Path, only: [Text], resumes: Bool) -> Bool {
  // Everything that's recorded on the drive is rebuilt, kept or named as lost.
  claim if succeeds and only.is_empty() {
    last Spare.load returned catalog
      and catalog.drives.first_where(drive => drive.name == name) is some(drive)
      and every at in 1..drive.tree.entries.size { is_accounted_for(drive.tree.entries[at]) }
  }

  claim if succeeds { result == has_named_nothing() }

  // A file can't get its name in a way that skips its checksum.
  claim never uses files except [
    files.read,
    Spare.open_to_read,
    Target.create,
    Target.reopen,
    Target.remove,
    Target.add,
    Target.add_hard_link,
    Target.set_details,
    Target.finish,
    Target.sync_top,
  ]

  spare = Spare.open_to_read(spare_path)
  catalog = spare.load()
  number = catalog.drive_number(name)
  drive = catalog.drives[number]
  top = top_of(drive)
  chosen = chosen_paths(only, drive)

  if resumes { leftovers.refuse_if_anothers(into, catalog, drive) }
  is_in_place = lost_drive.is_in_place_of_lost(into, drive, catalog.block_size)
  var folder = Target.create(into, catalog.block_size, if resumes { :resume } else { :rebuild })
  var rebuild = Rebuild(spare, catalog, number)
  if resumes { rebuild.take_over(edit folder, chosen) }

  rebuilt = rebuild.add_all(folder, drive.tree.entries[1..], chosen)

  // A folder's mode may keep us out of it, and its time moves with each change, so it comes last.
  for entry in reverse rebuilt {
    // The count is how the result knows of what's been named.
    invariant (rebuild.problems() == 0) == has_named_nothing()

    rebuild.set_details(folder, entry)
  }

  lacks_part = rebuild.lacks_part(rebuilt)
  stays_unfinished =
    must_stay_unfinished(folder.was_unfinished, is_in_place, has_only: only.size > 0, lacks_part)
  if stays_unfinished { warn_of_unfinished(into) }
  folder.finish(stays_unfinished)
  rebuild.set_details(folder, top)
  folder.sync_top()

  if resumes {
    Console.print("{rebuild.count_kept_files(rebuilt)} already there")
  }

  Console.print("{rebuilt.size} rebuilt, {rebuild.lost} lost")
  rebuild.is_exact()
}

fn chosen_paths(only: [Text], drive: Drive) -> List<Str> {
  from only

  chosen = only.map(path => path.trim_prefix("./").trim_suffix("/"))
  for path in chosen {
    if not drive.tree.entries.any(entry => entry.path == path) {
      fail Refusal { message: "{drive.title_of(path)} isn't recorded" }
    }
  }

  chosen
}

// With some of its files back, a lost drive no longer appears empty, and an update would forget the
// rest. A folder that was already unfinished may be meant for the drive wherever it is.
table must_stay_unfinished(
  was_unfinished: Bool,
  is_in_place: Bool,
  has_only: Bool,
  lacks_part: Bool,
) -> Bool {
  true  | _    | true | _    => true
  true  | _    | _    | true => true
  false | true | _    | true => true
  _     | _    | _    | _    => false
}

fn warn_of_unfinished(into: Path) {
  title = shown(into.display())
  warn(
    "{title} stays unfinished, and updates will refuse it, until a resume without --only leaves "
      + "nothing out. To go on without what's missing, remove {title}/{target.unfinished}"
  )
}

pub spec fn is_accounted_for(entry: Entry) -> Bool {
  Target.add(entry: entry) returned _
    or Target.add_hard_link(path: entry.path) returned _
    or Leftovers.of(entry: entry) returned some(:sound | :duplicate)
    or Rebuild.report_lost(entry: entry) called
}

pub spec fn has_named_nothing() -> Bool {
  Rebuild.report_lost never called and Rebuild.report_inexact never called
}

pub spec fn Rebuild.problems(self) -> Int { @lost + @inexact }

pub fn Rebuild.is_exact(self) -> Bool { @lost == 0 and @inexact == 0 }

fn Rebuild.recover(edit self, block: Block) -> List<u8> {
  @recovery.block(Member { drive: @number, block })
}

fn Rebuild.count_kept_files(self, rebuilt: [read Entry]) -> Size {
  rebuilt.count(entry => entry.kind is :file(_) and @leftovers.keeps(entry))
}

// Returns whether these entries leave out any that the spare protects.
fn Rebuild.lacks_part(self, rebuilt: [read Entry]) -> Bool {
  rebuilt.count(entry => @is_on_spare(entry))
    < @drive.tree.entries[1..].count(entry => @is_on_spare(entry))
}

// Returns whether the spare has its share of what it takes to rebuild the entry.
fn Rebuild.is_on_spare(self, entry: Entry) -> Bool {
  entry.kind is not :special
    and entry.blocks().all(block => @recovery.has_stripe_for(Member { drive: @number, block }))
}

// Finds what an earlier run has left of the chosen entries, under all their names, and removes
// what's torn.
fn Rebuild.take_over(edit self, edit folder: Target, chosen: [Str]) {
  // Wherever the folder is, nothing is removed except what a power cut has torn.
  claim before Target.remove(_, path) {
    last Target.is_torn(_, entry, _, _) returned true and entry.path == path
  }

  entries = @drive.tree.entries[1..]
  var first_names = Set<Str>(), wanted = List<read Entry>()
  for entry in entries {
    if is_chosen(entry.path, chosen) { first_names.add(entry.first_name()) }
  }

  for entry in entries {
    if first_names.has(entry.first_name()) { wanted.push(entry) }
  }

  listed = folder.reopen(wanted)
  @leftovers = Leftovers.find(folder, wanted, listed)
  @linkable = @leftovers.originals
  for entry in wanted {
    if @leftovers.is_in_the_way(entry) and folder.is_torn(entry, listed, block => @recover(block)) {
      @leftovers.remove(folder, entry)
    }
  }
}

// Returns the entries that were rebuilt or kept.
fn Rebuild.add_all(edit self, folder: Target, entries: [Entry], chosen: [Str]) -> List<read Entry> {
  claim if succeeds {
    every entry in entries { not is_chosen(entry.path, chosen) or is_accounted_for(entry) }
  }

  claim @problems() >= (old self).problems()
  claim if succeeds {
    (@problems() == (old self).problems()) == has_named_nothing()
  }

  var rebuilt = List<read Entry>()
  for at, entry in entries {
    // The counts rise just when something is named, and no chosen entry is passed over.
    invariant @problems() >= (old self).problems()
    invariant (@problems() == (old self).problems()) == has_named_nothing()
    invariant every seen in entries[..at] {
      not is_chosen(seen.path, chosen) or is_accounted_for(seen)
    }

    if is_chosen(entry.path, chosen) and @add(folder, entry) { rebuilt.push(entry) }
  }

  rebuilt
}

// The folders that lead to a chosen path are needed too.
fn is_chosen(path: Str, chosen: [Str]) -> Bool {
  chosen.is_empty() or chosen.any(other => is_within(path, other) or is_within(other, path))
}

// Returns whether the entry was rebuilt or kept, and names it if it wasn't.
pub fn Rebuild.add(edit self, folder: Target, entry: Entry) -> Bool {
  claim if succeeds { is_accounted_for(entry) }
  claim @problems() >= (old self).problems()
  claim if succeeds {
    (@problems() == (old self).problems()) == has_named_nothing()
  }

  // What's kept isn't written again, and nor is anything that's in the way written over.
  claim if (old @leftovers).keeps(entry) { Target.add never called }
  claim if (old @leftovers).is_in_the_way(entry) {
    Target.add never called and Target.add_hard_link never called
  }

  // A name is only taken from a file that has just been read with the recorded checksum.
  claim before Target.add(_, _, replaces, _) {
    not replaces or Target.holds(entry: entry) returned true
  }

  claim before Target.add_hard_link(_, _, _, replaces) {
    not replaces or Target.holds(entry: entry) returned true
  }

  // A hard link only leads to another name of the same recorded file, which has been rebuilt.
  claim before Target.add_hard_link(_, path, to, _) {
    path == entry.path and (old @linkable).get(entry.first_name()) == to
  }

  claim every name, path in @linkable {
    (old @linkable).get(name) == path
      or (name == entry.first_name() and path == entry.path and Target.add(entry: entry) returned _)
  }

  leftover = @leftovers.of(entry) else return @make(folder, entry, replaces: false)

  // It may be hours since that was read, so it's only replaced if it still holds the same.
  match leftover {
    :sound => true
    :duplicate => {
      _ = @link(folder, entry, replaces: folder.holds(entry))
      true
    }
    :unsynced => @make(folder, entry, replaces: folder.holds(entry))
    :different => {
      @report_lost(entry, "what has its name isn't as recorded, and is left as it is")
      false
    }
  }
}

fn Rebuild.make(edit self, folder: Target, entry: Entry, replaces: Bool) -> Bool {
  @link(folder, entry, replaces) or @write(folder, entry, replaces)
}

// Returns whether the entry is now a hard link to another of its names. If one is there and can't
// be linked to, that's reported.
fn Rebuild.link(edit self, folder: Target, entry: Entry, replaces: Bool) -> Bool {
  other = @linkable.get(entry.first_name()) else return false
  is_linked = target.is_possible(() => folder.add_hard_link(entry.path, other, replaces))
  if not is_linked { @report_unlinked(entry) }
  is_linked
}

// Returns whether the entry was written, and names it as lost if it wasn't.
fn Rebuild.write(edit self, folder: Target, entry: Entry, replaces: Bool) -> Bool {
  folder.add(entry, replaces, block => @recover(block)) catch e {
    reason = match e {
      Lost(lost) => lost.reason
      io.Error(error) if target.is_about_one_name(error.reason) => error.unquoted()
      io.Error(error) => fail error
    }

    @report_lost(entry, reason)
    return false
  }

  @linkable[entry.first_name()] = entry.path
  true
}

// What's been rebuilt so far can't be linked to from the next folder.
pub fn Rebuild.leave_folder(edit self) { @linkable = Map() }

pub fn Rebuild.set_details(edit self, folder: Target, entry: Entry) {
  claim @problems() >= (old self).problems()
  claim if succeeds {
    (@problems() == (old self).problems()) == has_named_nothing()
  }

  missed = folder.set_details(entry)
  if missed.size > 0 { @report_inexact(entry, missed.join(", ")) }
}

fn Rebuild.report_lost(edit self, entry: Entry, reason: Str) {
  claim io.printed() == "lost: {@drive.title_of(entry.path)}: {reason}\n".bytes

  Console.print("lost: {@drive.title_of(entry.path)}: {reason}")
  @lost += 1
}

pub fn Rebuild.report_unlinked(edit self, entry: Entry) { @report_inexact(entry, "hard link") }

fn Rebuild.report_inexact(edit self, entry: Entry, missed: Str) {
  Console.print("inexact: {@drive.title_of(entry.path)}: couldn't restore its {missed}")
  @inexact += 1
}
