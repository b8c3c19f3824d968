// Looks into a folder that holds an unfinished rebuild, for the run that resumes it.
part of target

// Opens the folder only to read it. Returns none unless it holds an unfinished rebuild.
pub fn Target.inspect(path: Path, block_size: BlockSize) -> Target? {
  top = io.Folder.open_to_read(path) catch io.Error { reason: :missing, .. } { return none }
  if not top.exists(unfinished) { return none }
  Target { top, lock: none, block_size, was_unfinished: true }
}

// Gets ready to read and keep these entries, whose recorded modes may keep us out. Returns all
// that's in the folder.
pub fn Target.reopen(edit self, entries: [read Entry]) -> Map<Text, Stat> {
  var folders = Set<Str>()
  for entry in entries {
    if entry.kind is :folder { folders.add(entry.path) }
  }

  listed = @list(before_entering: path => if folders.has(path) { @try_to_set_mode(path, 0o700) })
  @linked_outside = @find_outside_links(entries, listed)
  for entry in entries {
    if listed.has(entry.path) and @needs_readable_mode(entry) {
      @try_to_set_mode(entry.path, draft_mode)
    }
  }

  listed
}

fn Target.list(self, before_entering: fn(Str) fails io.Error) -> Map<Text, Stat> {
  found = @top.walk(
    "",
    path => {
      before_entering(path)
      true
    },
    (_, e) => if not is_about_one_name(e.reason) { fail e },
  )

  Map.of(found, entry => (copy entry.name, entry.stat))
}

// Returns those of the entries that have more names than were listed.
fn Target.find_outside_links(
  self,
  entries: [read Entry],
  listed: Map<Text, Stat>,
) -> Set<Identity> {
  var name_counts = Map<Identity, Int>(), outside = Set<Identity>()
  for _, stat in listed { name_counts.increment(Identity.of_stat(stat)) }
  for entry in entries {
    if not listed.has(entry.path) { continue }
    found = @read_back(entry.path) else continue
    identity = Identity.of(found)
    if found.kind is not :folder and found.links > (name_counts.get(identity) else 0) {
      outside.add(identity)
    }
  }

  outside
}

// A rebuild has given the file a mode that keeps its owner out, and it has no name outside.
fn Target.needs_readable_mode(self, entry: Entry) -> Bool {
  (entry.mode & 0o400) == 0
    and @read_back(entry.path) is some(found)
    and found.kind is :file
    and found.modified == entry.modified
    and not @linked_outside.has(Identity.of(found))
}

fn Target.try_to_set_mode(self, path: Str, mode: Int) {
  _ = is_possible(() => file_details.set_metadata(@top, path, mode: mode))
}

// Returns whether the entry is there as it's recorded, leaving aside its mode, owner and time.
pub fn Target.holds(self, entry: Entry) -> Bool {
  // A file is only there if what was read from its name has the recorded checksum.
  claim if succeeds and result and entry.kind is :file(file) {
    last io.Folder.open(_, opened) returned _
      and opened == entry.path
      and last Contents.read returned contents
      and contents.checksum == file.contents.checksum
  }

  found = @read_back(entry.path) else return false
  match entry.kind {
    :folder => found.kind is :folder
    :file(file) => found.kind is :file
      and found.size == file.contents.size
      and @has_contents(entry.path, file.contents)
    :symlink(target) =>
      found.kind is :link and file_details.link_target_in(@top, entry.path) == target
    :pipe => found.kind is :pipe
    :special => false
  }
}

fn Target.has_contents(self, path: Str, recorded: Contents) -> Bool {
  file = @top.open(path) catch io.Error { reason: :denied, .. } { return false }
  Contents.read(file, file.size(), @block_size).checksum == recorded.checksum
}

pub fn Target.remove(self, path: Str) { @top.remove(path, durable: false) }

pub fn Target.has_failed_to_sync(self) -> Bool { @top.exists(failed_sync) }
