// The new folder that a drive is rebuilt in.
part reopening, torn

import file_details
import io
import system { FileTime, FsError, Stat }
import unix { FileControl, Metadata }
import ./contents { Block, BlockSize, Contents }
import ./recovery { Lost }
import ./report { Refusal, shown }
import ./sameness { Identity }
import ./trees { Entry, Tree }

// This folder is there for as long as the rebuild is incomplete, and holds the file being written.
pub const unfinished = ".spare-drive-unfinished"
const draft = "{unfinished}/draft"
const failed_sync = "{unfinished}/failed-sync"
const draft_mode = 0o600

// Returns a folder in the tree that holds an unfinished rebuild.
pub fn find_unfinished(tree: Tree) -> Str? {
  for entry in tree.entries {
    if entry.path == unfinished { return "" }
    if entry.path.strip_suffix("/{unfinished}") is some(folder) { return folder }
  }

  none
}

// No other run can write in the folder while this is held, unless its file system has no locks.
pub type Target {
  top: io.Folder,
  lock: io.Lock?,
  block_size: BlockSize,
  pub readonly was_unfinished: Bool,      // an earlier run had left its mark
  linked_outside: Set<Identity> = Set(),  // what was found here, but also has a name outside
}

pub type Purpose = spread | rebuild | resume

// The folder has to be empty, unless a rebuild is resumed there. It may be the top of a new file
// system.
pub fn refuse_unless_fit(top: io.Folder, purpose: Purpose) {
  if top.exists(unfinished) {
    advice = match purpose {
      :spread => "Empty it, and try again"
      :rebuild => "Add --resume to carry on with it"
      :resume => return
    }

    fail Refusal { message: "{shown(top.name)} holds an unfinished rebuild. {advice}" }
  }

  if top.list_names().any(name => name != "lost+found") {
    fail Refusal { message: "{shown(top.name)} isn't empty" }
  }
}

// Everything stays private until it has its mode.
pub fn Target.create(path: Path, block_size: BlockSize, purpose: Purpose) -> Target {
  top = io.Folder.open_or_create(path)
  refuse_unless_fit(top, purpose)
  lock: io.Lock? = top.lock(0s) catch e {
    if e.reason is :busy {
      fail Refusal { message: "{shown(top.name)} is in use by another run" }
    }

    none
  }

  // Another run may have come and gone before we had the lock.
  refuse_unless_fit(top, purpose)
  was_unfinished = top.exists(unfinished)
  top.make_folders(unfinished, mode: 0o700)

  // If modes can't be set here, that's reported when the recorded one is.
  file_details.set_metadata(top, mode: 0o700) catch io.Error {
    reason: :denied | :unsupported,
    ..,
  } {}

  Target { top, lock, block_size, was_unfinished }
}

fn is_zeros(bytes: [u8]) -> Bool { bytes.all(byte => byte == 0) }

pub fn Target.add(self, entry: Entry, replaces: Bool, find: fn(Block) -> List<u8> fails Lost) {
  // A file is only reported as added once it's been accepted, as the recorded file of that name.
  claim if succeeds and entry.kind is :file(file) {
    any Target.accept_draft(_, path, recorded, _) returned _ {
      path == entry.path and recorded == file.contents
    }
  }

  // Nor is a link or a pipe, until it's been made.
  claim if succeeds and entry.kind is :symlink(recorded) {
    any FileControl.any_link_in(target, _, _) returned made {
      target == recorded and made is not :failed(_)
    }
  }

  claim if succeeds and entry.kind is :pipe {
    any FileControl.make_pipe_in returned made { made is not :failed(_) }
  }

  // A file is only a draft until it's accepted.
  claim before io.Folder.create_new(_, name) { name == draft }
  claim never uses io.Folder.rename_new except [Target.accept_draft]

  match entry.kind {
    :folder => @top.make_folders(entry.path, mode: 0o700, durable: false)
    :file(file) => {
      @write_draft(file.contents.blocks, find)
      @accept_draft(entry.path, file.contents, replaces)
    }
    :symlink(target) => @top.with_parent(entry.path, (parent, name) => {
      made = FileControl.any_link_in(target, parent.handle, system.raw_name_bytes(name))
      if made is :failed(reason) { fail reason }
    })
    :pipe => @top.with_parent(entry.path, (parent, name) => {
      made = FileControl.make_pipe_in(parent.handle, system.raw_name_bytes(name), 0o600)
      if made is :failed(reason) { fail reason }
    })
    :special => fail Lost { reason: "sockets and devices aren't rebuilt" }
  }
}

pub fn Target.add_hard_link(self, path: Str, to: Str, replaces: Bool) {
  if not replaces { return file_details.make_hard_link_in(@top, to, path) }
  @top.remove(draft, durable: false)
  file_details.make_hard_link_in(@top, to, draft)
  @top.rename(draft, path, durable: false)
}

fn Target.write_draft(self, blocks: [Block], find: fn(Block) -> List<u8> fails Lost) {
  @top.remove(draft, durable: false)
  file = @top.create_new(draft, replacing: none, mode: draft_mode)
  var size = 0
  for block in blocks {
    bytes = find(block)

    // A block of zeros becomes a hole, so that a sparse file still fits.
    if not is_zeros(bytes) { file.write_at(size, bytes) }
    size += bytes.size
  }

  file.resize(size)
  file.close()
}

fn Target.accept_draft(self, path: Str, recorded: Contents, replaces: Bool) {
  // The file only gets its name if what was read back from it has the recorded checksum.
  claim before io.Folder.rename_new(_, from, to, _, _) {
    from == draft
      and to == path
      and last io.Folder.open(_, opened) returned _
      and opened == draft
      and last Contents.read returned found
      and found.checksum == recorded.checksum
  }

  claim if succeeds { io.Folder.rename_new returned _ }

  file = @top.open(draft)
  found = Contents.read(file, file.size(), @block_size)
  if found.checksum != recorded.checksum { fail Lost { reason: "it doesn't match its checksum" } }
  if replaces { @remove(path) }
  @top.rename_new(draft, path, durable: false)
}

// Returns what it wasn't able to set.
pub fn Target.set_details(self, entry: Entry) -> List<Text> {
  claim if succeeds and result.is_empty() { file_details.set_metadata never failed }

  // Whatever it doesn't name was read back as it's recorded. A link has no mode of its own.
  claim if succeeds and result.is_empty() {
    last file_details.metadata_in(_, path) returned some(found)
      and path == entry.path
      and (found.user, found.group, found.modified) == (entry.user, entry.group, entry.modified)
      and (entry.kind is :symlink(_) or found.mode == entry.mode)
  }

  // Its other name may be on a drive, or be anyone's.
  if not @linked_outside.is_empty()
      and @read_back(entry.path) is some(kept)
      and @linked_outside.has(Identity.of(kept)) {
    return missed_details(kept, entry, Attempt {})
  }

  attempt = @try_to_set_details(entry)
  missed_details(@read_back(entry.path), entry, attempt)
}

// What went wrong as an entry's details were set.
data Attempt {
  failed_owner: Bool = false,
  drops_set_id: Bool = false,
  failed_time: Bool = false,
  failed_mode: Bool = false,
}

fn Target.try_to_set_details(self, entry: Entry) -> Attempt {
  failed_owner = not is_possible(() => {
    file_details.set_metadata(@top, entry.path, user: entry.user, group: entry.group)
  })

  // The program would run as whoever rebuilt it.
  drops_set_id = entry.kind is :file(_)
    and (entry.mode & 0o6000) != 0
    and (failed_owner or not has_owner(@read_back(entry.path), entry))
  failed_time =
    not is_possible(() => file_details.set_metadata(@top, entry.path, modified: entry.modified))
  failed_mode = mode_for(entry, drops_set_id) is some(mode)
    and not is_possible(() => file_details.set_metadata(@top, entry.path, mode: mode))
  Attempt { failed_owner, drops_set_id, failed_time, failed_mode }
}

// A link has no mode of its own.
fn mode_for(entry: Entry, drops_set_id: Bool) -> Int? {
  if entry.kind is :symlink(_) { return none }
  if drops_set_id { entry.mode & 0o1777 } else { entry.mode }
}

// A file system may accept a change, and then round it or ignore it, so what's found counts too.
fn missed_details(found: Metadata?, entry: Entry, attempt: Attempt) -> List<Text> {
  var missed = List<Text>()
  if attempt.failed_owner or not has_owner(found, entry) { missed.push("owner") }
  if attempt.drops_set_id { missed.push("set-ID bits") }
  if attempt.failed_time or found?.modified != entry.modified { missed.push("time") }
  has_other_mode = mode_for(entry, attempt.drops_set_id) is some(mode) and found?.mode != mode
  if attempt.failed_mode or has_other_mode { missed.push("mode") }
  missed
}

fn Target.read_back(self, path: Str) -> Metadata? {
  file_details.metadata_in(@top, path) catch e {
    if is_about_one_name(e.reason) { none } else { fail e }
  }
}

fn has_owner(metadata: Metadata?, entry: Entry) -> Bool {
  metadata is some(found) and (found.user, found.group) == (entry.user, entry.group)
}

// Returns false if the change can't be made to this name.
pub fn is_possible(change: fn() fails io.Error) -> Bool {
  change() catch e {
    if is_about_one_name(e.reason) { return false } else { fail e }
  }

  true
}

// Other failures, such as a full disk, would go for the rest of the tree too.
pub fn is_about_one_name(reason: FsError) -> Bool {
  reason is :denied | :unsupported | :invalid | :too_large | :exists | :missing | :not_folder
    | :link | :not_empty
}

// Makes the tree durable, and only then marks it as complete, unless it's to stay unfinished.
pub fn Target.finish(self, stays_unfinished: Bool) {
  claim before io.Folder.remove_tree(_, _, _) { io.Folder.sync_tree returned _ }

  @sync_tree()
  @top.remove_tree(if stays_unfinished { draft } else { unfinished })
}

// What a failed sync has lost still reads back for a while, and no later sync saves it. So that's
// noted, if the disk will still take a note.
pub fn Target.sync_tree(self) {
  @top.sync_tree() catch e {
    @top.make_folders(failed_sync) catch _ {}
    fail e
  }
}

pub fn Target.sync_top(self) { @top.sync() }
