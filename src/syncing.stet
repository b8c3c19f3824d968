// Has Linux write a drive's new files out, before an update puts them in the parity.
import io
import ./locations
import ./trees { Drive, folder_of }
import ./whereabouts { Whereabouts }

// Makes the files with new blocks durable, with their names. If a power cut undid one after it had
// gone into the parity, the other blocks of its stripes couldn't be rebuilt.
pub fn sync_new_blocks(was: Drive, now: Drive) {
  claim never uses files except [files.read, io.Folder.sync]

  recorded = was.tree.blocks()
  var files = List<Text>()
  for entry in now.tree.entries {
    if not entry.blocks().all(block => recorded.has(block)) { files.push(entry.path) }
  }

  sync_with_folders(now, files)
  var whereabouts = Whereabouts(now)
  sync_with_folders(now, files.filter_map(path => whereabouts.moved_to(path)))
}

fn sync_with_folders(drive: Drive, files: [Text]) {
  var paths = Set<Str>()
  for file in files {
    var path: Str = file
    while not paths.has(path) {
      paths.add(path)
      path = folder_of(path)
    }
  }

  for path in paths {
    // A disc has nothing to sync, and a file that's gone since the scan is named when it's read.
    locations.open(drive).sync(path) catch e {
      if e.reason is :other | :full | :too_many | :busy | :canceled { fail e }
    }
  }
}
