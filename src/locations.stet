// Where the drives are. No other module may make a path from what the catalog says.
import cli
import file_details
import io
import system
import ./trees { Drive, folder_of, last_name }

// The operator named this folder, when the drive was added.
pub fn path_of(drive: Drive) -> Path { system.any_path(drive.folder) }

pub fn open(drive: Drive) -> io.Folder { io.Folder.open_to_read(path_of(drive)) }

// Opens a folder that the operator named, or if it's new, the one that it would be made in.
pub fn open_nearest(folder: cli.File) -> io.Folder {
  var place = folder.text()
  while place != "" {
    path = system.any_path(place)
    if io.stat_no_follow(path) is not none { return io.Folder.open_to_read(path) }
    place = folder_of(place)
  }

  io.Folder.open_to_read(if folder.text().starts_with("/") { "/" } else { "." })
}

// Returns where the drive would be, once the folders that its path leads to were made. Otherwise a
// link that leads nowhere yet would be compared with other paths by its own name.
pub fn place_of(drive: Drive) -> Path { system.any_path(follow_dead_links(drive.folder)) }

// The path is absolute. This ends, since `stat` fails for links that form a loop.
fn follow_dead_links(place: Str) -> Text {
  path = system.any_path(place)
  if place == "" or io.stat(path) is not none { return place }
  if not io.exists(path) {
    return "{follow_dead_links(folder_of(place))}/{last_name(place)}"
  }

  link = system.decode_file_name(file_details.link_target(path))
  start = if link.starts_with("/") { "" } else { folder_of(place) }
  names = link.split('/').filter(name => name != "" and name != ".")
  follow_dead_links("{start}/{names.join("/")}")
}
