// Answers "is this the same file?"
import system { Stat }
import unix { Metadata }

// Two names with one identity at the same moment are of the same file.
pub data Identity { device: Int, inode: Int }

pub fn Identity.of(found: Metadata) -> Identity {
  Identity { device: found.device, inode: found.inode }
}

pub fn Identity.of_stat(found: Stat) -> Identity {
  Identity { device: found.device, inode: found.inode }
}
