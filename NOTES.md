# Notes

## Open questions
- **A file's contents changed, but its size and modification time didn't.** Is that decay or an edit?
  The spec doesn't say, and the two can look alike. It's taken as damage, since that loses nothing:
  the recorded version stays protected, and the file is named. `touch` accepts it as an edit.
- **How empty is "empty"?** A mount point with a few stray files in it is as dangerous as a bare one.
  So a drive also counts as empty when none of its recorded files is left, by name or by contents.

## Rules that must always hold
1. If I lose one drive, I get back everything that was on it at the last update, with its names,
   links and modes, as long as the other drives still hold what they held then.
2. I'm never handed a wrong file. A rebuilt file gets its name only if it matches its recorded
   checksum, and every file that I don't get back is named.
3. Renaming a file never rewrites parity.
4. A drive that suddenly appears empty stops the update before anything on the spare changes.
5. An update that's cut short, even by a power failure, never costs me a file that I haven't changed.
6. Damage on a drive never spreads into the parity that could repair it.
7. Nothing that's on my drives is ever changed or removed.

## Other rules
- A drive whose folder is missing, or whose files have all been cut to nothing, counts as empty.
- A file or folder that can't be read while the drives are scanned stops the whole update, since it
  would otherwise be taken as removed.
- A file that changes or can't be read after that scan is named as damaged, and the update goes on.
- An update that's cut short keeps its finished batches. From the first of those on, the earlier
  versions of changed files are forgotten, even if their new versions aren't protected yet.
- Moving a file to another drive isn't a rename, and does rewrite parity.
- The folder lost+found at the top of a drive isn't protected. Other file systems that are mounted
  inside a drive are part of it.
- A drive can't overlap another drive or the spare. A drive's name has no slash.
- A second command on the same spare stops at once, unless both only read it.
- An incomplete rebuild has a folder named .spare-drive-unfinished at its top. An update refuses a
  drive that has one, and a rebuild doesn't resume: the folder has to be emptied first.
- If parity can't give a block, a rebuild takes it from any drive with a good copy, even the lost one.
- An owner, mode, time or hard link that can't be restored is named as `inexact`, and the file is
  kept. A file whose owner can't be restored loses its set-ID bits.
- In a report, a control character, a backslash or a byte that isn't UTF-8 is written as `\xNN`.
