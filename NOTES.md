# Notes

## Open questions
- **Should a file that looks torn be left, if it was written long after the rebuild first stopped?** It is
  at first. But only the time on the folder's mark says when that was, and a later resume moves that time,
  as does removing the draft. A file with mode 600 that has been emptied is then rebuilt.
- **May a resume replace a file that holds just what's recorded?** It does in two cases, which rule 13
  leaves out: to link a copy that should be a hard link, and after a failed sync, when the file may not
  be on the disk.

## Rules that must always hold
1. After an update that exits with 0, any one drive comes back as it then was, with its names,
   links and modes, as long as the other drives still hold what they held then. That leaves out decay
   that no update has met: an update stays quick, and `check` finds silent decay.
2. I'm never handed a wrong file. A rebuilt file gets its name only if it matches its recorded
   checksum, and every file that I don't get back is named. A rebuild never gives me a removed
   file's contents under a new file's name.
3. Renaming a sound file never rewrites parity, even during an update.
4. A drive that suddenly appears empty stops the update before anything on the spare changes. No
   update goes on with more than half of a drive's files gone when its scan ends, unless I allowed it.
5. An update that's cut short, even by a power failure, never costs me a file that I haven't changed.
   That leaves out what only damaged parity covered, when `--repair` is cut short.
6. Damage on a drive never spreads into the parity that could repair it, within the limit below.
7. Nothing that's on my drives is ever changed or removed.
8. A drive is never retired while one of its recorded files has no sound copy on another drive.
9. A spread puts each recorded file in just one folder or names it, and gives no folder more than its
   room.
10. After a retirement that exits with 0, any one remaining drive comes back whole, as in rule 1.
11. A file that a resumed rebuild keeps isn't written again.
12. A resumed rebuild that's cut short can be resumed again. Once its mark is gone it's finished, and
    all that it can still lack is the top folder's own mode, owner and time.
13. In any folder, a resume never removes or writes over a file that a power cut couldn't have left. That
    leaves out a file that holds just what's recorded, and is replaced by the same: as a hard link, or
    after a failed sync.

## Other rules
- A file is damaged when it differs from the record for its own path, while its size and modification
  time are as recorded for that path. The recorded version stays protected, and `touch` accepts the
  new one as an edit. A file with several names is damaged under all of them.
- A file is also damaged if it has decayed and its folder alone was renamed, or if an update has named
  it as damaged and it's been renamed since.
- A sound file that's renamed onto the path of one with the same size and time is a rename, and isn't
  damage. That path is reported as changed.
- Any other file is recorded with what it really holds, even if a removed file had the same size, time
  and last name.
- **The limit:** a file that decays unnoticed, and is then itself renamed before an update has named
  it, can't be told from a new one, and is taken as new. So run `check` before renaming many files.
  The same goes for a damaged file that decays further and is renamed before the next update. But a
  file that's moved during an update's scan is still known, if the file system says when it was made.
- Renaming a folder counts as renaming a file in it if that file's mode, owner, times or links have
  also been set since the last update, or if the file system's times of change are too coarse to tell
  files apart, as on FAT.
- A spare from before damaged files' checksums were kept gets them at its next update. Until then, a
  renamed damaged file is known by its time of creation, and is taken as new if it has none.
- A recorded file is gone when neither its name nor its contents is on its drive. A drive also counts
  as empty when all of them are gone, and as nearly empty when more than half are, whatever new files
  it has. Each name counts once. Empty files, links and pipes only count as its files if it had no
  data, and folders never do.
- A file that's been cut to nothing is gone, though its name is still there.
- A folder, a link or a pipe that's moved between updates is counted as added and removed. It's only
  counted as moved if its drive's folders changed during the scan, and its time is as recorded.
- `status` and `check` list the changes on a drive that's nearly empty, but not on one that's empty.
- A drive whose folder is missing, or whose files have all been cut to nothing, counts as empty. A
  missing drive with nothing recorded only gets a warning.
- A file or folder that can't be read while the drives are scanned stops the whole update, since it
  would otherwise be taken as removed.
- A file or folder that's moved once within its drive during an update is never taken as removed, and
  keeps its parity, as does a damaged file's sound version. It's recorded at either place or both.
- If what's moved has taken another's name, and the scan hasn't found it anywhere else, the update
  stops before anything on the spare changes, and says that the drive changed. So it may if an older
  file is moved in from outside the drive, over another.
- A drive that's empty or nearly so when the scan of all the drives ends stops the update, as if it had
  been so from the start. What can't be read by then counts as gone.
- Otherwise, making, appending to or removing files during an update doesn't stop it. Where the file
  system doesn't say when a file was made, one that takes another's name only counts as moved if its
  time is a recorded one. A file that's made during the scan may be recorded by that update, or wait for
  the next.
- A new file that gets a removed file's inode during a scan is recorded with its own contents. Where the
  file system doesn't say when a file was made, the names of one that's edited during the scan may be
  recorded as separate files, until the next update.
- A file that changes or can't be read after the scan is named as damaged, and the update goes on. One
  that's only been moved is read from its new place.
- An update has Linux write new and changed files out to their drives before their parity is saved.
  If a drive reports an error in that, the update stops.
- Damaged parity that can still give back a damaged file is kept, even by `--repair`, and the update
  says so. The other blocks of that stripe may not be rebuildable until it's repaired, which any
  update does once the file is back.
- An update that's cut short keeps its finished batches. From the first of those on, the earlier
  versions of changed files are forgotten, even if their new versions aren't protected yet.
- Moving a file to another drive isn't a rename, and does rewrite parity. A damaged file is new
  there, and its sound version is dropped, so it should be rebuilt first.
- The folder lost+found at the top of a drive isn't protected. Other file systems that are mounted
  inside a drive are part of it.
- A drive can't overlap another drive or the spare. A drive's name has no slash.
- A second command on the same spare stops at once, unless both only read it.
- An incomplete rebuild has a folder named .spare-drive-unfinished at its top. An update refuses a
  drive that has one anywhere, and a rebuild only goes on in such a folder with `--resume`. Only one
  run writes in a folder at a time, if its file system has locks.
- A resumed rebuild keeps a file only if it reads it, and finds its recorded checksum. What it keeps
  gets its recorded mode, owner and time. It leaves alone whatever has a name that isn't recorded.
- A kept file, link or pipe that has a name outside the folder when the resume starts keeps its mode,
  owner and time. If they aren't as recorded, each of its recorded names is `inexact`.
- In any folder, a resume leaves whatever differs from the record, whenever it was written, names the
  recorded one as lost, and rebuilds the rest. It only replaces what a power cut could have left, within
  the limit in README.md.
- Names of one file that are found as separate copies are linked again, or else are `inexact`.
- Once a disk has failed to sync a rebuild, no file in that folder is kept, since it may read well and
  yet not be on the disk.
- A name that's only now been linked to a kept file doesn't count as `already there`.
- Wherever it is, an unfinished folder is only finished by a resume without `--only` that leaves out
  nothing that the spare protects. Otherwise it stays unfinished, and says so. In a new or empty
  folder, `--resume` is an ordinary rebuild.
- `--resume` refuses a folder that has another drive's files, and none that's only this drive's.
- A rebuild onto the lost drive's own place stays unfinished if it leaves out anything that the spare
  protects, as lost or by `--only`. It says so, and removing that folder accepts the loss. That place
  is any folder on a drive that's empty or nearly so, apart from what's in that folder.
- If a lost drive's path has a link that leads nowhere yet, its place is where that would lead. That goes
  for a spread too, which refuses a folder there.
- If parity can't give a block, a rebuild takes it from any drive with a good copy, even the lost one.
- An owner, mode, time or hard link that can't be restored is named as `inexact`, and the file is
  kept. A file whose owner can't be restored loses its set-ID bits.
- A spread checks every `--into` folder, even one that gets nothing. One that has only lost+found is
  empty, and a link that leads nowhere is refused.
- A room's K, M or G is a capital, and can't be left out. Free space is what a user other than root
  may write. A file system that doesn't say how much it has needs `--room`.
- Every folder of a spread is an unfinished rebuild until all are written, and then none is, even if
  files were lost. A split folder that can't be made in one of them counts as lost.
- When a spread parts the names of one file, the first folder that gets it has the original. Each later
  one has a copy, which is named once as `inexact`, by its first name there.
- Only the sizes of a spread's pieces have thousands separators. Its last line is as `rebuild` prints it.
- A retirement goes through if the update names a damaged file, and exits with 1, unless a retired file
  is left with no sound copy. A stripe that can't be rewritten is kept, and takes the retired drive's
  block from its copy, so the damaged file can still be rebuilt. That stripe's files are named as
  unprotected, since the copy may be on their own drive.
- If a retiring drive had no data, an empty file's copy is any empty file, a link's is a link with the
  same target, and a pipe's is any pipe. A file that's damaged on its own drive is nobody's copy.
- A copy that turns out to be unsound is named as damaged, if another lets the retirement go on. One
  that goes bad before its parity is written stops the update before its last save, unless there's
  another, and the drive isn't retired.
- A drive is only retired by the update's last save, and the drives' lines are printed after that. If
  it's cut short, the drive is still known, and its files are rebuilt from parity or from their copies.
- A retiring drive is taken to be where it was recorded, and the update stops if the spare or another
  drive overlaps that place.
- An option that takes one value, such as `--retire`, is refused with 2 if it's given twice.
- In a report, a control character, a backslash or a byte that isn't UTF-8 is written as `\xNN`.
