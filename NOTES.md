# Notes

## Rules that must always hold
1. After an update that exits with 0, any one drive comes back as it then was, with its names,
   links and modes, as long as the other drives still hold what they held then. That leaves out decay
   that no update has met: an update stays quick, and `check` finds silent decay.
2. I'm never handed a wrong file. A rebuilt file gets its name only if it matches its recorded
   checksum, and every file that I don't get back is named. A rebuild never gives me a removed
   file's contents under a new file's name.
3. Renaming a sound file never rewrites parity, even during an update.
4. A drive that suddenly appears empty stops the update before anything on the spare changes. No
   update goes on with more than half of a drive's files gone when its scan ends, unless I allowed it.
5. An update that's cut short, even by a power failure, never costs me a file that I haven't changed.
   That leaves out what only damaged parity covered, when `--repair` is cut short.
6. Damage on a drive never spreads into the parity that could repair it, within the limits in README.md.
7. Nothing that's on my drives is ever changed or removed.
8. A drive is never retired while one of its recorded files has no sound copy on another drive.
9. A spread puts each recorded file in just one folder or names it, and gives no folder more than its
   room.
10. After a retirement that exits with 0, any one remaining drive comes back whole, as in rule 1.
11. A file that a resumed rebuild keeps isn't written again.
12. A resumed rebuild that's cut short can be resumed again. Once its mark is gone it's finished, and
    all that it can still lack is the top folder's own mode, owner and time.
13. In any folder, a resume never removes or writes over a file that a power cut couldn't have left. That
    leaves out a file that holds just what's recorded, and is replaced by the same: as a hard link, or
    after a failed sync.

## Other rules
These are the ones that neither SPEC.md nor README.md gives.

### Every command
- A drive's name has no slash. A drive can't overlap another drive or the spare, and a retiring one is
  taken to be where it was recorded. Other file systems that are mounted inside a drive are part of it.
- A second command on the same spare stops at once, unless both only read it. Only one run writes in a
  rebuild's folder at a time, if its file system has locks.
- An option that takes one value, such as `--retire`, is refused with 2 if it's given twice.
- In a report, a control character, a backslash or a byte that isn't UTF-8 is written as `\xNN`.

### Updating
- A file or folder that can't be read during the scan stops the whole update, since it would otherwise be
  taken as removed. A file that changes or can't be read after the scan is named as damaged, and the
  update goes on. One that's only been moved is read from its new place.
- An update has Linux write new and changed files out to their drives before their parity is saved. If a
  drive reports an error in that, the update stops.
- Moving a file to another drive isn't a rename, and does rewrite parity. A folder, a link or a pipe
  that's moved is counted as added and removed, unless its drive's folders changed during the scan, and
  its time is as recorded.
- A file that's made during the scan may be recorded by that update, or wait for the next.
- An update says that a drive changed, and stops before anything on the spare changes, if something older
  than the scan has taken another's name and wasn't found anywhere else. It may have come from outside
  the drive.
- Where the file system doesn't say when a file was made, one that takes another's name only counts as
  older if its time is a recorded one. There, the names of a file that's edited during the scan may be
  recorded as separate files, until the next update.

### Empty drives
- Each name of a file counts once, and new files and folders don't count. A file is also gone if it's been
  cut to nothing, if its drive's folder is missing, or if it can't be read when the scans have ended.
- `status` and `check` list no changes on a drive that's wholly empty.

### Damage
- A file with several names is damaged under all of them.
- A path is reported as changed when a sound file with the same size and time is renamed onto it.
- Renaming a folder counts as renaming a file in it if that file's mode, owner, times or links have also
  been set since the last update.
- A decayed file that's moved during an update's scan is still known, if the file system says when it was
  made. So is a renamed damaged file on a spare from before damaged files' checksums were kept, until the
  next update adds them.
- Damaged parity that can still give back a damaged file is kept, even by `--repair`, and the update says
  so. The other blocks of that stripe may not be rebuildable until it's repaired, which any update does
  once the file is back.

### Rebuilding and resuming
- If parity can't give a block, a rebuild takes it from any drive with a good copy, even the lost one.
- A file is kept if its owner, mode, time or hard link can't be restored, and is named as `inexact`. Without
  its owner, it loses its set-ID bits.
- A lost drive's place is any folder on a drive that's empty or nearly so, apart from what's in that folder.
  If the drive's path has a link that leads nowhere yet, its place is where that would lead.
- A folder that stays unfinished gets a warning. In a new or empty folder, `--resume` is an ordinary rebuild.
- A resume links names of one file that it finds as separate copies, or else they're `inexact`. A name that
  was missing, and is linked to a kept file, doesn't count as `already there`.
- A kept file, link or pipe is held to have a name outside the folder if it has one when the resume starts.
  If its details differ, each of its recorded names is `inexact`.
- Once a disk has failed to sync a rebuild, no file in that folder is kept, since it may read well and yet
  not be on the disk.

### Spreading
- A spread checks every `--into` folder, even one that gets nothing. One that has only lost+found is empty.
  It refuses a link that leads nowhere, and a folder where the lost drive's path leads or would lead.
- A room's K, M or G is a capital, and can't be left out. Free space is what a user other than root may
  write. A file system that doesn't say how much it has needs `--room`.
- Every folder of a spread is an unfinished rebuild until all are written, and then none is, even if files
  were lost. A split folder that can't be made in one of them counts as lost.
- When a spread parts the names of one file, the first folder that gets it has the original. Each later one
  has a copy, which is named once as `inexact`, by its first name there.
- Only the sizes of a spread's pieces have thousands separators. Its last line is as `rebuild` prints it.

### Retiring
- If a retiring drive had no data, an empty file's copy is any empty file, a link's is a link with the same
  target, and a pipe's is any pipe.
- A file that's damaged on its own drive is nobody's copy. A copy that turns out to be unsound, even as its
  parity is written, stops the retirement unless there's another. If there is, it's named as damaged.
- A stripe that can't be rewritten, because of a damaged file, is kept, and takes the retired drive's block
  from its copy. That stripe's files are named as unprotected, since the copy may be on their own drive.
- The drives' lines are only printed after the update's last save, which is what retires the drive.
