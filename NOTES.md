# Notes

## Open questions
- **A file's contents changed, but its size and modification time didn't.** Is that decay or an edit?
  The spec doesn't say, and the two can look alike. It's taken as damage, since that loses nothing:
  the recorded version stays protected, and the file is named. `touch` accepts it as an edit.
- **How empty is "empty"?** A mount point with a few stray files in it is as dangerous as a bare one.
  So a drive also counts as empty when none of its recorded files is left, by name or by contents.

## Rules that must always hold
1. If I lose one drive, I get back everything that was on it at the last update, with its names,
   links and modes, as long as the other drives still hold what they held then.
2. I'm never handed a wrong file. A rebuilt file gets its name only if it matches its recorded
   checksum, and every file that I don't get back is named.
3. Renaming a file never rewrites parity.
4. A drive that suddenly appears empty stops the update before anything on the spare changes.
5. An update that's cut short, even by a power failure, never costs me a file that I haven't changed.
6. Damage on a drive never spreads into the parity that could repair it.
7. Nothing that's on my drives is ever changed or removed.
