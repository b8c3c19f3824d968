# Reviews

## 2027-01-09, of b9cf053

**Tried with the built program, and found right:** about 2,500 random histories of edits, moves, links,
decay, rebuilds, resumes, spreads and retirements, each compared with the real tree; names that aren't
UTF-8, extreme times, odd modes and owners, and folders 1,500 deep; 120,000 names; updates killed at
random; parity and a catalog that are cut short or damaged; three updates, and three rebuilds, at once;
and links put in a folder's place before a resume. I saw no panic, and no rebuilt file with wrong
contents. **Not tried:** power cuts, FAT, NFS, a full disk, or a user other than root.

"The ticket's drives" are a, with index, manuals/gen and manuals/pump, and b, with maps, after one
update with 4 KiB blocks.

### Bugs, worst first

**1. Off the drives, `--resume` deletes work that was done after the rebuild stopped.** Each of these
ends with `… wasn't as recorded, so it's been removed` and exit 0. The user's version is gone.

- *A revised file is moved in.* Kill `rebuild spare a --into new` half way, and wait 65 s. `mv` a
  revision that was written yesterday over a rebuilt file, and resume. With `cp -p` or `mv`, a file
  keeps its older time. It's removed even if the recorded one then turns out to be `lost`.
- *The draft is cleared away.* Kill the same rebuild, wait 65 s, and append to a rebuilt file. Remove
  `new/.spare-drive-unfinished/draft`, as one might to free some room, and resume. If the draft is left
  there, the same edit does stop the run.
- *The lost drive's path gives an error, and another file is fetched first.* With the ticket's drives,
  where a link to itself stands in for a dead disk:

      rm -r a; ln -s a a
      spare-drive rebuild spare a --into new --only manuals         # stays unfinished
      sleep 65; echo "my notes" >> new/manuals/gen
      spare-drive rebuild spare a --into new --resume               # stops with 2, rightly
      spare-drive rebuild spare a --into new --resume --only index  # exits with 0
      spare-drive rebuild spare a --into new --resume               # removes the notes

The right answer is to stop with 2, and leave the file. README.md says that a resume "stops if you've
edited it since the rebuild stopped". In the last two, the file was also written over a minute after
the stop, which is the rule in NOTES.md.

**2. Part of a rebuild in a lost drive's place is marked as finished, if that place is a link to a
folder that the rebuild makes.** The next update then forgets the rest. With the ticket's drives:

    rm -r a; mkdir disk2; ln -s disk2/a a
    spare-drive rebuild spare a --into disk2/a --only manuals  # exits with 0, with no warning or mark
    spare-drive rebuild spare a --into disk2/a --resume        # "disk2/a isn't empty"
    spare-drive update spare                                   # exits with 0: "1 removed"
    spare-drive rebuild spare a --into out --only index        # "a/index isn't recorded"

So index is lost for good. The same happens without `--only`, if a file is `lost` because b/maps is away
for a while. The folder should stay unfinished, the update should stop with 2, and the resume should
bring index back, as NOTES.md and the ticket's cases 2 and 3 say. If disk2/a is made first, it does stay
unfinished, and the update stops.

**3. With small blocks, a rebuild takes a minute for each GiB that's new on another drive, if many small
files have also been removed there.** Use `--block-kib 4`, as README.md suggests smaller blocks for tiny
files. Drive a has one file of 6 bytes, and b has 10,000 of random sizes up to 4,000 bytes. Update, remove
b's first 4,000 files, add one of 3 GiB to b, lose a, and rebuild it. It took **178 s** to print
`0 rebuilt, 1 lost`. That answer is right, but should take seconds: `status` reads the same new file in
5 s, and without that file the rebuild takes 0.1 s. With 1 GiB it took 55 s, and a like case at the
default block size took 4 s.

### For the owner to decide
I saw each of these. They follow the ticket, README.md or NOTES.md, or fall between them, but could hurt.

**Resuming**
- **Off the drives, `--resume --only` finishes a half-done rebuild.** I killed a rebuild of 3,000 files,
  and fetched one urgent file that way. It exited with 0 and no warning, and `--resume` then refused the
  folder. After `relocate`, an update dropped about 1,200 files. Should it stay unfinished?
- **Off the drives, an edit within a minute of the stop is removed,** with a warning. NOTES.md asks about
  this, but README.md says that any edit since the stop is safe. Should such files be set aside instead?
- **A slip in the drive's name can still finish the wrong rebuild.** Let b also have a's manuals, at the
  same paths. After `rebuild spare a --into a --only manuals`, `rebuild spare b --into a --resume` exits
  with 0, and the next update forgets a/index. The right name can be refused, too: fetch just index, edit
  it and copy b/maps beside it, and a's resume says that it's a rebuild of drive b.
- **On a drive, a second resume undoes the emptying of a file with mode 600.** I emptied a fetched log
  65 s after the rebuild. One resume left it and named it. The same command again took it as torn, and
  put the old contents back without a word. That fits the rule for torn files, but not rule 7.
- **A resume undoes a `chmod` without a word,** so a fetched file that I'd made private was public again.
- **`--resume` accepts an unfinished spread's folder,** and fills it with the whole drive, past its room.

**Protection**
- **An update exits with 0, and drops the sound version,** if a file decays unnoticed and is renamed, if a
  damaged file is moved to another drive, or if a file is cut short while its time stays as recorded.
  README.md warns of the first two. `check` calls the third `changed`.
- **Half of a drive's files can vanish without stopping an update,** even with nearly all of its bytes.
- **Removing files from one drive costs files on another,** if that one fails before the next update.
- **Some things go unprotected without being named.** `check` says `everything is protected` with a file
  in the top lost+found. A rebuild drops extended attributes, and exits with 0. A drive with data is
  retired though its links and empty files have no copies.
