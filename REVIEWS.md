# Reviews

## 2027-01-09, of b9cf053

**Tried with the built program, and found right:** about 2,500 random histories of edits, moves, links,
decay, rebuilds, resumes, spreads and retirements, each compared with the real tree; names that aren't
UTF-8, extreme times, odd modes and owners, and folders 1,500 deep; 120,000 names; updates killed at
random; parity and a catalog that are cut short or damaged; three updates, and three rebuilds, at once;
and links put in a folder's place before a resume. I saw no panic, and no rebuilt file with wrong
contents. **Not tried:** power cuts, FAT, NFS, a full disk, or a user other than root.

"The ticket's drives" are a, with index, manuals/gen and manuals/pump, and b, with maps, after one
update with 4 KiB blocks.

### Bugs, worst first

**1. Off the drives, `--resume` deletes work that was done after the rebuild stopped.** Each of these
ends with `… wasn't as recorded, so it's been removed` and exit 0. The user's version is gone.

- *A revised file is moved in.* Kill `rebuild spare a --into new` half way, and wait 65 s. `mv` a
  revision that was written yesterday over a rebuilt file, and resume. With `cp -p` or `mv`, a file
  keeps its older time. It's removed even if the recorded one then turns out to be `lost`.
- *The draft is cleared away.* Kill the same rebuild, wait 65 s, and append to a rebuilt file. Remove
  `new/.spare-drive-unfinished/draft`, as one might to free some room, and resume. If the draft is left
  there, the same edit does stop the run.
- *The lost drive's path gives an error, and another file is fetched first.* With the ticket's drives,
  where a link to itself stands in for a dead disk:

      rm -r a; ln -s a a
      spare-drive rebuild spare a --into new --only manuals         # stays unfinished
      sleep 65; echo "my notes" >> new/manuals/gen
      spare-drive rebuild spare a --into new --resume               # stops with 2, rightly
      spare-drive rebuild spare a --into new --resume --only index  # exits with 0
      spare-drive rebuild spare a --into new --resume               # removes the notes

The right answer is to stop with 2, and leave the file. README.md says that a resume "stops if you've
edited it since the rebuild stopped". In the last two, the file was also written over a minute after
the stop, which is the rule in NOTES.md.

**2. Part of a rebuild in a lost drive's place is marked as finished, if that place is a link to a
folder that the rebuild makes.** The next update then forgets the rest. With the ticket's drives:

    rm -r a; mkdir disk2; ln -s disk2/a a
    spare-drive rebuild spare a --into disk2/a --only manuals  # exits with 0, with no warning or mark
    spare-drive rebuild spare a --into disk2/a --resume        # "disk2/a isn't empty"
    spare-drive update spare                                   # exits with 0: "1 removed"
    spare-drive rebuild spare a --into out --only index        # "a/index isn't recorded"

So index is lost for good. The same happens without `--only`, if a file is `lost` because b/maps is away
for a while. The folder should stay unfinished, the update should stop with 2, and the resume should
bring index back, as NOTES.md and the ticket's cases 2 and 3 say. If disk2/a is made first, it does stay
unfinished, and the update stops.

**3. With small blocks, a rebuild takes a minute for each GiB that's new on another drive, if many small
files have also been removed there.** Use `--block-kib 4`, as README.md suggests smaller blocks for tiny
files. Drive a has one file of 6 bytes, and b has 10,000 of random sizes up to 4,000 bytes. Update, remove
b's first 4,000 files, add one of 3 GiB to b, lose a, and rebuild it. It took **178 s** to print
`0 rebuilt, 1 lost`. That answer is right, but should take seconds: `status` reads the same new file in
5 s, and without that file the rebuild takes 0.1 s. With 1 GiB it took 55 s, and a like case at the
default block size took 4 s.

### For the owner to decide
I saw each of these. They follow the ticket, README.md or NOTES.md, or fall between them, but could hurt.

**Resuming**
- **Off the drives, `--resume --only` finishes a half-done rebuild.** I killed a rebuild of 3,000 files,
  and fetched one urgent file that way. It exited with 0 and no warning, and `--resume` then refused the
  folder. After `relocate`, an update dropped about 1,200 files. Should it stay unfinished?
- **Off the drives, an edit within a minute of the stop is removed,** with a warning. NOTES.md asks about
  this, but README.md says that any edit since the stop is safe. Should such files be set aside instead?
- **A slip in the drive's name can still finish the wrong rebuild.** Let b also have a's manuals, at the
  same paths. After `rebuild spare a --into a --only manuals`, `rebuild spare b --into a --resume` exits
  with 0, and the next update forgets a/index. The right name can be refused, too: fetch just index, edit
  it and copy b/maps beside it, and a's resume says that it's a rebuild of drive b.
- **On a drive, a second resume undoes the emptying of a file with mode 600.** I emptied a fetched log
  65 s after the rebuild. One resume left it and named it. The same command again took it as torn, and
  put the old contents back without a word. That fits the rule for torn files, but not rule 7.
- **A resume undoes a `chmod` without a word,** so a fetched file that I'd made private was public again.
- **`--resume` accepts an unfinished spread's folder,** and fills it with the whole drive, past its room.

**Protection**
- **An update exits with 0, and drops the sound version,** if a file decays unnoticed and is renamed, if a
  damaged file is moved to another drive, or if a file is cut short while its time stays as recorded.
  README.md warns of the first two. `check` calls the third `changed`.
- **Half of a drive's files can vanish without stopping an update,** even with nearly all of its bytes.
- **Removing files from one drive costs files on another,** if that one fails before the next update.
- **Some things go unprotected without being named.** `check` says `everything is protected` with a file
  in the top lost+found. A rebuild drops extended attributes, and exits with 0. A drive with data is
  retired though its links and empty files have no copies.

## 2027-01-09, a second review, of 777d6b7

The code is the same as above, so I looked elsewhere: at drives that change during an update, at failing
system calls, and at drives with many hard links.

**Tried with the built program, on ext4, and found right:** 120 updates while files or folders were being
moved, each followed by a rebuild; 300 while files, folders and links were made and removed, of which
none stopped; about 3,000 updates and rebuilds with a disk error or "no space" put into one system call
by `strace`, or into all from there on; root with its capabilities dropped, in place of an ordinary user;
paths of 6,000 bytes; arguments that aren't UTF-8; a pipe in a needed file's place; and 10,000 `--only`s.
I saw no panic. **Not tried:** power cuts, FAT, NFS, a disk that's really full, or a real second user.

Bugs 1 and 2 start from this. The large file only keeps the scan busy for a few seconds.

    mkdir -p a/archive a/records b; echo maps > b/maps; truncate -s 2G a/film
    first() { spare-drive init spare; for d in a b; do spare-drive add spare $d $d; done
              spare-drive update spare; touch a/film; }

### Bugs, worst first

**1. A new file is rebuilt with a removed file's contents, with exit 0.** It takes a file with two names
that's removed during an update's scan, and a new one with two names that's made later in that scan.

    echo "old notes" > a/archive/old; ln a/archive/old a/archive/old2; first
    spare-drive update spare & sleep 1
    rm a/archive/*; echo "Diesel: 40 drums" > a/records/fuel; ln a/records/fuel a/records/fuel2
    wait                                                   # exits with 0: "2 added"
    mv a away
    spare-drive rebuild spare a --into new --only records  # exits with 0: "3 rebuilt, 0 lost"
    cat new/records/fuel                                   # old notes

It happened in four runs of four. ext4 gives fuel the inode number that old had. fuel should come back
with its own contents, or not be recorded yet. Rule 2 says that "a rebuild never gives me a removed file's
contents under a new file's name". If the drive lasts until the next update, that one puts it right.

**2. A drive that's wiped during the scan doesn't stop the update, which forgets part of it.**

    for n in $(seq 60); do echo old $n > a/archive/$n; done
    for n in $(seq 40); do echo new $n > a/records/$n; done; first
    spare-drive update spare & sleep 1
    rm -r a/*; wait                         # exits with 0: "1 changed, 0 moved, 41 removed"
    spare-drive update spare                # stops: "appears empty … it can still be rebuilt"
    spare-drive rebuild spare a --into new  # exits with 0: "62 rebuilt, 0 lost", but has no records

It happened in three runs of three. The 40 records are lost for good, and nothing names them. The drive
was empty for seconds before the scan ended, so the update should stop with 2 and leave the spare as it
was. SPEC.md and rule 4 both say that a drive which suddenly appears empty stops the update.

**3. A file with many hard links can take minutes to be named as lost or damaged.** Drive a has one random
file of 1 GiB under 100 names, as in daily snapshots. Drive b has big, of 1,023 MiB, and last, of 1 MiB.
Update, and lose a. Its rebuild takes 7 s. Remove b/last, and it takes **347 s** to print `100 rebuilt,
100 lost`. That answer is right, but it's one file, and should take no longer than getting it back.
Likewise, an update that met one silently decayed byte in a file of 256 MiB with 100 names took 58 s,
where `check` named them all in 1 s.

**4. A needed file that has grown isn't found if it's put back on another drive.** Drives a, b and c have
index, log and x, of 1,000 random bytes each. Update with 4 KiB blocks, append a line to b/log, take it off
b, and lose a. The rebuild says that index `needs b/log`. Put that file back as c/log, and a new rebuild
says the same. It should bring index back, since README.md says that appending does no harm, and to put
the file "back anywhere on the drives". Under any name on b, it does work.

### For the owner to decide
I saw each of these, and none is in the list above.

- **Off the drives, a loose cable finishes a rebuild.** I took b away part way through. It printed
  `95 rebuilt, 205 lost`, and with b back, `--resume` said that the folder `isn't empty`. So all the
  reading has to be done again. Should a rebuild that lost files stay unfinished?
- **While a dead drive's path gives an error, `add`, `status`, `update --allow-empty` and the `relocate` of
  any other drive all stop.** So if b has a new mount point too, a's files are `lost`. It helps to
  relocate a to an empty folder first, but nothing says so. A link to itself stood in for the dead disk.
- **An update that's cut short can cost all of a file that was only appended to.** I added a line to a log,
  and a large new file beside it. The update stopped for lack of room, the drive was lost, and no version
  of the log came back. NOTES.md allows this, but README.md calls an update "safe to interrupt".
- **A file that's been named as damaged is accepted after a copy that rounds times.** I copied its drive
  with plain `tar`, which keeps whole seconds, and relocated it. The update exited with 0, and dropped the
  sound version.
- **A damaged file leaves others unprotected without naming them.** `update` and `check` only named
  a/index. When b failed, a file that shared its parity was lost.
- **Retiring a drive that still works overlooks what's new on it.** A file that was added since the last
  update had no copy, and nor had an edit. It printed `a: retired`, and exited with 0.
- **A resume that stops for an edit leaves the rebuilt folders with mode 700,** so other people can no
  longer read the manuals that were fetched.
- **`--batch 1`, which README.md advises for a full spare, is very slow.** With 30,000 files and 4 KiB
  blocks, protecting 8 MiB more took 85 s, against 0.8 s without it.
- **Memory grows with each hard link to a large file.** One file of 1 GiB with 365 names took 160 MB, and
  30 MB for each catalog. README.md's figures suggest about 2 MB, unless each name's blocks are counted.
