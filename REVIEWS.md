# Reviews

## 2027-01-09, of de0c5e2
I ran the built program on ext4, with the real tar, zip and cp. It was as root, so permissions and
other users' folders weren't tried. Apart from the bugs below, these went as they should:

- 700 random trees, each lifted into a folder inside, beside or above the project and then undone.
- Many spellings of `--into`, and a destination that the spill made or that's on another disk.
- Names that aren't UTF-8, have control characters or are 255 bytes long; hard links, pipes and
  extreme dates.
- Encrypted archives and ones cut inside a file, a kill in mid-lift, two lifts or undos at once, and
  changes to either folder while the question waits.
- 30,000 files in as many folders (11 s to lift, 9 s to undo), and 5,000 restores (1.3 s).

Below, game/, store/ and icons.tar are as in the ticket's cases, and a few seconds pass between steps.

### Bugs, worst first
**1. A backup of a project inside another is taken for the outer one, and nothing is restored.**
game/ has rules.md and README.md. Later I make game/expansion/, with its own rules.md and README.md,
and run `cp -a game/expansion old`. icons.tar also has a README.md, and I unpack it into
game/expansion/. Then:

    unspill lift game/expansion/bow.png --bundle icons.tar --backup old

- Right: my README.md is restored from old/, an exact copy of the folder that was spilled into, or
  else the backup is refused as unclear. By rule 9 in NOTES.md, that path must still have a file.
- Seen: "The backup is of …/game/", no question, "Restored 0 files" and exit 0.
  game/expansion/README.md is gone. The warning that it was possibly overwritten, which is given with
  no backup, is gone too, so nothing says that I lost a file. `show` makes the same choice with
  `--in game/expansion` and a tar whose top folder is expansion/.

**2. With two slashes at its end, `--into` lifts into the folder above the one that I named.** A
script gives that with `--into "$dir/"`, if `dir` already ends in a slash. store/icons doesn't exist:

    unspill lift game/bow.png --bundle icons.tar --into store/icons//

- Right: the files go to a new, private store/icons/, as they do with one slash, or it's refused.
  The ticket's rule 1 says that each moved file is in the folder that I named.
- Seen: no question, "Moved 4 files to …/store//" and exit 0. The bundle now mingles with my files in
  store/ and store/art/, and there's no store/icons/. `--into fresh//` spills it into the current
  folder. `--into store/notes.txt//`, which isn't a folder and should be refused with 2 before the
  question, also lifts into store/. The printed undo does put it back. A folder that exists is fine.

**3. A backup made of hard links hides an overwrite.** game/ has my README.md, and I take a snapshot
with `cp -al game old`. The bundle's folder icons/ has another README.md. `cp -r icons/. game` writes
into mine, and so into the snapshot's, which is the same file. Then:

    unspill lift game/bow.png --bundle icons --backup old

- Right: README.md is listed as probably overwritten, as it is without `--backup`. The spec asks for
  that list, and a second name for the very same file can't show what I had before.
- Seen: README.md isn't mentioned at all, and the exit code is 0. It has the bundle's contents.

### For the owner to decide
README.md or NOTES.md allows each of these. I tried them, and they could hurt.

- **The record travels with copies of your folder.** It now lies in your project for as long as you
  keep the icons there. After a lift into game/assets/icons and `cp -a game game2`,
  `undo game2/assets/icons` takes the icons out of game2/ and spills them into game/, with exit 0.
  If you later spill that folder's contents somewhere by `cp -r`, the stray "has already been
  lifted". Should `undo` refuse a copy, and should there be a way to keep a lift for good?
- **A folder that you lifted into is left out of later cleanups.** After `--into game/art`, a second
  spill overwrote my art/map.png and added a file beside it. The next lift only listed art/ as "Not
  looked into", and exited with 0.
- **`undo` takes whatever has a lifted file's name.** I deleted two lifted files from store/, and made
  a file and a folder of my own under their names. It moved both into game/, with exit 0. After a
  killed lift, it also took my file under a name that had never been lifted.
- **A backup silences the guesses about what it lacks.** A credits.txt of mine that was newer than the
  backup, and that tar replaced, was listed as possibly overwritten only without `--backup`. The same
  silence follows a backup tar that's cut short between two files. Should those guesses stay?
- **A file or link of yours whose name a spilled folder took** is neither restored nor listed, though
  the backup has it. My file `docs` and my link `big` were gone after the lift, with exit 0.
- **With no clean copy, `--yes` can move your own work.** Pointing to my rules.md by mistake lifted
  the files that I had made with it. A drawing that I had copied over a spilled file by `cp -p` was
  also lifted, after a `chmod -R`. Both were listed first, and nothing was deleted.
