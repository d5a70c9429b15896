# Reviews

## 2027-01-09, of de0c5e2
I ran the built program on ext4, with the real tar, zip and cp. It was as root, so permissions and
other users' folders weren't tried. Apart from the bugs below, these went as they should:

- 700 random trees, each lifted into a folder inside, beside or above the project and then undone.
- Many spellings of `--into`, and a destination that the spill made or that's on another disk.
- Names that aren't UTF-8, have control characters or are 255 bytes long; hard links, pipes and
  extreme dates.
- Encrypted archives and ones cut inside a file, a kill in mid-lift, two lifts or undos at once, and
  changes to either folder while the question waits.
- 30,000 files in as many folders (11 s to lift, 9 s to undo), and 5,000 restores (1.3 s).

Below, game/, store/ and icons.tar are as in the ticket's cases, and a few seconds pass between steps.

### Bugs, worst first
Bugs 1 and 3 have since been fixed, and `undo` now refuses a copy of the lifted folder.

**1. A backup of a project inside another is taken for the outer one, and nothing is restored.**
game/ has rules.md and README.md. Later I make game/expansion/, with its own rules.md and README.md,
and run `cp -a game/expansion old`. icons.tar also has a README.md, and I unpack it into
game/expansion/. Then:

    unspill lift game/expansion/bow.png --bundle icons.tar --backup old

- Right: my README.md is restored from old/, an exact copy of the folder that was spilled into, or
  else the backup is refused as unclear. By rule 9 in NOTES.md, that path must still have a file.
- Seen: "The backup is of …/game/", no question, "Restored 0 files" and exit 0.
  game/expansion/README.md is gone. The warning that it was possibly overwritten, which is given with
  no backup, is gone too, so nothing says that I lost a file. `show` makes the same choice with
  `--in game/expansion` and a tar whose top folder is expansion/.

**2. With two slashes at its end, `--into` lifts into the folder above the one that I named.** A
script gives that with `--into "$dir/"`, if `dir` already ends in a slash. store/icons doesn't exist:

    unspill lift game/bow.png --bundle icons.tar --into store/icons//

- Right: the files go to a new, private store/icons/, as they do with one slash, or it's refused.
  The ticket's rule 1 says that each moved file is in the folder that I named.
- Seen: no question, "Moved 4 files to …/store//" and exit 0. The bundle now mingles with my files in
  store/ and store/art/, and there's no store/icons/. `--into fresh//` spills it into the current
  folder. `--into store/notes.txt//`, which isn't a folder and should be refused with 2 before the
  question, also lifts into store/. The printed undo does put it back. A folder that exists is fine.

**3. A backup made of hard links hides an overwrite.** game/ has my README.md, and I take a snapshot
with `cp -al game old`. The bundle's folder icons/ has another README.md. `cp -r icons/. game` writes
into mine, and so into the snapshot's, which is the same file. Then:

    unspill lift game/bow.png --bundle icons --backup old

- Right: README.md is listed as probably overwritten, as it is without `--backup`. The spec asks for
  that list, and a second name for the very same file can't show what I had before.
- Seen: README.md isn't mentioned at all, and the exit code is 0. It has the bundle's contents.

### For the owner to decide
README.md or NOTES.md allows each of these. I tried them, and they could hurt.

- **The record travels with copies of your folder.** It now lies in your project for as long as you
  keep the icons there. After a lift into game/assets/icons and `cp -a game game2`,
  `undo game2/assets/icons` takes the icons out of game2/ and spills them into game/, with exit 0.
  If you later spill that folder's contents somewhere by `cp -r`, the stray "has already been
  lifted". Should `undo` refuse a copy, and should there be a way to keep a lift for good?
- **A folder that you lifted into is left out of later cleanups.** After `--into game/art`, a second
  spill overwrote my art/map.png and added a file beside it. The next lift only listed art/ as "Not
  looked into", and exited with 0.
- **`undo` takes whatever has a lifted file's name.** I deleted two lifted files from store/, and made
  a file and a folder of my own under their names. It moved both into game/, with exit 0. After a
  killed lift, it also took my file under a name that had never been lifted.
- **A backup silences the guesses about what it lacks.** A credits.txt of mine that was newer than the
  backup, and that tar replaced, was listed as possibly overwritten only without `--backup`. The same
  silence follows a backup tar that's cut short between two files. Should those guesses stay?
- **A file or link of yours whose name a spilled folder took** is neither restored nor listed, though
  the backup has it. My file `docs` and my link `big` were gone after the lift, with exit 0.
- **With no clean copy, `--yes` can move your own work.** Pointing to my rules.md by mistake lifted
  the files that I had made with it. A drawing that I had copied over a spilled file by `cp -p` was
  also lifted, after a `chmod -R`. Both were listed first, and nothing was deleted.

## 2027-01-09, of f013d86
The code is the same as in the review above, whose three bugs are still open. That one mostly tried
`--into` and the undo, so I tried how the spill is traced, and archives. I ran the built program on
ext4 as root, so permissions still haven't been tried. Apart from the bugs below, these went well:

- Archives with read-only folders or links that lead out of them, a zip backup's dates in a time
  zone other than UTC, `--gap` from 0s to 100000d, and a spill made by `mv`.
- 3,000 folders and a path 150 deep, with only 256 open files allowed.
- 50,000 files copied into a project of 210,000: 2 s to show, 6 s with a clean copy and 2,000
  `--keep`s, 9 s to lift with 10,000 restores, and 1 s to undo.

Below, the bundle's files are dated 2019, and a few seconds pass between steps, unless I say otherwise.

### Bugs, worst first
Bugs 1, 2, 3 and 5 have since been fixed.

**1. Another user's set-ID file comes back from a tar backup as set-ID root.** game/tool belongs to
user 1234, with mode 4755, and game/ also has rules.md. I run `tar czf old.tgz game`, and unpack
icons.tar, which has bow.png and another `tool`, into game/. Then, as root:

    unspill lift game/bow.png --bundle icons.tar --backup old.tgz

- Right: mode 755, as a `cp -a` backup of the same folder gives. By NOTES.md, a restored copy loses
  its set-ID bits "if its owner or group differs from the backup's".
- Seen: game/tool is `-rwsr-xr-x root root`, with exit 0 and no warning. So that user's program now
  runs as root for whoever starts it. The set-group bit is kept in the same way.

**2. One large file stretches the spill back over my earlier work.** I make rules.md, cards/a.txt,
cards/b.txt and, right after those, a rulebook.pdf of 300 MB. Twenty seconds later:

    cp -r icons/. game && chmod -R g+w game
    unspill lift game/bow.png --yes

- Right: only axe.png and bow.png move, as happens when rulebook.pdf has 1 MB. By rule 4, what I had
  before the spill stays. The accepted limits only cover what I made within `--gap` of the spill.
- Seen: the spill is said to have taken 21.4 s. All my files are listed and lifted, cards/ is
  removed, game/ is empty, and the exit code is 0. The undo does put them back.

It also happens with no chmod and no yes. I make a small board.tif, and 20 seconds later `cp -r`
writes the bundle's board.tif of 300 MB into it. `lift game/bow.png --bundle icons` should list it as
probably overwritten, and leave it. It's lifted unasked, and nothing says that mine was overwritten.

**3. If the unpacker skipped a file of mine, pointing to it lifts my files unasked.** I had copied
axe.png and bow.png from the pack into game/ on purpose. Later I unzip all five icons there by
mistake, and answer `N` when unzip asks whether to replace mine. (`tar --skip-old-files` does the same.)

    unspill lift game/bow.png --bundle icons.zip

- Right: my two stay, or I'm refused, or at least asked. README.md says to point to any file that
  matches the clean copy, and rule 4 holds "whichever stray I point to". After `cp -r` in place of
  unzip, the same stray gives the right list.
- Seen: no question, my two files are moved, and the exit code is 0. The three real strays stay, as
  "the same as the bundle's but from another time".

**4. With no clean copy, part of a spill is missed without a hint.** game/ has my rules.md,
.gitignore and art/map.png, and old/ is a backup. I unpack art/axe.png and another .gitignore there:

    unspill lift game/art/axe.png --yes --backup old

- Right: .gitignore is lifted and mine restored, as `show` lists with `--in game`, or at least I get
  the hint to use `--in`. By NOTES.md, the search climbs if the spill "left a file right beside" the
  stray's folder, and weaker signs get that hint.
- Seen: "Spilled into …/game/art/", "The backup is of …/game/", "Restored 0 files" and exit 0. My
  .gitignore is still overwritten, and isn't mentioned.

A tar of art/axe.png and png/32/axe.png gets no hint either. The new game/png/ stays, unmentioned.

**5. A bundle can choose where `undo` puts its files.** icons.tar has bow.png, a file at some path P,
and this .unspill-undo.json. On ext4, the top folder's inode is always 2.

    {"root":"","root_inode":2,"files":["P"],"folders":[]}

After the spill, `lift game/bow.png` says that it "has already been lifted", so I try `undo game`.

- Right: it's refused, since nothing was ever lifted. By NOTES.md, `undo` goes to "the very folder
  that was cleaned". A stranger's archive mustn't put files outside my project.
- Seen: no question, "Put 1 file back in /." and exit 1. The bundle's file is now at /P, which can be
  any unused name in a folder that I can write to.

**6. The backup isn't consulted for a file that tar was cut off in.** game/ has my rules.md and
board.png, and old/ is a backup. The bundle has axe.png and a board.png of 3 MB, and its download was
cut short: `head -c 1M icons.tar | tar x -C game`.

    unspill lift game/axe.png --yes --backup old

- Right: board.png is restored, or is listed as overwritten, as it is with `--bundle`. README.md
  promises one of those where the spill wrote a file and the backup has another version.
- Seen: it's only "Staying, from the same moment but unlike the bundle", with "Restored 0 files" and
  exit 0. Nothing says that mine is gone.

**7. Hard links at the end of a large tar are taken for my later changes.** The tar has 40,000 files
in png/, and then white/, with hard links to the first 2,000. It takes 1.2 s to unpack, and I touch
nothing. Then I run `unspill lift game/png/39999.png --yes`.

- Right: all 42,000 move, and both folders go, since nothing has changed since the spill.
- Seen: 3,822 are "Staying, changed or added since the spill", both folders stay, and the exit code
  is 0. With `--bundle`, they're asked about as touched since.

### For the owner to decide
- **A tar that I unpacked with `--strip-components=1` can't be the clean copy.** The stray "isn't in
  the clean copy of the bundle", though it is. A backup may be wrapped in a top folder. Should this?
- **Ctrl-C while a backup is being unpacked leaves it in `$TMPDIR`.** I found 328 MB there.
- **A bundle that's dated ahead, as from another time zone, can't be lifted again without a clean
  copy,** if the undo came after that date. The untouched stray "has been edited since it arrived".
- **Deleting strays by hand can misalign the clean copy.** The bundle had the same LICENSE at its top
  and in big/. I deleted the top's strays and pointed to big/LICENSE. Only that was listed to move, and
  big/orc.png was called "unlike the bundle".
