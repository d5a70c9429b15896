# Notes

## Rules that must always hold
1. A folder that holds any of my files is never removed.
2. No file moves without my yes on timing alone, or if it was written or touched after the spill.
3. A bundle file that I've edited since the spill stays where it is, and no restore takes the place
   of anything that I've written since. With a clean copy, contents decide what's edited, and a file
   whose contents differ from it never moves.
4. A file that I had before the spill stays where it is, whichever stray I point to. The exception
   is one that the spill wrote into and that matches the clean copy, which `--backup` swaps on a
   yes.
5. No file is ever deleted or replaced, by a cleanup or by its undo.
6. I can undo the whole cleanup exactly, even one that was cut short, and without the backup.
7. A path that I give to `--keep` never moves.
8. A file that's listed as probably overwritten without `--backup` is still listed with it, or
   restored, unless the backup has a separate copy with the same contents.
9. A path that has a file in both my project and my backup still has one after any lift with
   `--backup` that runs to its end.
10. A restored file is never set-ID for a user or group other than the one that it had in the
    backup.
11. The backup never changes, and no half-written copy ever has my file's name.
12. Each file that a lift says it moved is in the folder that I named, under its own path.
13. A lift that's refused, or that moves and removes nothing, leaves that folder as it was.
14. Nothing that a bundle holds, links included, can make `undo` put anything outside the folder
    that I cleaned, or the one that I give to `--in`. Restored copies are set aside in the lifted
    folder.

### Limits of those rules that the owner has accepted
- Rules 3 and 4: a yes is enough where the times can't tell. If such a file differs from the backup,
  the backup's version takes its place, and mine is kept in the lifted folder. With no clean copy,
  these look just like the bundle's:
  - What I made or saved anew within `--gap` of the spill, and a link that I renamed then. Each of
    those extends the spill, so an export that writes a file every half second is taken in whole.
  - An edit within half a second of the file's birth, plus a second per 10 MB if it was born last.
  - An edit that kept the file's date, if a `chmod -R` or `chown -R` came after it, or an undo came
    within `--gap` of it.
  - On a disk with no birth times, any file of mine that changed along with the stray, which after a
    `chmod -R` is all of them.
- With a clean copy, that goes only for something of mine that's identical to the bundle's. It moves
  unasked if I made it within `--gap`, or it has no birth time and its status changed then.
- Files of mine that the spill overwrote look like spilled files that were copied twice, if I had
  all of the bundle's names, or if all that the spill added has been deleted or saved anew. If I
  point to one, and it shows none of the signs under "Strays", mine move on a yes. With `cp -a`, or
  old dates put back, that can also happen to a single file, or if what was added has only been
  edited.
- A large file of mine looks like a slow copy if `cp` wrote into it before it made any other. So it
  does if it has an old date, the spill kept its dates too, and a `chmod -R` came right after.
- A `chmod -R` and `cp -a` can leave the same times. After a spill that kept its dates, a `chmod -R`
  within `--gap` gets each file of mine listed as probably overwritten, unless it still has the date
  of its birth. With no clean copy, what `cp -a` overwrote is missed after a later `chmod -R`, or if
  it got that very date back, as from an old backup of the project.
- Rule 6: an undo doesn't put back status change, birth or access times.
- Rule 14: on a disk with no birth times, `undo` still works without `--in`. A folder is known there
  only by its inode, so a stranger gets past the rule by guessing two inodes and one folder's path.

## Other rules
### Tracing the spill
- With no clean copy, the search climbs from the stray's folder while the spill made that folder or
  left a file right beside it. Weaker signs only get a hint to use `--in`. It never climbs into `/`,
  a sticky folder, another user's or another disk. Other disks and unreadable folders aren't
  entered.
- Writing a file may take half a second, plus a second per 10 MB, and that isn't a pause. It had
  ended by the file's own date, or once another file was born. With no clean copy, a file that
  `cp -r` took longer to write stays, as edited.
- My first change to a spilled file, in a pause, ends the spill whatever `--gap` says. A `chmod -R`
  after a slow copy makes that copy count as a pause, or as such a change. The hint to raise `--gap`
  names the file that it would take in.
- If a second `cp` adds a file, as when I had deleted one, it counts as the spill, and the first
  one's files as probably overwritten.

### Strays
- With a clean copy, I can point to any file that still matches it, whatever its date.
- But one that has changed since its birth is refused if it may be a file of mine that the spill
  overwrote. That's so if one of the bundle's files is younger, and may have come with that change,
  as when one was extracted again before a `chmod -R` or an undo. Where some are gone, there are two
  weaker signs: it was born along with files of mine, or with no more of the bundle's than are gone,
  as after two copies and deleting half of the strays. Either is enough if its date shows a write,
  and otherwise it takes both. Neither counts if a matching file is untouched since then.
- A stray with an old date is refused if it and a file born with it changed just as other old-dated
  files arrived, since the spill could be either event. Files that a clean copy lacks don't count.
- If a regular file that matches the clean copy was born after the stray's burst, nothing moves
  unasked, and the report names the last one to point to. A yes moves the stray's burst, even if
  it's mine. That also happens after a spill that paused, or if I've extracted a file again.

### What moves
- Declining the question still moves what the clean copy has confirmed.
- A file that a program has open for writing stays.
- A bundle file whose status alone has changed since, as by a chmod or a rename, stays. If it still
  matches the clean copy, or changed along with the stray (`chmod -R`, an undo), it's asked about.
- A file that took longer than `--gap` to write is listed as possibly overwritten, unless the stray
  or a file that matches the clean copy was complete before it began, even an identical one of mine.
  It and what came just before it need a yes.
- With no clean copy, a freshly dated file stays if the spill kept its dates, or if it arrived in a
  hidden folder of mine, where my own programs write at any time.
- Links move as links, and nothing is lifted through one. `--keep LINK` keeps the link, and
  `--keep LINK/` also the folder that it leads to.
- Links, pipes and unreadable files have no birth time that can be read. With no clean copy, one
  that isn't dated within the spill moves only if its status last changed then, and it's in a new
  folder or beside something that's untouched since before the spill. One that matches the clean
  copy and changed along with the stray is asked about, whatever its date, since a second `cp` makes
  it anew.
- A folder that's older than the spill stays, even if it ends up empty. On a disk with no birth
  times, one that held nothing older can't be told from the bundle's, and is removed until an undo.
- A folder that an undo made anew is the bundle's only while it has the date that the undo gave it,
  and until the stray's status changes again. After that it stays, even if it ends up empty.
- A folder that stays keeps its mode. If a lift is killed, a read-only one may be left writable
  until the undo.

### What's listed
- A file that's older than the spill is listed as probably overwritten, even in a hidden folder, if:
  - It has a bundle's name, and may have been written since the spill began. One that still has the
    date of its birth isn't, unless it matches the clean copy.
  - It has been written into, and now matches the clean copy.
  - With no clean copy, it was written within `--gap` of the spill or of another such write,
    allowing a second for each 10 MB. A run of those that outlasts `--gap` counts as a pause for
    what moves.
- With no clean copy, a link is listed as one that the spill may have gone through only if it leads
  out of FOLDER, to something whose status last changed within `--gap` of the spill.
- Without `--all`, a list of what moves unasked, stays or wasn't looked into is cut to 12 lines if
  it has more than 13. Overwrites are always listed in full.
- The undo command and the `--in` hint can be pasted into bash, whatever the path is.
- A lift that can't print its list moves nothing. If the summary of a lift or an undo can't be
  printed, it goes to standard error, and the exit code is 1.

### The destination
- By default it's FOLDER-spill, numbered if that's taken, or FOLDER/spill if the folder above is
  read-only or on another disk.
- A folder with anything named `.unspill-undo.json` in it counts as a lifted one.
- `--into` is refused if it isn't a folder, is on another disk, is the folder that was spilled into,
  is the backup or inside it, can't be written to, or counts as a lifted one. A link that leads
  nowhere isn't a folder. The report and the undo command give the real path.
- It gains only the record, what's lifted, and the folders that hold that. An empty folder of the
  bundle's counts as lifted. In a folder that I had, only the user who lifted can read the record.
- A name there is taken even by the same contents, or by a stray that's about to move. A file or an
  empty folder is also left undone if the way to it is a file, a link, another disk, the backup, an
  earlier cleanup or a folder that I can't write to.
- A kill just as the record is saved or removed can leave that folder with a new date. In the first
  case it can also leave a hidden temporary file, which the next lift into that folder removes.

### Undoing
- Without `--in`, the cleaned folder has to be where it was, and on the lifted one's disk. Each is
  known by its inode and birth time. Records from before birth times were saved always need `--in`.
- Files come back as the same inodes, with any edits that I made in the lifted folder. Removed
  folders are made anew, with their mode, owner, extended attributes and modification date.
- My own folders, in the project or the destination, get their dates back unless I've used them
  since or they're another user's. A folder that the lift made stays if I've put something in it.
- If a name has been taken, or a restored file has other contents, mode or date, the bundle's file
  stays in the lifted folder, and `undo` can be run again.
- A file of mine in the destination is left alone if it has the name of one that was left undone.
  After a lift that was killed, it's taken for the bundle's, and unfinished copies are removed.

### Backups
- A backup may be wrapped in one top folder. It fits a folder by how many of its paths there have a
  file that's older than the spill. It's refused if it has none, if it fits two folders equally
  well, or if it has the stray's path. One inside the project is left in place, and isn't entered.
- If the best fit is a folder above, the backup has to have the next folder down toward the spill,
  unless that's younger than one of those files. It's also refused, as unclear, if it lacks a folder
  on the way down that has a file at one of its paths. So a real backup of game/ from before I made
  expansion/ is refused if the two share a name, even one that the spill brought. A backup of
  expansion/ can still pass for game/ if it has an expansion/ of its own, or the spill was into
  game/.
- Only contents, or a link's target, are compared. A folder or a pipe in the backup counts as
  nothing, and what can't be read there counts as differing.
- If the backup's file is a second name for mine, as after `cp -al`, mine stays, and is listed as
  overwritten. It's only possibly so if it looks spilled, as on a disk with no birth times.
- A file that I've saved anew since the spill is "Overwritten, but staying" only if a clean copy has
  its name. One that `cp` wrote into and that I've then edited is also listed as probably
  overwritten.
- The only guesses that a backup leaves are an editor's leftover or a slow copy, of a file that it
  lacks.
- A restored copy has the backup's mode and date, and belongs to whoever lifts. It has no extended
  attributes or second names, and loses its set-ID bits if it's from a zip, or if the number of its
  user or group differs from the backup's. If it can't be made, the bundle's file is left undone.
