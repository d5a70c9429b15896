# Notes

## Rules that must always hold
1. A folder that holds any of my files is never removed.
2. No file moves on timing alone unless I've confirmed it.
3. A bundle file that I've edited since the spill stays where it is. With a clean copy, contents
   decide what's edited, and a file whose contents differ from it never moves.
4. A file that I had before the spill stays where it is, whichever stray I point to. The exception
   is one that the spill wrote into and that matches the clean copy, which `--backup` swaps on a yes.
5. No file is ever deleted or replaced, by a cleanup or by its undo.
6. I can undo the whole cleanup exactly, even one that was cut short, and without the backup.
7. A path that I give to `--keep` never moves.
8. A file that was written or touched after the spill never moves without my yes.
9. A path that has a file in both my project and my backup still has one after any lift with
   `--backup` that runs to its end.
10. A restore never takes the place of something that I've written since the spill.
11. The backup never changes, and no half-written copy ever has my file's name.
12. Each file that a lift says it moved is in the folder that I named, under its own path.
13. A lift that's refused, or that moves and removes nothing, leaves that folder as it was.
14. Nothing that a bundle holds, links included, can make `undo` put anything outside the folder that
    I cleaned, or the one that I give to `--in`. Restored copies are set aside in the lifted folder.
15. A restored file is never set-ID for a user or group other than the one that it had in the backup.
16. A file that's listed as probably overwritten without `--backup` is still listed with it, or
    restored, unless the backup has a separate copy with the same contents.

## Limits that the owner has accepted
- On a disk with no birth times, `undo` still works without `--in`. A folder is known there only by
  its inode, so rule 14 fails if a stranger guesses those of two folders on that disk, and the path
  of one.
- Confirmation is enough where the times can't tell. With no clean copy, these look just like the
  bundle's, so they're listed and move on a yes, in spite of rules 3 and 4:
  - What I made or saved anew within `--gap` of the spill, and a link that I renamed then. Each
    of those extends the spill, so an export that writes a file every half second is taken in whole.
  - An edit within half a second of the file's birth, plus a second per 10 MB if it was born last.
  - An edit that kept the file's date, if a `chmod -R` or `chown -R` came after it, or an undo
    came within `--gap` of it.
  - On a disk with no birth times, any file of mine that changed along with the stray, which after a
    `chmod -R` is all of them.
- With a clean copy, the same goes only for something of mine that's identical to the bundle's. That
  moves unasked if I made it within `--gap`, or it has no birth time and its status changed then.
- Both hold for restores too, in spite of rule 10. If such a file differs from the backup, the
  backup's version takes its place, and mine is kept in the lifted folder.
- Where the times can't tell a slow copy from a large file of mine, it's enough that I'm warned and
  asked. README.md gives the cases.
- If I already had every one of the bundle's names, and point to one, it's enough that I'm asked.
  So it is if I point to a copy of mine that the spill skipped, and I'm told of a later file.
- Once what the spill added has been deleted, files of mine that it overwrote look just like spilled
  files that were copied twice. Such a stray is refused on the signs under "Other rules", and asked
  about if there are none. So:
  - If I had most of the bundle's names, made together with nothing else, and every file that the
    spill added has been deleted or saved anew, mine move on a yes. With `cp -a`, or old dates put
    back, no write shows, and that can also happen to a single file, or if those were edited.
  - After two copies, deleting half of the strays by hand gets the others refused.
- If one file was extracted again later, a `chmod -R` or an undo after that gets the older strays
  refused, until that file has been lifted. It looks just like `cp -a` over files that I had.
- An undo doesn't put back status change, birth or access times.
- A `chmod -R` and `cp -a` can leave the same times. After a spill that kept its dates, a `chmod -R`
  within `--gap` gets each file of mine listed as probably overwritten, unless it still has the date
  of its birth. With no clean copy, what `cp -a` overwrote is missed after a later `chmod -R`, or if
  it got that very date back, as from an old backup of the project.

## Other rules
- Confirmation is a `y` after the list has been shown, or `--yes`, which needs no clean copy.
- With no backup, a probably overwritten file is listed and stays. What tar or unzip overwrote is
  only a guess, so it's listed and moves.
- A folder that's older than the spill stays, even if it ends up empty. On a disk with no birth
  times, one that held nothing older can't be told from the bundle's, and is removed until an undo.
- A bundle file whose status alone has changed since, as by a chmod or a rename, stays. If it still
  matches the clean copy, or changed along with the stray (`chmod -R`, an undo), it's asked about.
- A link or a pipe that matches the clean copy and changed along with the stray is asked about,
  whatever its date, since a second `cp` makes it anew.
- If a second `cp` adds a file, as when I had deleted one, it counts as the spill, and the first
  one's files as probably overwritten.
- Links, pipes and unreadable files have no birth time that can be read. With no clean copy, one
  that isn't dated within the spill moves only if its status last changed then, and it's in a new
  folder or beside something that's untouched since before the spill.
- With no clean copy, a file that `cp -r` was very slow to write can't be told from an edited one,
  and stays. That's over half a second, plus a second per 10 MB.
- A `chmod -R` after a slow copy makes that copy count as a pause, or as my first change.
- My first change to a spilled file, in a pause, ends the spill whatever `--gap` says. The hint to
  raise `--gap` names the file that it would take in.
- With no clean copy, a freshly dated file that arrived in a hidden folder of mine stays, since my
  own programs write there at any time. A file that `cp` overwrote there is listed like any other.
- A folder that an undo made anew is the bundle's only while it has the date that the undo gave it,
  and until the stray's status changes again. After that it stays, even if it ends up empty.
- A stray with an old date is refused if it and a file born with it changed just as other old-dated
  files arrived, since the spill could be either event. Files that a clean copy lacks don't count.
- With a clean copy, a stray that has changed since its birth is refused if it may be a file of mine
  that the spill overwrote. That's so if one of the bundle's files is younger, and may have come
  with that change. Where some of them are gone, there are two weaker signs: it was born along with
  files of mine, or with no more of the bundle's than are gone. Either is enough if its date shows a
  write, and otherwise it takes both. Neither counts if a matching file is untouched since then.
- `--keep LINK` keeps the link, and `--keep LINK/` also the folder that it leads to.
- A file with a bundle's name that's older than the spill, but may have been written since the spill
  began, is listed as probably overwritten. One that still has the date of its birth isn't, unless
  it matches the clean copy.
- So is any older file that has been written into and now matches the clean copy. With no clean
  copy, it's one that was written within `--gap` of the spill or of another such write, allowing a
  second for each 10 MB. A run of those that outlasts `--gap` counts as a pause for what moves.
- Declining the question still moves what the clean copy has confirmed.
- A file that a program has open for writing stays.
- A folder that stays keeps its mode. If a lift is killed, a read-only one may be left writable
  until the undo.
- With no clean copy, the search climbs from the stray's folder while the spill made that folder or
  left a file right beside it. Weaker signs only get a hint to use `--in`. It never climbs into `/`,
  a sticky folder, another user's or another disk.
- Symbolic links move as links. Other disks, unreadable folders and earlier cleanups aren't entered.
- With no clean copy, a link is listed as one that the spill may have gone through only if it leads
  out of FOLDER, to something whose status last changed within `--gap` of the spill.
- The default destination is FOLDER-spill, numbered if that's taken, or FOLDER/spill if the folder
  above is read-only or on another disk. Only the user who lifted can open it, or any other
  destination that `lift` makes.
- Files come back as the same inodes. Removed folders are made anew, with their mode, owner,
  extended attributes and modification date. A folder that the owner has used since keeps its date.
- Without `--in`, `undo` needs the very folder that the lift filled, under any name, and the very
  one that was cleaned, where it was. Each is known by its inode and birth time, and both have to be
  on one disk. Records from before birth times were saved always need `--in`.
- A folder with anything named `.unspill-undo.json` in it counts as a lifted one.
- If a name has been taken, `undo` leaves that file in the lifted folder, and can be run again. A
  file that was edited in the lifted folder goes back as it is.

## Other rules, with a backup
- A backup fits a folder by how many of its paths there have a file that's older than the spill. If
  the best fit is a folder above, the backup has to have the next folder down toward the spill,
  unless that's younger than one of those files.
- A backup inside the project is left in place and isn't entered.
- Only contents, or a link's target, are compared, and not modes or dates. A folder or a pipe in the
  backup counts as nothing, and a file of mine whose name a spilled folder has taken isn't restored.
- A file that looks spilled, but is the very same file as the backup's, stays, and is listed as
  possibly overwritten. That's how `cp` over a `cp -al` backup looks on a disk with no birth times.
- What can't be read in the backup counts as differing, so the bundle's file is left undone.
- A file that I've saved anew since the spill is "Overwritten, but staying" only if a clean copy has
  its name. One that `cp` wrote into and that I've then edited is also listed as probably overwritten.
- A restored copy belongs to whoever lifts. It has no extended attributes or second names, and loses
  its set-ID bits if it's from a zip or if its owner or group differs from the backup's. Those go by
  their numbers, in a tar too.
- For `undo`, a restored file has changed if its contents, mode or date have.
- The unfinished copies of a lift that was killed are the program's own, and `undo` removes them.

## Other rules, with `--into`
- Before the question, it's refused if it isn't a folder, is on another disk, is the folder that was
  spilled into, is the backup or inside it, can't be written to, or already counts as a lifted one.
  A link that leads nowhere isn't a folder. The report and the undo command give the real path.
- The folder gains only the record, what's lifted, and the folders that hold that. An empty folder
  of the bundle's counts as lifted. Folders that were there keep their modes and owners.
- A file is left undone if its name is taken there when the lift begins, even by the same contents
  or by a stray that's about to move. So it is if the way to it is a file, a link, another disk, the
  backup, an earlier cleanup or a folder that I can't write to. The same goes for an empty folder of
  the bundle's.
- In a folder that I already had, only the user who lifted can read the record. The lifted files and
  my restored copies are as open as that folder and their own modes make them.
- `undo` removes only the folders that the lift made, and not one that I've put something in. Mine
  get their dates back, unless I've used them since or they're another user's.
- `undo` leaves alone a file of mine there that has the name of one that was left undone. After a
  lift that was killed, it can't tell whose that is, and takes it for the bundle's.
- A kill just as the record is saved or removed can leave that folder with a new date. In the first
  case it can also leave a hidden temporary file, which the next lift into that folder removes.
