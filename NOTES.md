# Notes

## Open questions about the spec
- **Does a probably overwritten file move?** Here it stays and is listed, since its name was the
  owner's and his other files may refer to it.
- **What counts as confirmation?** Here it's a `y` after the list has been shown, or `--yes`.
- **How exact is "exactly"?** Linux lets nobody set a status change time or a birth time, so those
  can't be put back. Nor are access times, which any reading changes.

## Rules that must always hold
1. A folder that holds any of my files is never removed.
2. No file moves on timing alone unless I've confirmed it.
3. A bundle file that I've edited since the spill stays where it is.
4. A file that I had before the spill stays where it is.
5. No file is ever deleted or replaced, by a cleanup or by its undo.
6. I can undo the whole cleanup exactly, even one that was cut short.
