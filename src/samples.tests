// Made-up entries for tests. Times are in milliseconds since 1970.
import system { FileTime }
import ./entries { Entry, Stamp }
import ./spill { Span, Spill }

pub fn at(ms: Int) -> Moment { Moment.from_ms(ms) }

// A file that was written at `born`, and not touched again unless the other times say so.
pub fn file(path: Str, born: Int, modified: Int? = none, changed: Int? = none) -> Entry {
  stamp = Stamp {
    inode: 1,
    size: 100,
    modified: FileTime.of(at(modified else born)),
    changed: FileTime.of(at(changed else modified.map(time => max(time, born)) else born)),
  }

  Entry { path, kind: :file, stamp, born: at(born) }
}

pub fn folder(path: Str, born: Int, changed: Int? = none) -> Entry {
  Entry { ..file(path, born, modified: changed), kind: :folder }
}

// A spill from 50 s to 51 s, whose files kept their dates.
pub fn unpacking() -> Spill {
  span = Span { start: at(50_000), end: at(51_000) }
  Spill { span, reach: span, gap: 1s, disturbance: none, has_old_dates: true }
}
