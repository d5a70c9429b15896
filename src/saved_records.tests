// Reads records as earlier versions saved them.

const folders =
  `"folders":[{"path":"","is_to_remove":false,"contents":"a1","mode":493,"user":1,"group":2,`
    + `"modified":"3","accessed":"4","attributes":[]},`
    + `{"path":"big","is_to_remove":true,"contents":"b2","mode":365,"user":5,"group":6,`
    + `"modified":"7","accessed":"8","attributes":[{"name":"user.tag","value":"QW5u"}]}]`

const start = `{"root":"/game","root_inode":11,"files":["art/axe.png","big/orc.png"],` + folders

fn dates(contents: Str, modified: Int, accessed: Int) -> Dates {
  Dates {
    contents,
    modified: FileTime.from_nanos(modified),
    accessed: FileTime.from_nanos(accessed),
  }
}

test "a record of a restore into a folder of mine is read, and saved just as it was" {
  text = start
    + `,"drafts":1,"copies":[{"path":"art/axe.png","draft":".unspill-drafts-1/0","mode":420,`
    + `"modified":"9","contents":"c3"}],`
    + `"had":[{"path":"","contents":"d4","modified":"12","accessed":"13"},`
    + `{"path":"art","contents":"e5","modified":"14","accessed":"15"}],`
    + `"made":["big"],"root_born":"16","lifted":{"inode":17,"born":"18"}}`
  record = decode(text)
  expect record.root_identity == Identity { inode: 11, born: FileTime.from_nanos(16) }
  expect record.lifted_identity == Identity { inode: 17, born: FileTime.from_nanos(18) }
  expect record.folders.map(state => state.dates) == [dates("a1", 3, 4), dates("b2", 7, 8)]
  expect record.existing == OwnersFolder {
    dates: dates("d4", 12, 13),
    subfolders: Map.of_pairs([("art", dates("e5", 14, 15))]),
  }

  expect encode(record) == text
}

test "the first version's record is of a new lifted folder, with a new one for each of its folders" {
  record = decode(start + "}")
  expect record.existing is none and record.made == ["big"]
  expect record.root_identity == Identity { inode: 11, born: none }
  expect record.lifted_identity is none and record.drafts is none and record.copies == []
}

test "any record is read back as it was" (record: Record) {
  expect from_saved(to_saved(record)) == record
}
