// Reads who owns each file from what `tar -tv --numeric-owner --quoting-style=c` prints.
import system

pub data Owner { user: Int, group: Int }

// The paths are as tar unpacks them. If one comes twice, the later file replaces the earlier.
pub fn owners_in(listing: [u8]) -> Map<Text, Owner> {
  Map.of_pairs(listing.split('\n').filter_map(line => read_line(line)))
}

// A line looks like this: -rwsr-xr-x 1234/100 5 2027-01-09 11:36 "./game/tool"
fn read_line(line: [u8]) -> (Text, Owner)? {
  (columns, quoted) = line.cut('"')
  (user, group) = (try columns.words().get(1)).cut('/')
  name = system.decode_file_name(try unquote(try quoted))
  path = name.split('/').filter(part => part is not "" | ".").join("/")
  (path, Owner { user: try user.to_int(), group: try (try group).to_int() })
}

// These stand for the bytes from 7 to 13.
const escape_letters = "abtnvfr"

// The bytes up to the closing quote, with C's escapes read.
fn unquote(quoted: [u8]) -> List<u8>? {
  var name = List<u8>(), at = 0
  loop {
    byte = try quoted.get(at)
    if byte == '"' { return name }
    if byte != '\\' {
      name.push(byte)
      at += 1
    } else if quoted.slice(at + 1, at + 4)?.parse_digits(8) is some(code) {
      name.push(try u8.of(code))
      at += 4
    } else {
      letter = try quoted.get(at + 1)
      name.push(
        if escape_letters.bytes.find(letter) is some(index) { u8(7 + index) } else { letter }
      )
      at += 2
    }
  }
}

expect unquote(`a\"\\\n\3511" link to "b"`.bytes) == ['a', '"', '\\', '\n', 0xe9, '1']
expect unquote(`cut short\`.bytes) is none

expect owners_in("-rws 1/2 5 date \"./a//b\"\nnoise\nhrws 3/4 0 date \"/a/b\" link to \"c\"\n")
  == Map.of_pairs([("a/b", Owner { user: 3, group: 4 })])
