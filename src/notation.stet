// Keys, values and entries as text, for listings, messages and the command line.
//
// A space, a quote, a percent sign and any byte that isn't printable ASCII are written as %XX, and
// "" stands for no bytes at all. So each key or value is one word.
must not panic

import ./entries { Key, RangeDeletion, Revision, Version }

const empty_word = `""`
const plain_bytes = ascii_set_where(c => c is '!'..='~' and c != '%' and c != '"')
const hex_digits = "0123456789ABCDEF"

// One line of a listing.
pub type Entry = point(Key, Revision) | range(RangeDeletion)

pub table LineProblem | message: Str {
  bad_shape           | "expected put KEY VERSION VALUE, delete KEY VERSION or delete-range START END VERSION"
  bad_word            | `a % needs two hex digits after it, and a quote is written as %22`
  bad_version         | "a version is a whole number from 0 to 18446744073709551615"
  empty_range         | "a range has to start before it ends"
}

pub fn word(bytes: [u8]) -> Text {
  if bytes.is_empty() { return empty_word }
  var text = ""
  for byte in bytes {
    if plain_bytes.has(byte) {
      text.push_char(Char(byte))
    } else {
      text.push('%')
      text.push_char(Char(hex_digits[byte >> 4]))
      text.push_char(Char(hex_digits[byte & 15]))
    }
  }

  text
}

// Undoes `word`. It also accepts unescaped bytes outside ASCII, so that people can type UTF-8.
pub fn parse_word(text: [u8]) -> List<u8>? {
  if text == empty_word.bytes { return List<u8>() }
  if text.is_empty() or text.has('"') { return none }
  text.percent_decode()
}

pub fn revision_line(key: [u8], revision: Revision) -> Text {
  match revision.value {
    some(value) => "put {word(key)} {revision.version} {word(value)}"
    none => "delete {word(key)} {revision.version}"
  }
}

pub fn range_line(range: RangeDeletion) -> Text {
  "delete-range {word(range.start)} {word(range.end)} {range.version}"
}

// Returns none for a blank line or a comment.
pub fn parse_line(line: [u8]) -> Entry? {
  words = line.words().list()
  verb = try words.first()
  if verb.starts_with("#") { return none }
  match (verb.utf8_lossy()[..], words[1..]) {
    ("put", [key, version, value]) =>
      :point(field(key), Revision { version: version_field(version), value: field(value) })
    ("delete", [key, version]) =>
      :point(field(key), Revision { version: version_field(version), value: none })
    ("delete-range", [start, end, version]) =>
      :range(checked_range(field(start), field(end), version_field(version)))
    else => fail LineProblem.bad_shape
  }
}

fn field(text: [u8]) -> List<u8> { parse_word(text) else fail LineProblem.bad_word }

fn version_field(text: [u8]) -> Version { text.to_u64() else fail LineProblem.bad_version }

fn checked_range(take start: Key, take end: Key, version: Version) -> RangeDeletion {
  if start >= end { fail LineProblem.empty_range }
  RangeDeletion { start, end, version }
}
