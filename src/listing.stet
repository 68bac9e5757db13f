// Converts between a table and a listing, which has a line of text for each entry.
import ./builder { Builder }
import ./directory { Directory }
import ./entries { Key, RangeDeletion, Revision, Row }
import ./notation { word }
import ./tables { Table, Unreadable }

// Follows what was printed of a table that couldn't be read to its end.
pub const incomplete_line = "incomplete-listing"

pub data BadListing { line_number: Int, message: Text }

data Point { key: Key, revision: Revision, line_number: Int }

// Returns a table with the listing's entries, which may be in any order.
pub fn pack(text: [u8]) -> List<u8> fails BadListing {
  var points = List<Point>(), ranges = List<RangeDeletion>(), line_number = 0
  for line in text.split('\n') {
    line_number += 1
    entry = notation.parse_line(line) catch problem {
      refuse_incomplete(text)
      fail BadListing { line_number, message: problem.message }
    }

    match take entry {
      some(:point(key, revision)) => points.push(Point { key, revision, line_number })
      some(:range(range)) => ranges.push(range)
      none => {}
    }
  }

  points.sort_by(point => (point.key[..], point.revision.version))
  var builder = Builder()

  // allow(slow-guard): one comparison of keys confirms that they ascend.
  for same_key in points.chunks_by(point => point.key[..]) { builder.add(row_of(same_key)) }
  builder.finish(ranges).rest
}

// The mark isn't an entry, so only a listing with a bad line can have it. It's reported ahead of
// the others, since mending those wouldn't make the listing whole.
fn refuse_incomplete(text: [u8]) {
  var line_number = 0
  for line in text.split('\n') {
    line_number += 1
    if line.trim() == incomplete_line.bytes {
      problem = "the listing is incomplete, as dump couldn't read all of its table"
      advice = "To keep just the entries that were read, remove this line"
      fail BadListing { line_number, message: "{problem}. {advice}" }
    }
  }
}

fn row_of(points: [Point]) -> Row {
  for i in 1..points.size {
    if points[i].revision.version == points[i - 1].revision.version {
      fail BadListing {
        line_number: points[i].line_number,
        message: "line {points[i - 1].line_number} has the same key and version",
      }
    }
  }

  Row { key: points[0].key, revisions: points.map(point => point.revision) }
}

// Prints the listing that `pack` would turn back into this table.
pub fn dump<E>(source: Table, print: fn(Str) fails E | Unreadable) {
  for range in source.directory.ranges { print(notation.range_line(range)) }
  for row in source.scan() {
    for revision in row.revisions { print(notation.revision_line(row.key, revision)) }
  }
}

// Describes a table in one line. Its range of keys leaves out the range deletions, since it's meant
// for --omit, which asks where the table might hold a value.
pub fn summary(name: Str, size: Int, contents: Directory) -> Text {
  keys = if contents.index.first() is some(first) and contents.index.last() is some(last) {
    "keys {word(first.first)} to {word(last.last)} in {contents.index.size.with_noun("block", "blocks")}"
  } else {
    "no keys"
  }

  ranges = contents.ranges.size.with_noun("range deletion", "range deletions")
  "{name}: {size.with_commas()} bytes, {keys}, {ranges}"
}
