// Builds rows and blocks for tests.
import ./blocks
import ./entries { Key, Revision, Row, Version }

pub fn put_row(key: [u8], version: Version, value: [u8]) -> Row {
  Row { key, revisions: [Revision { version, value }] }
}

// Sorts generated entries into rows, with the first of any that share a key and a version.
pub fn rows_of(points: [(Key, Revision)]) -> List<Row> {
  var rows = List<Row>()
  for (key, revision) in points.sorted_by(point => (point.0[..], point.1.version)) {
    if edit rows.last() is some(row) and row.key == key {
      if row.revisions.all(other => other.version != revision.version) {
        row.revisions.push(revision)
      }
    } else {
      rows.push(Row { key, revisions: [revision] })
    }
  }

  rows
}

// Puts the rows in one block, as they are, even if they're out of order or overfill it.
pub fn encode_block(rows: [Row]) -> List<u8> {
  var block = List<u8>(), previous = Key()
  for row in rows {
    blocks.append_row(edit block, previous, row)
    previous = row.key
  }

  block
}
