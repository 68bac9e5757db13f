// A block of rows whose keys share their prefixes. FORMAT.md has the layout.
must not panic

import cursor
import leb128
import ./entries { Key, Revision, Row }

// No row starts this far into a block. That also limits what its shared prefixes can expand to.
pub const full_size = 16_384

// The ways in which a table's bytes can be wrong.
pub table Damage | message: Str {
  not_a_table    | "it isn't a table, or its end is missing"
  bad_checksum   | "it's damaged: a checksum doesn't match"
  malformed      | "it's damaged: a field is cut short or impossible"
  out_of_order   | "it's damaged: its entries are out of order"
  wrong_index    | "it's damaged: its index doesn't match its blocks"
}

// Appends a row. `previous` is the key of the block's last row, and is empty if there's none.
pub fn append_row(edit block: List<u8>, previous: [u8], row: Row) {
  shared = row.key.common_prefix(previous).size
  leb128.put(edit block, u64(shared))
  cursor.put_length_prefixed(edit block, row.key[shared..])
  leb128.put(edit block, u64(row.revisions.size))
  for revision in row.revisions {
    leb128.put(edit block, revision.version)
    if revision.value is some(value) {
      leb128.put(edit block, u64(value.size + 1))
      block.extend(value)
    } else {
      leb128.put(edit block, 0)
    }
  }
}

pub fn decode(block: [u8]) -> List<Row> fails Damage {
  var input = cursor.new(block), rows = List<Row>()
  while not input.is_at_end() {
    if input.position() >= full_size { fail Damage.malformed }
    row = read_row(
      edit input,
      if rows.last() is some(last) { last.key[..] } else { [] },
    ) catch cursor.Error(_) {
      fail Damage.malformed
    }

    if rows.last() is some(last) and row.key <= last.key { fail Damage.out_of_order }
    rows.push(row)
  }

  rows
}

fn read_row(edit input: cursor.Cursor, previous: [u8]) -> Row {
  prefix = previous.slice(0, input.varint_size()) else fail Damage.malformed
  key: Key = concat([prefix, input.length_prefixed()])
  count = input.varint_size()
  if count == 0 { fail Damage.malformed }

  var revisions = List<Revision>()
  for _ in 0..count {
    version = input.varint()
    if revisions.last() is some(older) and version <= older.version { fail Damage.out_of_order }
    tag = input.varint_size()
    revisions.push(Revision { version, value: if tag == 0 { none } else { input.bytes(tag - 1) } })
  }

  Row { key, revisions }
}
