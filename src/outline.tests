import system { FakeDisk }
import ./entries { Revision, Row }
import ./samples { encode_block, put_row, rows_of }

with Fs, Disk, FileInfo, FileControl = FakeDisk.new()

fn entry_of(block: [u8], rows: [Row]) -> IndexEntry {
  IndexEntry {
    offset: 3,
    size: block.size,
    checksum: crc.crc32c(0, block),
    first: rows.first()?.key else [],
    last: rows.last()?.key else [],
  }
}

type Outcome = rows(List<Outline>) | refused(Damage)

fn outline_of(row: Row) -> Outline {
  values = row.revisions.filter(revision => revision.value is not none)
  Outline { key: row.key, versions: values.map(revision => revision.version) }
}

// The outline has to be that of the decoded rows, or else to fail just as decoding does.
fn expect_same_as_decoded(block: [u8], entry: IndexEntry, piece_size: u32) {
  Fs.files["t"] = concat(["pre", block, "post"])
  decoded = Outcome.rows(entry.decode_block(block).map(outline_of)) catch damage {
    Outcome.refused(damage)
  }

  outlined = Outcome.rows(read_block(io.open("t"), entry, piece_size)) catch Damage(damage) {
    Outcome.refused(damage)
  }

  expect outlined == decoded
}

test "an outline has the versions of the values, whatever the size of a piece" (
  points: List<(Key, Revision)>,
  piece_size: u8,
) {
  rows = rows_of(points)
  block = encode_block(rows)
  expect_same_as_decoded(block, entry_of(block, rows), piece_size)
}

test "a changed or cut block is judged as it is when decoded, even if its checksum matches" {
  rows = [
    put_row("ab", 300, "x"),
    Row {
      key: "abc".bytes,
      revisions: [Revision { version: 1, value: [] }, Revision { version: 2, value: none }],
    },
    put_row("b", u64.max_value(), "long enough to span pieces"),
  ]
  good = encode_block(rows)
  piece_size: u32 = each(1, 11, 1000)
  for at in 0..good.size {
    expect_same_as_decoded(good[..at], entry_of(good[..at], rows), piece_size)
    for bit in 0..8 {
      var bad = copy good
      bad[at] ^= u8(1) << bit
      expect_same_as_decoded(bad, entry_of(good, rows), piece_size)
      expect_same_as_decoded(bad, entry_of(bad, rows), piece_size)
    }
  }
}

test "a value can be larger than a piece, but no row follows a full block" {
  rows = [put_row("a", 1, List.filled(each(16_377, 16_378, 200_000), u8(7))), put_row("b", 1, "x")]
  for some_rows in [rows[..1], rows[..]] {
    block = encode_block(some_rows)
    expect_same_as_decoded(block, entry_of(block, some_rows), 4096)
  }
}

test "a file that ends within the block is noticed" {
  rows = [put_row("a", 1, "x")]
  Fs.files["t"] = encode_block(rows)
  expect read_block(io.open("t"), entry_of(encode_block(rows), rows)) fails io.Error {
    reason: :changed,
    ..,
  }
}
