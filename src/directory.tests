import ./samples { put_row }

fn entry(offset: Size, size: Size, first: [u8], last: [u8]) -> IndexEntry {
  IndexEntry { offset, size, checksum: 7, first, last }
}

fn range(start: [u8], end: [u8]) -> RangeDeletion { RangeDeletion { start, end, version: 1 } }

// Encodes the directory, with a good checksum whatever it holds, and decodes it again.
fn reread(written: Directory, blocks_end: Size) -> Directory {
  bytes = written.encode(blocks_end)
  size = bytes.size - footer_size
  decode(bytes[..size], decode_footer(bytes[size..], blocks_end + size))
}

test "the layout, worked by hand" {
  written = Directory { index: [entry(0, 9, "a", "b")], ranges: [range("c", "d")] }
  body: List<u8> = [1, 9, 7, 0, 0, 0, 1, 'a', 1, 'b', 1, 'c', 1, 'd', 1]
  expect written.encode(9)
    == concat([body, u64(9).le_bytes(), crc.crc32c(0, body).le_bytes(), "SSTABLE1"])
  expect reread(written, 9) == written
}

test "range deletions read back" (ranges: List<RangeDeletion>) {
  var written = Directory { ranges: ranges.sorted() }
  written.ranges.dedup()
  expect reread(written, 0) == written
}

test "the blocks have to fill the space before the directory" {
  expect reread(Directory { index: [entry(0, 9, "a", "b")] }, each(8, 10)) fails :wrong_index
}

test "blocks and range deletions have to ascend" {
  expect reread(Directory { index: [entry(0, 9, "b", "a")] }, 9) fails :out_of_order
  expect reread(
    Directory { index: [entry(0, 4, "a", "b"), entry(4, 5, "b", "c")] },
    9,
  ) fails :out_of_order
  expect reread(
    Directory { ranges: [range("b", "c"), range(each("a", "b"), "c")] },
    0,
  ) fails :out_of_order
}

test "a block has to be the one that its index entry describes" {
  var block = List<u8>()
  blocks.append_row(edit block, [], put_row("a", 1, "x"))
  good = IndexEntry { ..entry(0, block.size, "a", "a"), checksum: crc.crc32c(0, block) }
  expect good.decode_block(block) == [put_row("a", 1, "x")]
  expect IndexEntry { ..good, checksum: 7 }.decode_block(block) fails :bad_checksum
  expect IndexEntry { ..good, first: [] }.decode_block(block) fails :wrong_index
  expect IndexEntry { ..good, last: "b".bytes }.decode_block(block) fails :wrong_index
}

test "impossible fields are refused, even under a good checksum" {
  body: List<u8> = match each(0..4) {
    0 => [0, 1, 'a', 1, 'a', 1]  // The range is empty.
    1 => [0, 1, 'b', 1, 'a', 1]  // It's backward.
    2 => [0, 1, 'a', 1, 'b']     // It has no version.
    else => [1, 0, 7, 0]         // The index is cut short.
  }

  expect decode(body, Footer {
    directory_offset: 0,
    checksum: crc.crc32c(0, body),
  }) fails :malformed
}
