// The end of a table: its block index, its range deletions and its footer. FORMAT.md has the
// layout.
must not panic

import crc
import cursor
import leb128
import ./blocks { Damage }
import ./entries { Key, RangeDeletion, Row }

pub const footer_size = 20
const magic = "SSTABLE1"

pub data IndexEntry { offset: Size, size: Size, checksum: u32, first: Key, last: Key }
pub data Directory { index: List<IndexEntry> = [], ranges: List<RangeDeletion> = [] }
pub data Footer { directory_offset: Size, checksum: u32 }

// Returns all that follows the blocks, which end at `offset`.
pub fn Directory.encode(self, offset: Size) -> List<u8> {
  var output = List<u8>()
  leb128.put(edit output, u64(@index.size))
  for entry in @index { append_index_entry(edit output, entry) }
  for range in @ranges { append_range(edit output, range) }

  checksum = crc.crc32c(0, output)
  output.put_le64(u64(offset))
  output.put_le32(checksum)
  output.extend(magic)
  output
}

pub fn IndexEntry.encoded_size(self) -> Size {
  var output = List<u8>()
  append_index_entry(edit output, self)
  output.size
}

fn append_index_entry(edit output: List<u8>, entry: IndexEntry) {
  leb128.put(edit output, u64(entry.size))
  output.put_le32(entry.checksum)
  cursor.put_length_prefixed(edit output, entry.first)
  cursor.put_length_prefixed(edit output, entry.last)
}

fn append_range(edit output: List<u8>, range: RangeDeletion) {
  cursor.put_length_prefixed(edit output, range.start)
  cursor.put_length_prefixed(edit output, range.end)
  leb128.put(edit output, range.version)
}

// `bytes` are the file's last, and start at `offset`.
pub fn decode_footer(bytes: [u8], offset: Size) -> Footer fails Damage {
  if bytes.size != footer_size or not bytes.ends_with(magic) { fail Damage.not_a_table }
  directory_offset = bytes.load_le64(0)
  if directory_offset > u64(offset) { fail Damage.malformed }
  Footer { directory_offset: Int(directory_offset), checksum: bytes.load_le32(8) }
}

pub fn decode(bytes: [u8], footer: Footer) -> Directory fails Damage {
  if crc.crc32c(0, bytes) != footer.checksum { fail Damage.bad_checksum }
  var input = cursor.new(bytes)
  (Directory {
    index: read_index(edit input, footer.directory_offset),
    ranges: read_ranges(edit input),
  }) catch cursor.Error(_) {
    fail Damage.malformed
  }
}

fn read_index(edit input: cursor.Cursor, blocks_end: Size) -> List<IndexEntry> {
  var index = List<IndexEntry>(), offset: Size = 0
  for _ in 0..input.varint_size() {
    size = input.varint_size()
    if size > blocks_end - offset { fail Damage.wrong_index }
    checksum = input.le32()
    first = input.length_prefixed()
    last = input.length_prefixed()
    if first > last { fail Damage.out_of_order }
    if index.last() is some(previous) and previous.last >= first { fail Damage.out_of_order }
    index.push(IndexEntry { offset, size, checksum, first, last })
    offset += size
  }

  if offset != blocks_end { fail Damage.wrong_index }
  index
}

fn read_ranges(edit input: cursor.Cursor) -> List<RangeDeletion> {
  var ranges = List<RangeDeletion>()
  while not input.is_at_end() {
    start = input.length_prefixed()
    end = input.length_prefixed()
    if start >= end { fail Damage.malformed }
    range = RangeDeletion { start, end, version: input.varint() }
    if ranges.last() is some(previous) and previous >= range { fail Damage.out_of_order }
    ranges.push(range)
  }

  ranges
}

// Decodes the block that this entry describes, and refuses any other.
pub fn IndexEntry.decode_block(self, bytes: [u8]) -> List<Row> fails Damage {
  if crc.crc32c(0, bytes) != @checksum { fail Damage.bad_checksum }
  rows = blocks.decode(bytes)
  if rows.is_empty() or rows[0].key != @first or rows[rows.size - 1].key != @last {
    fail Damage.wrong_index
  }

  rows
}
