// Reads which keys and versions have values in a block. A block has no largest size, so this takes
// it a piece at a time, and never holds a whole value. FORMAT.md has the layout.
must not panic

import crc
import io
import leb128
import ./blocks { Damage, full_size }
import ./checksums
import ./directory { IndexEntry }
import ./entries { Key, Version }

// A key, and the versions at which it has a value, oldest first. Its deletions are left out.
pub data Outline { key: Key, versions: List<Version> }

// Refuses the same blocks as `IndexEntry.decode_block`, for the same reasons.
pub fn read_block(
  file: io.File,
  entry: IndexEntry,
  piece_size: u32 = checksums.piece_size,
) -> List<Outline> fails Damage | io.Error {
  var input = Pieces { file, block: entry, piece_size, offset: entry.offset, unread: entry.size }
  rows = read_rows(edit input, entry.size) catch Damage(damage) {
    input.finish()
    fail damage
  }

  input.finish()
  if rows.is_empty() or rows[0].key != entry.first or rows[rows.size - 1].key != entry.last {
    fail Damage.wrong_index
  }

  rows
}

fn read_rows(edit input: Pieces, block_size: Size) -> List<Outline> {
  var rows = List<Outline>()
  while input.remaining() > 0 {
    if block_size - input.remaining() >= full_size { fail Damage.malformed }
    row = read_row(edit input, if rows.last() is some(last) { last.key[..] } else { [] })
    if rows.last() is some(last) and row.key <= last.key { fail Damage.out_of_order }
    rows.push(row)
  }

  rows
}

fn read_row(edit input: Pieces, previous: [u8]) -> Outline {
  prefix = previous.slice(0, input.size()) else fail Damage.malformed
  key = input.key_after(prefix)
  count = input.size()
  if count == 0 { fail Damage.malformed }

  var versions = List<Version>(), older: Version? = none
  for _ in 0..count {
    version = input.number()
    if older is some(before) and version <= before { fail Damage.out_of_order }
    older = version
    tag = input.size()
    if tag == 0 { continue }
    input.skip(tag - 1)
    versions.push(version)
  }

  Outline { key, versions }
}

// A position in a block.
type Pieces {
  file: read io.File,
  block: read IndexEntry,
  piece_size: u32,
  offset: Size,       // Where the next piece begins.
  unread: Size,       // How much of the block is left from there.
  checksum: u32 = 0,  // Of all that has been read.
  buffer: List<u8> = [],
  at: Size = 0,  // How much of the buffer has been used.
}
  claim @at <= @buffer.size

fn Pieces.remaining(self) -> Int { @buffer.size - @at + @unread }

// Reads on until this many bytes are in the buffer, or the block ends.
fn Pieces.fill(edit self, wanted: Size) {
  if @buffer.size - @at >= wanted or @unread == 0 { return }
  size = min(max(wanted, Int(@piece_size)), @unread)
  piece = @file.read_exact(@offset, size) else fail @file.error(:changed)
  @offset = Size.of(@offset + size) else fail Damage.wrong_index
  @unread -= size
  @checksum = crc.crc32c(@checksum, piece)
  @buffer = concat([@buffer[@at..], piece])
  @at = 0
}

fn Pieces.number(edit self) -> u64 {
  @fill(leb128.max_size)
  var at: Int = @at
  number = leb128.read(@buffer, edit at) else fail Damage.malformed
  @at = at
  number
}

fn Pieces.size(edit self) -> Size { Size.of(@number()) else fail Damage.malformed }

fn Pieces.key_after(edit self, prefix: [u8]) -> Key {
  size = @size()
  if size > Int(@piece_size) {
    checksums.confirm(@file, @block.offset, @block.size, @block.checksum)
  }

  @fill(size)
  if size > @buffer.size - @at { fail Damage.malformed }
  @at += size
  concat([prefix, @buffer[@at - size..@at]])
}

fn Pieces.skip(edit self, size: Int) {
  if size > @remaining() { fail Damage.malformed }
  var left = size
  while left > 0 {
    @fill(1)
    step = min(left, @buffer.size - @at)
    @at += step
    left -= step
  }
}

// Reads the rest of the block, and checks the whole of it.
fn Pieces.finish(edit self) {
  @skip(@remaining())
  if @checksum != @block.checksum { fail Damage.bad_checksum }
}
