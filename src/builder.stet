// Turns rows into a table's bytes, which can be taken a block at a time.
import crc
import ./blocks
import ./directory { Directory, IndexEntry }
import ./entries { Key, RangeDeletion, Row }

pub type Builder {
  output: List<u8> = [],  // Finished blocks that haven't been taken.
  block: List<u8> = [],   // The unfinished block.
  block_offset: Size = 0,
  block_first: Key = [],
  last_key: Key? = none,
  index: List<IndexEntry> = [],
  index_size: Size = 0,
}

// A finished table: the bytes that hadn't been taken yet, and the size and directory of the whole.
pub data Finished { rest: List<u8>, size: Size, directory: Directory }

pub fn Builder.new() -> Builder { Builder {} }

pub fn Builder.add(edit self, take row: Row) {
  require if @last_key is some(last) { last < row.key }

  if not @block.is_empty() and @last_key is some(last) {
    blocks.append_row(edit @block, last, row)
  } else {
    @block_first = row.key
    blocks.append_row(edit @block, [], row)
  }

  @last_key = take row.key
  if @block.size >= blocks.full_size { @finish_block() }
}

// Returns the table's size so far, without range deletions or the last block's index entry.
pub fn Builder.size(self) -> Int {
  @block_offset + @block.size + @index_size + directory.footer_size
}

// Returns the bytes that are finished, and haven't been returned before.
pub fn Builder.take_output(edit self) -> List<u8> { replace(edit @output, []) }

// The range deletions may be in any order, and may repeat.
pub fn Builder.finish(take self, take ranges: List<RangeDeletion>) -> Finished {
  claim every range: RangeDeletion {
    result.directory.ranges.has(range) == (old ranges).has(range)
  }

  if not @block.is_empty() { @finish_block() }
  ranges.sort()
  ranges.dedup()
  contents = Directory { index: @index, ranges }
  ending = contents.encode(@block_offset)
  Finished { rest: @output + ending, size: @block_offset + ending.size, directory: contents }
}

fn Builder.finish_block(edit self) {
  entry = IndexEntry {
    offset: @block_offset,
    size: @block.size,
    checksum: crc.crc32c(0, @block),
    first: @block_first,
    last: @last_key else panic("a block has a row"),
  }

  @index_size += entry.encoded_size()
  @index.push(entry)
  @block_offset += @block.size
  @output.extend(@block)
  @block.clear()
}
