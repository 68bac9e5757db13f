// Reads a table file. Only its directory and one block at a time are kept in memory.
import io
import ./blocks { Damage }
import ./checksums
import ./directory { Directory, IndexEntry, footer_size }
import ./entries { Row, Span }
import ./outline { Outline }

// An input or a store that can't be read, is damaged or mustn't be used.
pub data Unreadable { message: Text }

pub type Table {
  pub readonly name: Text,
  pub readonly size: Size,
  pub readonly directory: Directory,
  file: io.File,
}

pub fn Table.open(path: Path, name: Str) -> Table fails Unreadable {
  Table.of_file(reading(name, () => io.open(path)), name)
}

pub fn Table.of_file(take file: io.File, name: Str) -> Table fails Unreadable {
  (size, contents) = reading(name, () => {
    size = file.size()
    footer_offset = Size.of(size - footer_size) else fail Damage.not_a_table
    footer = directory.decode_footer(read_part(file, footer_offset, footer_size), footer_offset)
    directory_size = footer_offset - footer.directory_offset
    if directory_size > checksums.piece_size {
      checksums.confirm(file, footer.directory_offset, directory_size, footer.checksum)
    }

    bytes = read_part(file, footer.directory_offset, directory_size)
    (size, directory.decode(bytes, footer))
  })

  Table { name, size, directory: contents, file }
}

// Reads one of its blocks, but not the values in it.
pub fn Table.outline(self, entry: IndexEntry) -> List<Outline> fails Unreadable {
  reading(@name, () => outline.read_block(@file, entry))
}

// A position among one table's rows.
pub type Scan {
  source: read Table,
  span: Span,
  next_block: Size,
  rows: List<Row> = [],  // What's left of the current block, last row first.
}

// Goes through the rows of these keys, and reads only the blocks that the index says may have any.
pub fn Table.scan(self, take span: Span = Span {}) -> Scan fails Unreadable {
  first_block = @directory.index.partition_point(entry => entry.last < span.start)
  var scan = Scan { source: self, span, next_block: first_block }
  scan.read_next_block()
  scan.rows.retain(row => row.key >= scan.span.start)
  scan
}

pub Scan is Iterator {
  fn next(edit self) -> Row? fails Unreadable {
    if @rows.is_empty() { @read_next_block() }
    @rows.pop()
  }
}

fn Scan.read_next_block(edit self) {
  entry = @source.directory.index.get(@next_block) else return
  if @span.ends_by(entry.first) { return }
  @rows = reading(@source.name, () => {
    entry.decode_block(read_part(@source.file, entry.offset, entry.size))
  })

  @rows.truncate(@rows.partition_point(row => not @span.ends_by(row.key)))
  @rows.reverse()
  @next_block += 1
}

fn read_part(file: io.File, offset: Int, size: Int) -> List<u8> {
  file.read_exact(offset, size) else fail file.error(:changed)
}

// Names the table in any failure of `work`.
fn reading<T: Owned>(name: Str, work: fn() -> T fails Damage | io.Error) -> T fails Unreadable {
  work() catch e {
    match e {
      Damage(damage) => fail Unreadable { message: "{name}: {damage.message}" }
      io.Error(problem) => fail Unreadable { message: problem.unquoted() }
    }
  }
}
