import system { FakeDisk }
import ./builder { Builder }
import ./entries { Key, RangeDeletion, Revision }
import ./samples { put_row, rows_of }

with Fs, Disk, FileInfo, FileControl = FakeDisk.new()

fn encode(rows: [Row], ranges: [RangeDeletion] = []) -> List<u8> {
  var builder = Builder(), bytes = List<u8>()
  for row in rows {
    builder.add(row)
    bytes += builder.take_output()
  }

  bytes + builder.finish(ranges).rest
}

fn open_bytes(bytes: [u8]) -> Table {
  Fs.files["t"] = bytes
  Table.open("t", "t")
}

fn read_rows(bytes: [u8]) -> List<Row> {
  opened = open_bytes(bytes)
  opened.scan().list()
}

test "a table reads back" (points: List<(Key, Revision)>, ranges: List<RangeDeletion>) {
  rows = rows_of(points)
  opened = open_bytes(encode(rows, ranges))
  expect opened.scan().list() == rows
  expect Set.of(opened.directory.ranges) == Set.of(ranges)
}

test "a scan can start and end at any key, or between two" {
  rows = List.filled_by(12, i => put_row("key{10 + 2 * i}", 1, List.filled(5000, u8(i))))
  opened = open_bytes(encode(rows))
  expect opened.directory.index.size == 3
  for number in 9..35 {
    from = "key{number.zero_pad(2)}"
    later = rows.filter(row => row.key >= from.bytes)
    expect opened.scan(Span { start: from.bytes }).list() == later
    for end in List.filled_by(35 - number, i => "key{(number + i).zero_pad(2)}") {
      expect opened.scan(Span { start: from.bytes, end: end.bytes }).list()
        == later.filter(row => row.key < end.bytes)
    }
  }
}

test "the span of a key has no other key" {
  rows = ["", "\0", "\0\0", "a", "a\0", "a\0a", "aa"].map(key => put_row(key, 1, "x"))
  opened = open_bytes(encode(rows))
  for row in rows { expect opened.scan(Span.of_key(row.key)).list() == [row] }
}

test "any flipped bit, and any cut, is noticed" {
  good = encode(
    [put_row("apple", 3, "red"), put_row("apricot", 200, "")],
    [RangeDeletion { start: "a".bytes, end: "b".bytes, version: 9 }],
  )
  for at in 0..good.size {
    expect read_rows(good[..at]) fails Unreadable { .. }
    for bit in 0..8 {
      var bad = copy good
      bad[at] ^= u8(1) << bit
      expect read_rows(bad) fails Unreadable { .. }
    }
  }
}

test "a table that's cut or rewritten after it's opened is noticed" {
  opened = open_bytes(encode([put_row("a", 1, "x")]))
  file = io.open_to_write("t")
  if each(true, false) { file.resize(3) } else { file.write_at(0, encode([put_row("a", 1, "y")])) }
  expect opened.scan() fails Unreadable { .. }
}

// The most bytes that came from the disk at once, and so were in memory together.
fn largest_read() -> Int {
  Disk.read_at.calls.filter_map(call => if call.result is :ok(size) { size } else { none }).max()
    else 0
}

test "a footer that points far before the directory is noticed without loading all that's between" {
  var bytes = encode(List.filled_by(130, i => put_row("key{100 + i}", 1, List.filled(9000, u8(7)))))
  expect bytes[bytes.size - 18] == 0x11
  bytes[bytes.size - 18] = 0x01
  expect open_bytes(bytes) fails Unreadable { message: "t: it's damaged: a checksum doesn't match" }
  expect largest_read() <= 65_536
}

// The key's bytes would make a large number, if a damaged length ran on into them.
test "whichever bit is flipped, a damaged table is never read in larger pieces than a sound one" {
  set_time_limit(120s)
  good = encode([put_row("é!", 1, List.filled(150_000, u8(7)))])
  var bytes = copy good
  if each(true, false) {
    distance = each(0..40)  // That covers the row's fields, or the directory and the footer.
    bytes[each(distance, good.size - 1 - distance)] ^= u8(1) << each(0..8)
    expect outline_all(bytes) fails Unreadable { .. }
  } else {
    outline_all(bytes)
  }

  expect largest_read() <= 65_536
}

fn outline_all(bytes: [u8]) {
  opened = open_bytes(bytes)
  for entry in opened.directory.index { _ = opened.outline(entry) }
}
