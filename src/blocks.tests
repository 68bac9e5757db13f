import ./samples { encode_block, put_row, rows_of }

// A block ends with the row that fills it, as FORMAT.md says, and the rest go into further blocks.
fn expect_read_back(rows: [Row]) {
  var count = 0
  while count < rows.size and encode_block(rows[..count]).size < full_size { count += 1 }
  expect decode(encode_block(rows[..count])) == rows[..count]
  if count < rows.size { expect_read_back(rows[count..]) }
}

test "the layout, worked by hand" {
  rows = [
    put_row("ab", 300, "x"),
    Row {
      key: "abc".bytes,
      revisions: [Revision { version: 1, value: [] }, Revision { version: 2, value: none }],
    },
  ]
  block: List<u8> = [0, 2, 'a', 'b', 1, 0xac, 2, 2, 'x', 2, 1, 'c', 2, 1, 1, 2, 0]
  expect encode_block(rows) == block
  expect decode(block) == rows
}

test "rows read back" (points: List<(Key, Revision)>) { expect_read_back(rows_of(points)) }

test "so do rows that take more than one block" {
  expect_read_back(["a", "b", "c", "d"].map(key => put_row(key, 1, List.filled(9000, u8(0)))))
}

test "keys and versions have to ascend" {
  expect decode(encode_block([
    put_row("b", 1, "x"),
    put_row(each("a", "b"), 2, "x"),
  ])) fails :out_of_order
  expect decode([0, 1, 'a', 2, 5, 0, each(4, 5), 0]) fails :out_of_order
}

test "impossible fields are refused" {
  expect decode([1, 1, 'a', 1, 1, 0]) fails :malformed       // The first key has nothing to share.
  expect decode([0, 1, 'a', 0]) fails :malformed             // The row has no versions.
  expect decode([0, 1, 'a', 1, 1, 9, 'x']) fails :malformed  // The value is cut short.
}

test "no row follows a full block" {
  large = put_row("a", 1, List.filled(full_size, u8(0)))
  expect decode(encode_block([large])) == [large]
  expect decode(encode_block([large, put_row("b", 1, "x")])) fails :malformed
}
