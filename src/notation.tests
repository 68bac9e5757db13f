test "bytes that would break a line are escaped" {
  expect word("user/7") == "user/7"
  expect word("a b%\"\n") == "a%20b%25%22%0A"
  expect word([0, 255]) == "%00%FF"
  expect word([]) == `""`
}

test "UTF-8 can be typed as it is" { expect parse_word("é") == parse_word("%c3%A9") }

test "a revision reads back from its line" (key: Key, revision: Revision) {
  expect parse_line(revision_line(key, revision)) == :point(key, revision)
}

test "a range deletion reads back from its line" (range: RangeDeletion) {
  expect parse_line(range_line(range)) == :range(range)
}

test "blank lines and comments hold no entry" {
  expect parse_line(each("", " \t", "# put a 1 x")) is none
}

test "a bad line says what's wrong" {
  expect parse_line(each("put a 1", "put a 1 x y", "delete a", "erase a 1")) fails :bad_shape
  expect parse_line(each("put a% 1 x", `put "a" 1 x`)) fails :bad_word
  expect parse_line(each("delete a -1", "delete a 18446744073709551616")) fails :bad_version
  expect parse_line(each("delete-range a a 1", "delete-range b a 1")) fails :empty_range
}
