import ./samples { put_row }

fn split(items: [Item], target_size: Int) -> List<Finished> {
  var splitter = Splitter(target_size), tables = List<Finished>()
  for item in items {
    if splitter.should_cut_at(item.key()) { tables.push(splitter.finish_table(item.key())) }
    splitter.add(item)
  }

  tables + [splitter.finish_table(none)]
}

fn range(start: [u8], end: [u8], version: Int) -> RangeDeletion {
  RangeDeletion { start, end, version: u64(version) }
}

fn numbered(number: Int) -> Text { "key{number.zero_pad(5)}" }

test "a range deletion is split where the table ends, and a key stays with one that starts at it" {
  items: List<Item> = [
    :range(range("a", "z", 9)),
    :row(put_row("a", 1, "x")),
    :range(range("m", "n", 8)),
    :row(put_row("m", 1, "x")),
    :row(put_row("n", 1, "x")),
  ]
  tables = split(items, 1)
  expect tables.map(each => each.directory.index[0].first) == ["a".bytes, "m".bytes, "n".bytes]
  expect tables.map(each => each.directory.ranges)
    == [[range("a", "m", 9)], [range("m", "n", 8), range("m", "n", 9)], [range("n", "z", 9)]]
}

test "only range deletions that have one version and overlap are joined" {
  expect join_overlaps([
    range("a", "c", 1),
    range("a", "f", 1),
    range("b", "c", 1),
    range("b", "d", 2),
    range("e", "g", 1),
    range("g", "h", 1),
  ]) == [range("a", "g", 1), range("b", "d", 2), range("g", "h", 1)]
}

test "each table but the last is just over the target, whatever fills it" {
  has_rows = each(true, false)
  items: List<Item> = List.filled_by(9000, i => {
    if has_rows and i % 10 != 0 {
      Item.row(put_row(numbered(i), 1, "some value"))
    } else {
      Item.range(range(numbered(i), numbered(i + 3), i))
    }
  })

  tables = split(items, 40_000)
  expect tables.size >= 4
  for finished in tables[..tables.size - 1] { expect 40_000 <= finished.size < 40_100 }
}

test "range deletions that alone would fill a table aren't copied for every key" {
  items = List.filled_by(200, i => Item.range(range("a", "z", i)))
    + List.filled_by(2000, i => Item.row(put_row(numbered(i), 1, "some value")))
  whole = split(items, 1 << 30)[0].size
  expect split(items, 100).sum(finished => finished.size) < 2 * whole
}
