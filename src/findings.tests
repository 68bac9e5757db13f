// Compares both searches with a look at every value.
import random
import ./delete_search { Delete, DeleteSearch }
import ./range_search { RangeSearch }

const letters = "abcdefgh"

fn draw_key(edit rng: random.Rng) -> Key { [letters[rng.below(letters.size)]] }

fn draw_values(edit rng: random.Rng) -> List<Held> {
  List.filled_by(rng.below(40), _ => {
    Held { key: draw_key(edit rng), version: u64(rng.below(12)), file: rng.below(3) }
  })
}

// The lowest key, then its newest version, then the first file.
fn best_of(values: [Held]) -> Held? {
  try values.min_by(value => (value.key[..], -Int(value.version), value.file))
}

fn spans() -> List<(Key, Key)> {
  letters.bytes.flat_map(first => {
    letters.bytes.filter(last => first <= last).map(last => (concat([[first]]), concat([[last]])))
  })
}

test "each delete gets the best of the older values of its key, and a tie is refused" {
  var rng = random.new(u64(each(0..300)))
  var points = List.filled_by(rng.below(20), _ => (draw_key(edit rng), u64(rng.below(12)))).sorted()
  points.dedup()
  deletes = points.map(((key, version)) => Delete { key, version, source: 0 })
  var search = DeleteSearch(deletes)
  for (first, last) in spans() {
    expect search.touches(first, last) == deletes.any(delete => first <= delete.key <= last)
  }

  var values = List<Held>()
  for value in draw_values(edit rng) {
    if points.has((value.key, value.version)) {
      expect search.note(value) fails Delete { key: value.key, version: value.version, source: 0 }
    } else {
      search.note(value)
      values.push(value)
    }
  }

  found = Findings(by_key: search.finish())
  for (key, version) in points {
    expect found.beneath_delete(key, version)
      == best_of(values.filter(value => value.key == key and value.version < version))
  }
}

test "each range deletion gets the best of the older values that it covers" {
  var rng = random.new(u64(each(0..300)))
  var ranges = List
    .filled_by(rng.below(12), _ => {
      start = draw_key(edit rng)
      RangeDeletion { start, end: [start[0] + 1 + u8(rng.below(4))], version: u64(rng.below(12)) }
    })
    .sorted()
  ranges.dedup()
  var search = RangeSearch(ranges)
  for (first, last) in spans() {
    expect search.touches(first, last)
      == ranges.any(range => range.start <= last and first < range.end)
  }

  values = draw_values(edit rng)
  for value in values { search.note(value) }
  found = Findings(by_range: search.finish())
  for range in ranges {
    expect found.beneath_range(range)
      == best_of(values.filter(value => range.covers(value.key) and value.version < range.version))
  }
}
