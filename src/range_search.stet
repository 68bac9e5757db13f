// Finds the older values beneath range deletions. The values may come in any order.
import ./entries { RangeDeletion }
import ./findings { Held }

// Thousands of ranges may cover one value, so the values are matched with them in batches. A batch
// has as many values as there are ranges, which spreads the cost of going through those.
pub type RangeSearch {
  ranges: [RangeDeletion],
  farthest: List<Size>,  // Of the ranges up to each one, the position of the last to end.
  found: List<Held?>,
  batch: List<Held> = [],
}
  claim are_beneath(@found, @ranges)

spec fn are_beneath(found: [Held?], ranges: [RangeDeletion]) -> Bool {
  found.size == ranges.size and every position, best in found {
    if best is some(value) { value.is_beneath(ranges[position]) }
  }
}

pub fn RangeSearch.new(ranges: [RangeDeletion]) -> RangeSearch {
  require ranges.is_sorted()

  var farthest = List<Size>()
  for position, range in ranges {
    before = farthest.last() else position
    farthest.push(if ranges[before].end < range.end { position } else { before })
  }

  RangeSearch { ranges, farthest, found: List.filled(ranges.size, none) }
}

// Whether any key from `first` to `last` is deleted.
pub fn RangeSearch.touches(self, first: [u8], last: [u8]) -> Bool {
  started = @ranges.partition_point(range => range.start <= last)
  started > 0 and first < @ranges[@farthest[started - 1]].end
}

pub fn RangeSearch.note(edit self, value: Held) {
  if not @touches(value.key, value.key) { return }
  @batch.push(value)
  if @batch.size >= @ranges.size { @match_batch() }
}

// Returns the value to name for each range deletion that has any.
pub fn RangeSearch.finish(take self) -> Map<RangeDeletion, Held> {
  claim findings.are_beneath(result)

  @match_batch()
  var by_range = Map<RangeDeletion, Held>()
  for position, best in take @found {
    if take best is some(value) { by_range[@ranges[position]] = value }
  }

  by_range
}

// In this order, the first older value after a range's start is the batch's best for that range. If
// it's past the range's end, so are all the rest.
fn RangeSearch.match_batch(edit self) {
  @batch.sort_with((a, b) => a.is_named_before(b))
  ranges = @ranges
  var waiting = Heap<Size>(), next: Size = 0
  for value in @batch {
    while ranges.get(next) is some(range) and range.start <= value.key {
      waiting.push(next, (a, b) => is_newer(ranges, a, b))
      next += 1
    }

    while waiting.peek() is some(newest) and value.version < ranges[newest].version {
      has_better = @found[newest] is some(best) and best.is_named_before(value)
      if ranges[newest].covers(value.key) and not has_better { @found[newest] = value }
      waiting.pop((a, b) => is_newer(ranges, a, b))
    }
  }

  @batch.clear()
}

fn is_newer(ranges: [RangeDeletion], a: Size, b: Size) -> Bool {
  ranges[a].version > ranges[b].version
}
