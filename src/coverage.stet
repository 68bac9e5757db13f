// Tracks which range deletions cover a key, as the keys go by in ascending order.
import sorted { SortedSet }
import ./entries { RangeDeletion, Version }
import ./snapshots { Snapshots }

// A range deletion is named by its position in `ranges`.
pub type Coverage {
  ranges: [RangeDeletion],
  next: Size = 0,  // The first that hasn't started.
  by_end: Heap<Size> = Heap(),
  by_version: SortedSet<(Version, Size)> = SortedSet(),
}

pub fn Coverage.new(ranges: [RangeDeletion]) -> Coverage {
  require ranges.is_sorted()

  Coverage { ranges }
}

pub fn Coverage.advance_to(edit self, key: [u8]) {
  ranges = @ranges
  while @by_end.peek() is some(first) and ranges[first].end <= key {
    _ = @by_version.remove((ranges[first].version, first))
    @by_end.pop((a, b) => ranges[a].end < ranges[b].end)
  }

  while ranges.get(@next) is some(range) and range.start <= key {
    if key < range.end {
      _ = @by_version.add((range.version, @next))
      @by_end.push(@next, (a, b) => ranges[a].end < ranges[b].end)
    }

    @next += 1
  }
}

// Of the covering deletions that are newer than `version`, finds the first snapshot that reads any,
// and returns the newest that it reads. That one hides the version from all the same snapshots as
// they do together, so a key under thousands of deletions costs little more than a key under one.
pub fn Coverage.hider_of(self, version: Version, snapshots: Snapshots) -> Size? {
  if @by_version.is_empty() { return none }
  past_all: Size = @ranges.size
  (oldest, _) = try @by_version.iter().greater_than((version, past_all)).first()
  reader = snapshots.first_reader(oldest)
  (_, position) = try @by_version.iter().at_most((reader, past_all)).descending().first()
  position
}
