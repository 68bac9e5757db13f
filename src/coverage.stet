// Tracks which range deletions cover a key, as the keys go by in ascending order.
import sorted { SortedMap }
import ./entries { Key, RangeDeletion, Version }
import ./snapshots { Snapshots }

// A range deletion is named by its position in `ranges`.
pub type Coverage {
  pub readonly ranges: [RangeDeletion],
  pub readonly key: Key = [],
  next: Size = 0,  // The first that hasn't started.
  open: Open = Open {},
}
  claim starts_ascend(@ranges) and @next <= @ranges.size and @open.is_consistent(@ranges)

  // The open ones are just those that have started, and cover the current key.
  claim every position in 0..@ranges.size {
    @open.has(@ranges, position) == (position < @next and @ranges[position].covers(@key))
  }

  claim every position in 0..@next { @ranges[position].start <= @key }

// Some of the range deletions, in two orders.
type Open { by_end: Heap<Size> = Heap(), by_version: SortedMap<(Version, Size), ()> = SortedMap() }

// A position that's out of range comes last, so that this is an order on any numbers.
fn ends_before(ranges: [RangeDeletion], a: Size, b: Size) -> Bool {
  a < ranges.size and (b >= ranges.size or ranges[a].end < ranges[b].end)
}

spec fn starts_ascend(ranges: [RangeDeletion]) -> Bool {
  every i in 0..ranges.size {
    every j in i..ranges.size { ranges[i].start <= ranges[j].start }
  }
}

spec fn Open.has(self, ranges: [RangeDeletion], position: Int) -> Bool {
  0 <= position < ranges.size and @by_version.has((ranges[position].version, position))
}

spec fn Open.is_consistent(self, ranges: [RangeDeletion]) -> Bool {
  @by_version.is_valid()
    and (every position in @by_end.items() { position < ranges.size })
    and is_heap(@by_end.items(), (a, b) => ends_before(ranges, a, b))
    and (every entry in @by_version.entries() {
      @by_end.items().has(entry.key.1) and ranges[entry.key.1].version == entry.key.0
    })
}

fn Open.add(edit self, ranges: [RangeDeletion], position: Size) {
  proved require @is_consistent(ranges) and position < ranges.size

  claim @is_consistent(ranges)
  claim every other in 0..ranges.size {
    @has(ranges, other) == (other == position or (old self).has(ranges, other))
  }

  _ = @by_version.put((ranges[position].version, position), ())
  @by_end.push(position, (a, b) => ends_before(ranges, a, b))
}

// Removes those that end at this key or before it.
fn Open.close(edit self, ranges: [RangeDeletion], key: [u8]) {
  proved require @is_consistent(ranges)

  claim @is_consistent(ranges)
  claim every position in 0..ranges.size {
    @has(ranges, position) == ((old self).has(ranges, position) and key < ranges[position].end)
  }

  while @by_end.peek() is some(first) and ranges[first].end <= key {
    invariant @is_consistent(ranges)
    invariant every position in 0..ranges.size {
      if @has(ranges, position) {
        (old self).has(ranges, position)
      } else {
        not (old self).has(ranges, position) or ranges[position].end <= key
      }
    }

    _ = @by_version.remove((ranges[first].version, first))
    @by_end.pop((a, b) => ends_before(ranges, a, b))
  }

  proof heap_root_is_minimum(@by_end.items(), (a, b) => ends_before(ranges, a, b))
}

pub fn Coverage.new(ranges: [RangeDeletion]) -> Coverage {
  require ranges.is_sorted()

  claim result.ranges == ranges

  Coverage { ranges }
}

// Whether it has caught up with this key, which a new one may not have.
pub spec fn Coverage.is_at(self, key: [u8]) -> Bool {
  @key == key and (@next == @ranges.size or key < @ranges[@next].start)
}

pub fn Coverage.advance_to(edit self, key: [u8]) {
  require @key <= key

  claim @is_at(key) and @ranges == old @ranges

  ranges = @ranges
  @open.close(ranges, key)
  while ranges.get(@next) is some(range) and range.start <= key {
    invariant @next <= ranges.size and @open.is_consistent(ranges)
    invariant every position in 0..ranges.size {
      @open.has(ranges, position) == (position < @next and ranges[position].covers(key))
    }

    invariant every position in 0..@next { ranges[position].start <= key }

    if key < range.end { @open.add(ranges, @next) }
    @next += 1
  }

  @key.clear()
  @key.extend(key)
}

// Of the covering deletions that are newer than `version`, finds the first snapshot that reads any,
// and returns the newest that it reads. That one hides the version from all the same snapshots as
// they do together, so a key under thousands of deletions costs little more than a key under one.
pub fn Coverage.hider_of(self, version: Version, snapshots: Snapshots) -> Size? {
  proved require @is_at(@key)

  claim if result is some(hider) {
    hider < @ranges.size and @ranges[hider].covers(@key) and version < @ranges[hider].version
  }

  // No snapshot reads a newer deletion of this key without reading the hider too.
  claim every range in @ranges {
    if range.covers(@key) and version < range.version {
      result is some(hider) and @ranges[hider].version <= snapshots.first_reader(range.version)
    }
  }

  by_version = @open.by_version
  if by_version.is_empty() { return none }
  past_all: Size = @ranges.size
  (oldest, _) = (try by_version.iter().greater_than((version, past_all)).first()).key
  reader = snapshots.first_reader(oldest)
  (_, position) = (try by_version.iter().at_most((reader, past_all)).descending().first()).key
  position
}
