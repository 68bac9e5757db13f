// Divides what survives a merge into tables of about one size, whose ranges of keys don't overlap.
import leb128
import ./builder { Builder, Finished }
import ./entries { Key, RangeDeletion, Row, Version }

pub type Item = row(Row) | range(RangeDeletion)

pub fn Item.key(self) -> [u8] {
  match self {
    :row(row) => row.key
    :range(range) => range.start
  }
}

// Joins the range deletions that have one version and overlap. A cut could otherwise leave two
// pieces that are the same, which a Splitter would count twice though a table stores them once.
pub fn join_overlaps(ranges: [RangeDeletion]) -> List<RangeDeletion> {
  require ranges.is_sorted()

  claim every key: Key {
    every version: Version {
      deletes(result, key, version) == deletes(ranges, key, version)
    }
  }

  claim are_apart(result)

  var joined = List<RangeDeletion>(), last_by_version = Map<Version, Size>()
  for at, range in ranges {
    invariant every key: Key {
      every version: Version {
        deletes(joined, key, version) == deletes(ranges[..at], key, version)
      }
    }

    invariant every version: Version {
      if last_by_version.get(version) is some(last) {
        last < joined.size and joined[last].version == version
      }
    }

    invariant every i, each in joined {
      last_by_version.get(each.version) is some(last) and i <= last
    }

    invariant are_apart(joined)
    invariant every each in joined { at == ranges.size or each.start <= ranges[at].start }

    if last_by_version.get(range.version) is some(last) and range.start < joined[last].end {
      if joined[last].end < range.end { joined[last].end = range.end }
    } else {
      last_by_version[range.version] = joined.size
      joined.push(range)
    }
  }

  joined
}

// Whether each range deletion ends by the start of any later one that has its version.
spec fn are_apart(ranges: [RangeDeletion]) -> Bool {
  every i in 0..ranges.size {
    every j in i + 1..ranges.size {
      if ranges[i].version == ranges[j].version { ranges[i].end <= ranges[j].start }
    }
  }
}

// Its items come in order of their keys, and their range deletions from `join_overlaps`.
pub type Splitter {
  target_size: Int,
  last_key: Key? = none,  // The greatest key that's known to belong in the current table.
  builder: Builder = Builder(),
  ranges: List<RangeDeletion> = [],
  open_ends: Heap<Key> = Heap(),  // The ends of those ranges that reach past the current key.
  ranges_size: Int = 0,  // The bytes that the ranges take, apart from their open ends.
  inherited_size: Int = 0,  // The part of that which was carried over from the previous table.
}

pub fn Splitter.new(target_size: Int) -> Splitter { Splitter { target_size } }

// Says whether the current table should end before the next item, which has this key.
pub fn Splitter.should_cut_at(edit self, key: [u8]) -> Bool {
  claim if result { @last_key is some(last) and last < key }

  if not (@last_key is some(last) and last < key) { return false }
  while @open_ends.peek() is some(end) and end <= key {
    @ranges_size += key_size(end)
    @open_ends.pop((a, b) => a < b)
  }

  size = @builder.size() + @ranges_size + @open_ends.size * key_size(key)

  // A cut repeats each range deletion that crosses it. If those alone filled a table, each key
  // would get a copy of them all, so a table has to have at least as much of its own as its cut
  // costs.
  cut_cost = @open_ends.size * (2 * key_size(key) + leb128.max_size)
  size >= @target_size and @builder.size() + @ranges_size - @inherited_size >= cut_cost
}

pub fn Splitter.add(edit self, take item: Item) {
  require if @last_key is some(last) { last <= item.key() }

  claim @ranges == if old item is :range(range) { old @ranges + [range] } else { old @ranges }

  @last_key = item.key()
  match take item {
    // allow(slow-guard): one comparison of keys confirms that they ascend.
    :row(row) => @builder.add(row)
    :range(range) => @add_range(range)
  }
}

// Returns the current table's bytes that are finished, and haven't been returned before.
pub fn Splitter.take_output(edit self) -> List<u8> { @builder.take_output() }

// Finishes the current table. If there's a next key, it and all above it go into a new table.
pub fn Splitter.finish_table(edit self, next_key: [u8]?) -> Finished {
  require if next_key is some(key) { @last_key is some(last) and last < key }

  // Each key keeps all of its range deletions, and they're all in that key's table.
  claim every key: Key {
    every version: Version {
      was_deleted = deletes(old @ranges, key, version)
      deletes(result.directory.ranges, key, version) == (was_deleted and is_before(key, next_key))
        and deletes(@ranges, key, version) == (was_deleted and not is_before(key, next_key))
    }
  }

  current = replace(edit self, Splitter { target_size: @target_size, last_key: next_key })
  var ranges = List<RangeDeletion>()
  spec all = current.ranges
  for at, range in take current.ranges {
    invariant every key: Key {
      every version: Version {
        was_deleted = deletes(all[..at], key, version)
        deletes(ranges, key, version) == (was_deleted and is_before(key, next_key))
          and deletes(@ranges, key, version) == (was_deleted and not is_before(key, next_key))
      }
    }

    if next_key is some(key) and key < range.end {
      (below, above) = range.split_at(key)
      ranges.push(below)
      @add_range(above)
    } else {
      ranges.push(range)
    }
  }

  @inherited_size = @ranges_size
  current.builder.finish(ranges)
}

spec fn deletes(ranges: [RangeDeletion], key: [u8], version: Version) -> Bool {
  any range in ranges { range.covers(key) and range.version == version }
}

spec fn is_before(key: [u8], cut: [u8]?) -> Bool {
  if cut is some(first) { key < first } else { true }
}

fn Splitter.add_range(edit self, take range: RangeDeletion) {
  @ranges_size += key_size(range.start) + number_size(range.version)
  @open_ends.push(range.end, (a, b) => a < b)
  @ranges.push(range)
}

fn key_size(key: [u8]) -> Int { number_size(u64(key.size)) + key.size }

fn number_size(number: u64) -> Int { max(number.bit_width(), 1).ceil_div(7) }
