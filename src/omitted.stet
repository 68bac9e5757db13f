// The key ranges of the files that are left out of a merge. Nothing else is known about those
// files, so each might hold any version of any key in its range.
must not panic

import ./entries { Key, RangeDeletion }

// An omitted file's first key and its last. Both are in the range.
pub data KeyRange { first: Key, last: Key }

// A range that's inside another is dropped, so both ends ascend and a binary search can be used.
pub type Omitted { ranges: List<KeyRange> }
  claim is_staircase(@ranges)

spec fn is_staircase(ranges: [KeyRange]) -> Bool {
  every i in 0..ranges.size {
    every j in i + 1..ranges.size {
      ranges[i].first <= ranges[j].first and ranges[i].last < ranges[j].last
    }
  }
}

spec fn any_holds(ranges: [KeyRange], key: [u8]) -> Bool {
  any range in ranges { range.first <= key <= range.last }
}

pub spec fn Omitted.might_hold(self, key: [u8]) -> Bool { any_holds(@ranges, key) }

pub fn Omitted.new(given: [KeyRange]) -> Omitted {
  claim every key: Key { result.might_hold(key) == any_holds(given, key) }
  claim every range in result.ranges { given.has(range) }

  by_first = given.sorted_by(range => range.first[..])
  var ranges = List<KeyRange>()
  for at, range in by_first {
    invariant is_staircase(ranges)
    invariant every kept in ranges {
      every later in at..by_first.size { kept.first <= by_first[later].first }
    }

    invariant every key: Key { any_holds(ranges, key) == any_holds(by_first[..at], key) }

    if ranges.last() is some(previous) and range.last <= previous.last { continue }
    ranges.push(range)
  }

  Omitted { ranges }
}

// Returns an omitted range that has this key.
pub fn Omitted.holding(self, key: [u8]) -> read KeyRange? {
  claim (result is not none) == @might_hold(key)
  claim if result is some(range) { @ranges.has(range) and range.first <= key <= range.last }

  range = try @first_reaching(key)
  if range.first <= key { range } else { none }
}

// Returns an omitted range that has any of the keys that this deletion covers.
pub fn Omitted.beneath(self, deletion: RangeDeletion) -> read KeyRange? {
  claim if result is none {
    every key: Key { not (deletion.covers(key) and @might_hold(key)) }
  }

  claim if result is some(range) {
    @ranges.has(range) and range.first < deletion.end and deletion.start <= range.last
  }

  range = try @first_reaching(deletion.start)
  if range.first < deletion.end { range } else { none }
}

fn Omitted.first_reaching(self, key: [u8]) -> read KeyRange? {
  @ranges.get(@ranges.partition_point(range => range.last < key))
}
