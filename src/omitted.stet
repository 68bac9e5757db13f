// The key ranges of the files that are left out of a merge. Nothing else is known about those
// files, so each might hold any version of any key in its range.
must not panic

import ./entries { Key, RangeDeletion }

// An omitted file's first key and its last. Both are in the range.
pub data KeyRange { first: Key, last: Key }

// A range that's inside another is dropped, so both ends ascend and a binary search can be used.
pub type Omitted { ranges: List<KeyRange> }

pub fn Omitted.new(given: [KeyRange]) -> Omitted {
  var ranges = List<KeyRange>()
  for range in given.sorted_by(range => range.first[..]) {
    if ranges.last() is some(previous) and range.last <= previous.last { continue }
    ranges.push(range)
  }

  Omitted { ranges }
}

// Returns an omitted range that has this key.
pub fn Omitted.holding(self, key: [u8]) -> read KeyRange? {
  range = try @first_reaching(key)
  if range.first <= key { range } else { none }
}

// Returns an omitted range that has any of the keys that this deletion covers.
pub fn Omitted.beneath(self, deletion: RangeDeletion) -> read KeyRange? {
  range = try @first_reaching(deletion.start)
  if range.first < deletion.end { range } else { none }
}

fn Omitted.first_reaching(self, key: [u8]) -> read KeyRange? {
  @ranges.get(@ranges.partition_point(range => range.last < key))
}
