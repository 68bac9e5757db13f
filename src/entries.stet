// What a table holds: the versions of single keys, and deletions of whole ranges of keys.

// Keys are ordered byte by byte. Any bytes will do, and so will none.
pub type Key = List<u8>

// A greater version is newer. A snapshot is a version too, and reads nothing newer than itself.
pub type Version = u64

// The snapshot of a reader who sees everything.
pub const latest: Version = u64.max_value()

// The keys from `start` up to, but not including, `end`. By default, that's all of them.
pub data Span { start: Key = [], end: Key? = none }

// Nothing lies between a key, and that key with a zero byte after it.
pub fn Span.of_key(key: [u8]) -> Span { Span { start: key, end: concat([key, [0]]) } }

pub fn Span.ends_by(self, key: [u8]) -> Bool { @end is some(end) and end <= key }

// One version of a key. It's a deletion if it has no value.
pub data Revision { version: Version, value: List<u8>? }

// All that one table holds for a key, oldest first.
pub data Row { key: Key, revisions: List<Revision> }

pub spec fn is_oldest_first(revisions: [Revision]) -> Bool {
  every at in 1..revisions.size { revisions[at - 1].version < revisions[at].version }
}

// Hides the older versions of each key from `start` up to, but not including, `end`.
pub data RangeDeletion { start: Key, end: Key, version: Version } where start < end

RangeDeletion is Ordered

pub fn RangeDeletion.covers(self, key: [u8]) -> Bool { @start <= key < @end }

// Returns the part below the key, and the rest.
pub fn RangeDeletion.split_at(self, key: [u8]) -> (RangeDeletion, RangeDeletion) {
  require @start < key < @end

  claim result.0.version == @version and result.1.version == @version
  claim every other: Key {
    result.0.covers(other) == (@covers(other) and other < key)
      and result.1.covers(other) == (@covers(other) and other >= key)
  }

  (RangeDeletion { ..self, end: key }, RangeDeletion { ..self, start: key })
}
