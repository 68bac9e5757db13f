// What a store's left-out tables were found to hold beneath the inputs' deletions.
import ./entries { Key, RangeDeletion, Revision, Version }

// A value in a left-out table. `file` is that table's position, in byte order of their names.
pub data Held { key: Key, version: Version, file: Size }

// A reason names the lowest key, then its newest version, then the first file.
pub fn Held.is_named_before(self, other: Held) -> Bool {
  (@key[..], other.version, @file) < (other.key[..], @version, other.file)
}

pub spec fn Held.is_beneath(self, range: RangeDeletion) -> Bool {
  range.covers(@key) and @version < range.version
}

// With no store, nothing is found.
pub type Findings {
  pub readonly by_key: Map<Key, List<Held>> = Map(),  // Each list is oldest first.
  pub readonly by_range: Map<RangeDeletion, Held> = Map(),
}
  claim are_filed_by_key(@by_key) and are_beneath(@by_range)

pub spec fn are_filed_by_key(by_key: Map<Key, List<Held>>) -> Bool {
  every key, values in by_key {
    every value in values { value.key == key }
  }
}

pub spec fn are_beneath(by_range: Map<RangeDeletion, Held>) -> Bool {
  every range, value in by_range { value.is_beneath(range) }
}

pub fn Findings.new(
  take by_key: Map<Key, List<Held>> = Map(),
  take by_range: Map<RangeDeletion, Held> = Map(),
) -> Findings {
  proved require are_filed_by_key(by_key) and are_beneath(by_range)

  Findings { by_key, by_range }
}

// Returns the older value to name for an input's `delete`, if there's any.
pub fn Findings.beneath_delete(self, key: [u8], version: Version) -> read Held? {
  claim if result is some(value) { value.key == key and value.version < version }

  values = try @by_key.get(key)
  values.get(values.partition_point(value => value.version < version) - 1)
}

// Returns the older value to name for an input's range deletion, if there's any.
pub fn Findings.beneath_range(self, range: RangeDeletion) -> read Held? {
  claim if result is some(value) { value.is_beneath(range) }

  @by_range.get(range)
}

// Whether something was found for each of a key's deletions that's newer than a value in `others`.
pub spec fn Findings.account_for(
  self,
  others: [Revision],
  key: [u8],
  revisions: [Revision],
  ranges: [RangeDeletion],
) -> Bool {
  every other in others {
    other.value is none
      or (every newer in revisions {
        if newer.value is none and other.version < newer.version {
          @beneath_delete(key, newer.version) is not none
        }
      })
        and every range in ranges {
          if range.covers(key) and other.version < range.version {
            @beneath_range(range) is not none
          }
        }
  }
}
