// What a store's left-out tables were found to hold beneath the inputs' deletions.
import ./entries { Key, RangeDeletion, Revision, Version }

// A value in a left-out table. `file` is that table's position, in byte order of their names.
pub data Held { key: Key, version: Version, file: Size }

// A reason names the lowest key, then its newest version, then the first file.
pub fn Held.is_named_before(self, other: Held) -> Bool {
  (@key[..], other.version, @file) < (other.key[..], @version, other.file)
}

// With no store, nothing is found.
pub data Findings {
  by_key: Map<Key, List<Held>> = Map(),  // For a key's deletes. Each list is oldest first.
  by_range: Map<RangeDeletion, Held> = Map(),
}

// Returns the older value to name for an input's `delete`, if there's any.
pub fn Findings.beneath_delete(self, key: [u8], version: Version) -> read Held? {
  values = try @by_key.get(key)
  values.get(values.partition_point(value => value.version < version) - 1)
}

// Returns the older value to name for an input's range deletion, if there's any.
pub fn Findings.beneath_range(self, range: RangeDeletion) -> read Held? { @by_range.get(range) }

// Whether something was found for each of a key's deletions that's newer than a value in `others`.
pub spec fn Findings.account_for(
  self,
  others: [Revision],
  key: [u8],
  revisions: [Revision],
  ranges: [RangeDeletion],
) -> Bool {
  every other in others {
    other.value is none
      or (every newer in revisions {
        if newer.value is none and other.version < newer.version {
          @beneath_delete(key, newer.version) is not none
        }
      })
        and every range in ranges {
          if range.covers(key) and other.version < range.version {
            @beneath_range(range) is not none
          }
        }
  }
}
