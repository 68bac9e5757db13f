// What a store's left-out tables were found to hold beneath the inputs' deletions.
import ./entries { Key, RangeDeletion, Version }

// A value in a left-out table. `file` is that table's position, in byte order of their names.
pub data Held { key: Key, version: Version, file: Size }

// A reason names the lowest key, then its newest version, then the first file.
pub fn Held.is_named_before(self, other: Held) -> Bool {
  (@key[..], other.version, @file) < (other.key[..], @version, other.file)
}

// With no store, nothing is found.
pub data Findings {
  by_key: Map<Key, List<Held>> = Map(),  // For a key's deletes. Each list is oldest first.
  by_range: Map<RangeDeletion, Held> = Map(),
}

// Returns the older value to name for an input's `delete`, if there's any.
pub fn Findings.beneath_delete(self, key: [u8], version: Version) -> read Held? {
  values = try @by_key.get(key)
  values.get(values.partition_point(value => value.version < version) - 1)
}

// Returns the older value to name for an input's range deletion, if there's any.
pub fn Findings.beneath_range(self, range: RangeDeletion) -> read Held? { @by_range.get(range) }
