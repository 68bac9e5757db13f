// What it means to read a key. This is only for claims, and knows nothing of how a merge works.
import ./entries { RangeDeletion, Revision, Version }

// Whether a reader at this snapshot gets this value: it's one of the key's revisions, the snapshot
// sees it, and the snapshot sees nothing newer for the key. The lists may be in any order.
pub spec fn is_read(
  value: Revision,
  revisions: [Revision],
  ranges: [RangeDeletion],
  key: [u8],
  snapshot: Version,
) -> Bool {
  revisions.has(value)
    and value.value is not none
    and value.version <= snapshot
    and not is_hidden(value.version, revisions, ranges, key, snapshot)
}

pub spec fn is_hidden(
  version: Version,
  revisions: [Revision],
  ranges: [RangeDeletion],
  key: [u8],
  snapshot: Version,
) -> Bool {
  (any newer in revisions { version < newer.version <= snapshot })
    or any range in ranges { range.covers(key) and version < range.version <= snapshot }
}
