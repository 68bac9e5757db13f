// Finds the older values beneath the deletions of single keys. The values may come in any order.
import ./entries { Key, Version }
import ./findings { Held }

// `source` is the position of the first input that holds it.
pub data Delete { key: Key, version: Version, source: Size }

// A value is only noted for the oldest delete above it, so a key with thousands of deletes costs no
// more than a key with one. `Findings.beneath_delete` looks further down for the others.
pub type DeleteSearch { deletes: List<Delete>, found: Map<Size, Held> = Map() }

// The deletes have to be in order of their keys, and then of their versions.
pub fn DeleteSearch.new(take deletes: List<Delete>) -> DeleteSearch { DeleteSearch { deletes } }

// Whether any key from `first` to `last` is deleted.
pub fn DeleteSearch.touches(self, first: [u8], last: [u8]) -> Bool {
  @deletes.get(@deletes.partition_point(delete => delete.key < first)) is some(next)
    and next.key <= last
}

// Fails with a delete that has the value's very key and version.
pub fn DeleteSearch.note(edit self, value: Held) fails Delete {
  at = @deletes.partition_point(delete => {
    (delete.key[..], delete.version) < (value.key[..], value.version)
  })

  delete = @deletes.get(at) else return
  if delete.key != value.key { return }
  if delete.version == value.version { fail delete }
  if @found.get(at) is some(best) and best.is_named_before(value) { return }
  @found[at] = value
}

// Returns the values to name for each key, oldest first.
pub fn DeleteSearch.finish(take self) -> Map<Key, List<Held>> {
  claim findings.are_filed_by_key(result)

  var by_key = Map<Key, List<Held>>()
  for at in 0..@deletes.size {
    if @found.swap_remove(at) is some(value) { by_key.get_or_insert(value.key, []).push(value) }
  }

  by_key
}
