// Looks in a store's left-out tables for older values beneath the inputs' deletions. There may be
// thousands of those tables, so only one is open at a time.
import ./delete_search { Delete, DeleteSearch }
import ./entries { RangeDeletion, Span }
import ./findings { Findings, Held }
import ./merge { Conflict, Merge }
import ./range_search { RangeSearch }
import ./store { Member }
import ./tables { Table, Unreadable }

// Looks beneath all of the deletions, or just those that bear on one key. `ranges` are the inputs'
// range deletions, in order.
pub fn look_beneath(
  inputs: [Table],
  ranges: [RangeDeletion],
  left_out: [Member],
  only: [u8]?,
) -> Findings fails Unreadable | Conflict {
  span = if only is some(key) { Span.of_key(key) } else { Span {} }
  asked = ranges.filter(range => if only is some(key) { range.covers(key) } else { true })
  var by_key = DeleteSearch(deletes_in(inputs, span)), by_range = RangeSearch(asked)
  for file, member in left_out {
    opened = member.open()
    for entry in opened.directory.index {
      if not by_key.touches(entry.first, entry.last)
          and not by_range.touches(entry.first, entry.last) {
        continue
      }

      for row in take opened.outline(entry) {
        var value = Held { key: take row.key, version: 0, file }
        for version in row.versions {
          value.version = version
          by_range.note(value)
          by_key.note(value) catch delete {
            fail Conflict.between(inputs[delete.source].name, member.name, value.key, version)
          }
        }
      }
    }
  }

  Findings(by_key.finish(), by_range.finish())
}

fn deletes_in(inputs: [Table], take span: Span) -> List<Delete> {
  var deletes = List<Delete>()
  for history in Merge(inputs, span) {
    for found in history.found {
      if found.revision.value is not none { continue }
      deletes.push(Delete {
        key: history.key,
        version: found.revision.version,
        source: found.source,
      })
    }
  }

  deletes
}
