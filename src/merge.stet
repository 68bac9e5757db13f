// Reads several tables as one, a key at a time.
import ./entries { Key, Revision, Row, Span, Version }
import ./notation { word }
import ./tables { Scan, Table, Unreadable }

// A revision, and the position of its table among the inputs.
pub data Found { source: Size, revision: Revision }

// All that the inputs hold for one key. `found` has each version once, oldest first, and `repeats`
// has the identical copies that later inputs hold.
pub data History { key: Key, found: List<Found>, repeats: List<Found> = [] }

pub spec fn History.revisions(self) -> [Revision] { @found.map(each => each.revision) }

pub fn History.is_ascending(self) -> Bool {
  every at in 1..@found.size {
    @found[at - 1].revision.version < @found[at].revision.version
  }
}

// Two tables hold different things for one version of a key, so no merge of them can be right.
pub data Conflict { message: Text }

pub fn Conflict.between(first: Str, second: Str, key: [u8], version: Version) -> Conflict {
  Conflict { message: "{first} and {second} disagree about version {version} of {word(key)}" }
}

data Head { row: Row, source: Size }

pub type Merge {
  inputs: [Table],
  scans: List<Scan>,
  heads: Heap<Head>,  // The next row of each input that has one.
}

fn comes_before(a: Head, b: Head) -> Bool {
  a.row.key < b.row.key or (a.source < b.source and a.row.key == b.row.key)
}

// Goes through just these keys, so damage or a conflict elsewhere doesn't stop it.
pub fn Merge.new(inputs: [Table], take span: Span) -> Merge fails Unreadable {
  var scans = List<Scan>(), heads = Heap<Head>()
  for source, input in inputs {
    var scan = input.scan(span)
    if scan.next() is some(row) { heads.push(Head { row, source }, comes_before) }
    scans.push(scan)
  }

  Merge { inputs, scans, heads }
}

pub Merge is Iterator {
  fn next(edit self) -> History? fails Unreadable | Conflict {
    if @heads.is_empty() { return none }
    var found = List<Found>()
    key = @take_head(edit found)
    if not @is_at(key) { return History { key, found } }

    while @is_at(key) { _ = @take_head(edit found) }
    @combine(key, found)
  }
}

fn Merge.is_at(self, key: [u8]) -> Bool { @heads.peek() is some(head) and head.row.key == key }

// Moves the first head's revisions to `found`, advances its input, and returns its key.
fn Merge.take_head(edit self, edit found: List<Found>) -> Key {
  source = @heads.peek()?.source else panic("the caller saw a head")
  head = match take @scans[source].next() {
    some(row) => @heads.replace_first(Head { row, source }, comes_before)
    none => @heads.pop(comes_before) else panic("the caller saw a head")
  }

  Row { key, revisions } = take head.row
  for revision in take revisions { found.push(Found { source, revision }) }
  key
}

spec fn holds(found: [Found], revision: Revision) -> Bool {
  any each in found { each.revision == revision }
}

spec fn disagree(found: [Found]) -> Bool {
  any a in found {
    any b in found {
      a.revision.version == b.revision.version and a.revision != b.revision
    }
  }
}

fn Merge.combine(self, take key: Key, take found: List<Found>) -> History {
  claim fails == disagree(old found)
  claim if succeeds { result.key == old key and result.is_ascending() }

  // No revision is lost or made up, in whatever order the inputs were given.
  claim if succeeds {
    every revision: Revision { holds(result.found, revision) == holds(old found, revision) }
  }

  claim if succeeds { result.found.size + result.repeats.size == (old found).size }

  found.sort_by(each => each.revision.version)
  spec all = found
  var history = History { key, found: [] }
  for at, each in take found {
    invariant every revision: Revision {
      holds(history.found, revision) == holds(all[..at], revision)
    }

    invariant every i in 0..history.found.size {
      every j in i + 1..history.found.size {
        history.found[i].revision.version < history.found[j].revision.version
      }
    }

    version = each.revision.version
    if history.found.last() is some(first) and first.revision.version == version {
      if first.revision != each.revision {
        (earlier, later) = (@inputs[first.source].name, @inputs[each.source].name)
        fail Conflict.between(earlier, later, history.key, version)
      }

      history.repeats.push(each)
    } else {
      history.found.push(each)
    }
  }

  history
}

// Returns the value that a reader at this snapshot finds for the key.
pub fn look_up(inputs: [Table], key: [u8], snapshot: Version) -> List<u8>? {
  var merge = Merge(inputs, Span.of_key(key))
  history = try merge.next()
  newest = (try history.found.last_where(each => each.revision.version <= snapshot)).revision
  for input in inputs {
    for range in input.directory.ranges {
      if range.covers(key) and newest.version < range.version <= snapshot { return none }
    }
  }

  newest.value
}
