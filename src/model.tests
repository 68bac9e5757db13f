// A slow and obvious model of a store, written from SPEC.md. It calls nothing of the program's.

// Keys are written as in a listing, and sort here as they do there. Generated entries use every
// other one, so that the keys between them get read too.
pub const keys: List<Text> = [`""`, "0", "a", "aa", "ab", "ac", "b", "ba", "c", "d"]
pub const latest = u64.max_value()

pub type Stamp = Int where 0 <= it <= 12
pub type Spot = Int where 0 <= it <= 4
pub type Home = first | second | third | left_out | also_left_out | last_left_out
pub type Kind = put | delete | delete_range(Spot)

// A bulky value fills a block by itself.
pub data Write { home: Home, spot: Spot, stamp: Stamp, kind: Kind, is_bulky: Bool = false }

// How stamps are turned into versions.
pub type Scale = small | wide

// These are on each side of the places where a version takes another byte, or outgrows a type.
const wide_versions: List<u64> = [
  0,
  1,
  127,
  128,
  256,
  0xffff_ffff,
  0x1_0000_0000,
  0x1_0000_0001,
  0x7fff_ffff_ffff_ffff,
  0x8000_0000_0000_0000,
  latest - 2,
  latest - 1,
  latest,
]

pub fn Scale.version(self, stamp: Stamp) -> u64 {
  match self {
    :small => u64(stamp)
    :wide => wide_versions[stamp]
  }
}

// A range deletion has an `end`, and a put has a `value`.
pub data Fact { key: Text, version: u64, end: Text? = none, value: Text? = none }

pub fn Fact.bears_on(self, key: Str) -> Bool {
  if @end is some(end) { @key <= key < end } else { @key == key }
}

// Names the entry as an explanation does, without its value.
pub fn Fact.name(self) -> Text {
  if @end is some(end) { return "delete-range {@key} {end} {@version}" }
  "{if @value is none { "delete" } else { "put" }} {@key} {@version}"
}

pub fn Fact.line(self) -> Text {
  if @value is some(value) { "{@name()} {value}" } else { @name() }
}

pub fn parse(line: Str) -> Fact {
  match line.words().list() {
    ["delete-range", key, end, version] => Fact { key, end, version: number(version) }
    ["delete", key, version] => Fact { key, version: number(version) }
    ["put", key, version, value] => Fact { key, version: number(version), value }
    else => panic("it isn't an entry")
  }
}

fn number(text: Str) -> u64 { text.to_u64() else panic("it isn't a version") }

// Returns what one file holds. Writes of one key and version all become copies of the first, and
// no two others have the same value.
pub fn facts_in(writes: [Write], home: Home, scale: Scale) -> List<Fact> {
  var facts = List<Fact>()
  for write in writes.filter(write => write.home == home) {
    key = keys[2 * write.spot]
    version = scale.version(write.stamp)
    if write.kind is :delete_range(other) {
      end = if other > write.spot { keys[2 * other] } else { keys[2 * write.spot + 1] }
      facts.push_unique(Fact { key, end, version })
    } else {
      original = original_of(write, writes)
      value = "k{write.spot}v{version}{".".repeat(if original.is_bulky { 16_384 } else { 0 })}"
      facts.push_unique(Fact {
        key,
        version,
        value: if original.kind is :put { value } else { none },
      })
    }
  }

  facts
}

// Makes those copies, so that the files still agree if some of the writes are then taken away.
pub fn settled(writes: [Write]) -> List<Write> {
  writes.map(write => {
    if write.kind is :delete_range(_) { return write }
    Write { ..original_of(write, writes), home: write.home }
  })
}

fn original_of(write: Write, writes: [Write]) -> Write {
  writes.first_where(each => {
    (each.spot, each.stamp) == (write.spot, write.stamp) and each.kind is :put | :delete
  }) else panic("the write itself is one")
}

// The newest entry that the snapshot sees decides. A range deletion loses a tie.
pub fn entry_at(facts: [Fact], key: Str, snapshot: u64) -> Fact? {
  seen = facts.filter(fact => fact.bears_on(key) and fact.version <= snapshot)
  try seen.max_by(fact => (fact.version, fact.end is none))
}

pub fn value_at(facts: [Fact], key: Str, snapshot: u64) -> Text? {
  (try entry_at(facts, key, snapshot)).value
}

// Lists the entries that bear on a key, in a form that doesn't depend on where ranges were split.
pub fn entries_on(facts: [Fact], key: Str) -> Set<(u64, Bool, Text?)> {
  Set.of(
    facts
      .filter(fact => fact.bears_on(key))
      .map(fact => (fact.version, fact.end is none, fact.value))
  )
}
