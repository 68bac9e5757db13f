// A slow and obvious model of a store, written from SPEC.md. It calls nothing of the program's.

// Keys are written as in a listing, and sort here as they do there. Generated entries use every
// other one, so that the keys between them get read too.
pub const keys: List<Text> = [`""`, "0", "a", "aa", "ab", "ac", "b", "ba", "c", "d"]
pub const newest = 12

pub type Stamp = Int where 0 <= it <= newest
pub type Spot = Int where 0 <= it <= 4
pub type Home = first | second | third | left_out
pub type Kind = put | delete | delete_range(Spot)
pub data Write { home: Home, spot: Spot, version: Stamp, kind: Kind }

// A range deletion has an `end`, and a put has a `value`.
pub data Fact { key: Text, version: Int, end: Text? = none, value: Text? = none }

pub fn Fact.bears_on(self, key: Str) -> Bool {
  if @end is some(end) { @key <= key < end } else { @key == key }
}

pub fn Fact.line(self) -> Text {
  if @end is some(end) { return "delete-range {@key} {end} {@version}" }
  if @value is some(value) { "put {@key} {@version} {value}" } else { "delete {@key} {@version}" }
}

// A value is named for its version, so the start of a line is enough to tell what it is.
pub fn parse(line: Str) -> Fact {
  match line.words().list() {
    ["delete-range", key, end, version, ..] => Fact { key, end, version: number(version) }
    ["delete", key, version, ..] => Fact { key, version: number(version) }
    ["put", key, version, ..] => Fact {
      key,
      version: number(version),
      value: "{key.size}v{version}",
    }
    else => panic("it isn't an entry")
  }
}

fn number(text: Str) -> Int { text.to_int() else panic("it isn't a version") }

// Returns what one file holds. Writes of one key and version all become copies of the first.
pub fn facts_in(writes: [Write], home: Home) -> List<Fact> {
  var facts = List<Fact>()
  for write in writes.filter(write => write.home == home) {
    key = keys[2 * write.spot]
    if write.kind is :delete_range(other) {
      end = if other > write.spot { keys[2 * other] } else { keys[2 * write.spot + 1] }
      facts.push_unique(Fact { key, end, version: write.version })
    } else {
      original = writes.first_where(each => {
        (each.spot, each.version) == (write.spot, write.version) and each.kind is :put | :delete
      })

      facts.push_unique(
        parse("{if original?.kind is some(:put) { "put" } else { "delete" }} {key} {write.version}")
      )
    }
  }

  facts
}

// The newest entry that the snapshot sees decides. A range deletion loses a tie.
pub fn value_at(facts: [Fact], key: Str, snapshot: Int) -> Text? {
  seen = facts.filter(fact => fact.bears_on(key) and fact.version <= snapshot)
  (try seen.max_by(fact => (fact.version, fact.end is none))).value
}

// Lists the entries that bear on a key, in a form that doesn't depend on where ranges were split.
pub fn entries_on(facts: [Fact], key: Str) -> Set<(Int, Bool, Text?)> {
  Set.of(
    facts
      .filter(fact => fact.bears_on(key))
      .map(fact => (fact.version, fact.end is none, fact.value))
  )
}
