// The tables and merges that the scenes of several subjects share.
import server/scenarios { write_file }
import /src/listing
import ./machine { with_tables }

pub const orchard: List<(Str, Str)> = [
  ("old", "put apple 1 green\nput apple 3 red\nput fig 2 dry\nput kiwi 6 sour\nput lime 1 tart"),
  (
    "new",
    """
      delete apple 7
      delete cherry 8
      put fig 2 dry
      delete plum 4
      delete-range k m 9
      delete-range m p 9
      delete-range r t 9
      """,
  ),
]

pub const orchard_merge = "compact old new -o merged -s 5 --omit p r -t 50"

pub const orchard_redo = "{orchard_merge} --replace"

// The old folder has a name that the new one reuses, and one that it doesn't.
pub fn with_old_merge(scene: fn()) {
  old_tables: List<(Str, Str)> = [("merged/000001.sst", "put a 1 x"), ("merged/7.sst", "put b 1 y")]
  with_tables(orchard + old_tables, scene)
}

const fruit_store: List<(Str, Str)> = [
  (
    "store/L1/000041.sst",
    """
      put apple 1 green
      put date 0 raw
      put fig 8 late
      delete kiwi 1
      put lime 9 tied
      put plum 1 hard
      put plum 2 soft
      put plum 8 back
      put quince 3 gold
      put rye 6 dark
      put t 1 edge
      """,
  ),
  (
    "store/000007.sst",
    """
      delete apple 4
      put apple 5 red
      delete cherry 4
      put date 1 dry
      delete date 6
      delete fig 6
      delete plum 4
      delete-range k m 9
      delete-range q s 7
      delete-range s t 7
      """,
  ),
]

pub fn with_fruit_store(scene: fn()) {
  with_tables(fruit_store, () => {
    write_file("store/LOCK", "")
    write_file("store/L1/notes.txt", "Not a table.\n")
    scene()
  })
}

// The table has the even keys from 20 to 30, two to a block.
pub fn paired_listing() -> Text {
  List.filled_by(6, i => "put {20 + 2 * i} 1 {"x".repeat(9000)}").join("\n")
}

// The table has key0 to key8, three to a block of about 18,000 bytes.
pub fn large_listing() -> Text {
  List.filled_by(9, i => "put key{i} 1 {"x".repeat(6000)}").join("\n")
}

// That table, with a value's byte changed at each of these offsets.
pub fn large_table_damaged_at(offsets: [Int]) -> List<u8> {
  var bytes = listing.pack(large_listing())
  for offset in offsets { bytes[offset] = 'y' }
  bytes
}
