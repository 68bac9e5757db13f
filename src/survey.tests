import system { FakeDisk }
import ./listing
import ./places { Place }

with Fs, Disk, FileInfo, FileControl = FakeDisk.new()

// The left-out tables are the files t0, t1 and so on, which go by the names s/0, s/1 and so on.
// The `denied` files can't be opened once they've been found.
fn survey(
  input: Str,
  left_out: [List<u8>],
  only: [u8]? = none,
  denied: List<Text> = [],
) -> Findings {
  Fs.files["input"] = listing.pack(input)
  inputs: List<Table> = [Table.open("input", "input")]
  var members = List<Member>()
  for number, bytes in left_out {
    Fs.files["t{number}"] = bytes
    members.push(Member { name: "s/{number}", place: Place.of("./t{number}") })
  }

  Fs.denied = denied
  look_beneath(inputs, inputs[0].directory.ranges, members, only)
}

fn held(key: Str, version: u64, file: Size) -> Held { Held { key: key.bytes, version, file } }

fn range(start: Str, end: Str, version: u64) -> RangeDeletion {
  RangeDeletion { start: start.bytes, end: end.bytes, version }
}

test "only older values count, and not deletions or ties with a range deletion" {
  found = survey("delete a 5\ndelete b 5\nput c 5 x\ndelete-range d f 5\ndelete-range f h 5", [
    listing.pack("put a 1 x\ndelete b 1\nput b 6 x\nput c 1 x\nput d 5 x\nput g 4 x"),
    listing.pack("put a 2 \"\"\ndelete a 5\ndelete e 1\ndelete-range a z 1\nput g 4 x"),
  ])
  expect found.by_key.values() == [[held("a", 2, 1)]]
  expect found.by_range == Map.of_pairs([(range("f", "h", 5), held("g", 4, 0))])
}

test "a value at the key and version of a delete is a contradiction" {
  expect survey("delete a 5\nput a 6 x", [
    listing.pack("put a 1 x"),
    listing.pack("put a 5 x"),
  ]) fails Conflict { message: "input and s/1 disagree about version 5 of a" }
}

test "a block is read just if it may hold a key beneath a deletion" {
  // The table has the even keys from 20 to 30, two to a block.
  rows = List.filled_by(6, i => "put {20 + 2 * i} 1 {"x".repeat(9000)}")
  var damaged = listing.pack(rows.join("\n"))
  block = each(0..3)
  damaged[18_000 * block + 500] = 'y'

  key = each(19..32)
  (deletion, last) = each(("delete {key} 5", key), ("delete-range {key} {key + 2} 5", key + 1))
  input = "{deletion}\nput 20 9 x"
  if key <= 22 + 4 * block and 20 + 4 * block <= last {
    expect survey(input, [damaged]) fails Unreadable {
      message: "s/0: it's damaged: a checksum doesn't match",
    }
  } else {
    expect survey(input, [damaged]) == survey(input, [listing.pack(rows.join("\n"))])
  }
}

test "a question about one key reads nothing for the other keys' deletions" {
  var damaged = listing.pack("put m 1 x")
  damaged[2] = 'y'
  input = "delete a 5\ndelete m 5\ndelete-range k n 5"
  expect survey(input, [damaged], "a".bytes) == Findings()
}

test "every directory is read, and a failure has the table's name" {
  expect survey("put a 1 x", ["This is not a table at all.".bytes]) fails Unreadable {
    message: "s/0: it isn't a table, or its end is missing",
  }

  expect survey("put a 1 x", [listing.pack("")], denied: ["t0"]) fails Unreadable {
    message: "s/0: access is denied",
  }
}
