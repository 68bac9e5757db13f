// pack and dump turn listings into tables and back, and info sums a table up.
import server/scenarios {
  CommandResult, check_all_or_nothing, read_file_bytes, run_command, write_file,
}
import /src/builder { Builder }
import /src/entries { Key, RangeDeletion, Revision }
import /src/listing
import /src/samples { rows_of }
import ./fixtures { paired_listing }
import ./machine { disk_files, output_of, refusal, with_tables }

test "pack sorts a listing, and dump prints it" with scenarios {
  with_tables([], () => {
    text = "# fruit\r\nput pear 7 ripe%21\r\ndelete pear 2\n\nput apple 3 \"\"\ndelete-range a c 5"
    expect run_command("pack - --out t", input: text) == CommandResult {}
    expect output_of("dump t")
      == ["delete-range a c 5", `put apple 3 ""`, "delete pear 2", "put pear 7 ripe!"]
  })
}

test "info gives each table's range of keys" with scenarios {
  with_tables([("t", "put b 1 x\ndelete d 2\ndelete-range a z 3"), ("empty", "")], () => {
    expect output_of("info t empty") == [
      "t: 48 bytes, keys b to d in 1 block, 1 range deletion",
      "empty: 21 bytes, no keys, 0 range deletions",
    ]
  })
}

test "pack refuses a bad listing, and never replaces a file" with scenarios {
  with_tables([("t", "put a 1 x")], () => {
    expect run_command("pack - -o u", input: "put a 1 x\ndelete-range b a 2")
      == refusal(2, "-:2: a range has to start before it ends")
    expect run_command("pack - -o u", input: "put a 1 x\n\ndelete a 1")
      == refusal(2, "-:3: line 1 has the same key and version")
    expect run_command("pack missing -o u") == refusal(2, "missing: no such file or folder")
    expect read_file_bytes("u") is none
    expect run_command("pack - -o t", input: "put b 1 y") == refusal(3, "t: it already exists")
    expect output_of("dump t") == ["put a 1 x"]
  })
}

test "pack makes a whole table or none" with scenarios {
  with_tables([], () => check_all_or_nothing("pack - -o t", input: "put a 1 x"))
}

fn failed_dump(message: Str, lines: Str = "") -> CommandResult {
  CommandResult { ..refusal(2, message), stdout: "{lines}incomplete-listing\n" }
}

test "a missing or damaged table is refused" with scenarios {
  with_tables([("t", "put a 1 x")], () => {
    expect run_command("dump missing") == failed_dump("missing: no such file or folder")
    write_file("text", "put a 1 x\n")
    expect run_command("dump text") == failed_dump("text: it isn't a table, or its end is missing")
    var bytes = read_file_bytes("t") else panic("it was just written")
    bytes[2] = 'b'
    write_file("t", bytes)
    expect run_command("dump t") == failed_dump("t: it's damaged: a checksum doesn't match")
    write_file("notes.sst", "This is a page of notes, and not a table at all.\n")
    expect run_command("dump notes.sst")
      == failed_dump("notes.sst: it isn't a table, or its end is missing")
  })
}

test "every command reports a footer that takes the whole file for a directory" with scenarios {
  with_tables([], () => {
    text = "The footer says that all of this is the directory."
    write_file("bad.sst", concat([text, u64(0).le_bytes(), "abcdSSTABLE1"]))
    message = "bad.sst: it's damaged: a checksum doesn't match"
    expect run_command("dump bad.sst") == failed_dump(message)
    command = each("info", "get a", "explain", "compact -o merged")
    expect run_command("{command} bad.sst") == refusal(2, message)
  })
}

fn incomplete_at(place: Str) -> CommandResult {
  advice = "To keep just the entries that were read, remove this line"
  refusal(2, "{place}: the listing is incomplete, as dump couldn't read all of its table. {advice}")
}

test "what a failed dump printed makes no table" with scenarios {
  rows = List.filled_by(3000, i => "put key{i.zero_pad(4)} 1 {"x".repeat(100)}\n")
  var damaged = listing.pack("{rows.join("")}delete zz 2")
  damaged[100_000] ^= 1
  with_tables([], () => {
    write_file("old.sst", damaged)
    (name, message, rows_read) = each(
      ("old.sst", "it's damaged: a checksum doesn't match", 930),
      ("gone.sst", "no such file or folder", 0),
    )
    dumped = run_command("dump {name}")
    expect run_command("pack - --out new.sst", input: dumped.stdout)
      == incomplete_at("-:{rows_read + 1}")
    expect run_command("info new.sst") == refusal(2, "new.sst: no such file or folder")
    expect dumped == failed_dump("{name}: {message}", rows[..rows_read].join(""))
  })
}

test "pack refuses a listing that's marked as incomplete anywhere" with scenarios {
  (text, line_number) = each(
    ("delete-range a c 5\nput apple 3 red\nincomplete-listing\n", 3),
    ("put apple 3 red\nincomplete-listing\nput kiwi 6 sour\n", 2),
    ("incomplete-listing", 1),
    ("# edited\r\n\r\n incomplete-listing\t\r\n", 3),
    ("put a 1 x\nput a 1 y\nput b\nincomplete-listing\nincomplete-listing\n", 4),
  )
  with_tables([], () => {
    write_file("joined.txt", text)
    before = disk_files()
    source = each("-", "joined.txt")
    expect run_command("pack {source} --out new.sst", input: text)
      == incomplete_at("{source}:{line_number}")
    expect disk_files() == before
  })
}

test "incomplete-listing is still an ordinary key, value or comment" with scenarios {
  text = """
    # incomplete-listing
    put incomplete-listing 4 incomplete-listing
    delete a 0
    put b 5 tied
    delete-range b c 5
    """
  with_tables([], () => {
    expect run_command("pack - --out new.sst", input: "{text}\n") == CommandResult {}
    expect output_of("dump new.sst") == [
      "delete-range b c 5",
      "delete a 0",
      "put b 5 tied",
      "put incomplete-listing 4 incomplete-listing",
    ]
  })
}

// A place in a table. The numbers wrap around, so every one is inside it.
type Place = from_start(u16) | from_end(u8)

fn Place.offset(self, size: Int) -> Int {
  match self {
    :from_start(distance) => Int(distance) % size
    :from_end(distance) => size - 1 - Int(distance) % size
  }
}

type Fault = removed | denied | folder | cut(Place) | flipped(Place)

fn Fault.apply(self, name: Str) {
  var bytes = read_file_bytes(name) else panic("the caller wrote it")
  scenarios.remove_file(name)
  match self {
    :removed => {}
    :denied => {
      write_file(name, bytes)
      scenarios.main_host().edit_disk((edit disk) => disk.denied.push(name))
    }
    :folder => write_file("{name}/inner", bytes)
    :cut(place) => write_file(name, bytes[..place.offset(bytes.size)])
    :flipped(place) => {
      bytes[place.offset(bytes.size)] ^= 1
      write_file(name, bytes)
    }
  }
}

// Packs what `dump` printed, and returns the table if that makes one. A dump that fails has to make
// none, and to print the start of the `whole` listing and then its mark.
fn pack_dumped(dumped: CommandResult, whole: Str) -> List<u8>? {
  packing = run_command("pack - --out U", input: dumped.stdout)
  made = read_file_bytes("U")
  if dumped.exit_code == 0 {
    expect (dumped.stdout, packing) == (whole, CommandResult {})
    scenarios.remove_file("U")
  } else {
    expect (dumped.exit_code, made) == (2, none)
    lines = dumped.stdout.lines()
    expect lines == whole.lines()[..lines.size - 1] + ["incomplete-listing"]
    expect packing == incomplete_at("-:{lines.size}")
  }

  made
}

test "dump and pack give back any table, or else no table at all" (
  points: List<(Key, Revision)>,
  ranges: List<RangeDeletion>,
  bulky_keys: [Key; 4],
  fault: Fault,
) with scenarios {
  bulk = bulky_keys.map(key => (key, Revision { version: 1, value: "x".repeat(9000).bytes }))
  var builder = Builder()
  for row in rows_of(points + bulk) { builder.add(row) }
  original = builder.finish(ranges).rest
  with_tables([], () => {
    write_file("t", original)
    whole = run_command("dump t").stdout
    expect pack_dumped(run_command("dump t"), whole) == original
    fault.apply("t")
    expect pack_dumped(run_command("dump t"), whole) is none
  })
}

test "a read that fails at any point of a dump makes no table" with scenarios {
  whole = "delete-range a b 2\n{paired_listing()}\n"
  with_tables([("t", whole)], () => {
    // Each round lets one more call of the disk through, until the dump can finish.
    var calls = 0
    loop {
      scenarios.main_host().edit_disk((edit disk) => { disk.failing_calls = [calls] })
      dumped = run_command("dump t")
      scenarios.main_host().edit_disk((edit disk) => { disk.failing_calls = [] })
      if pack_dumped(dumped, whole) is not none { break }
      calls += 1
    }

    expect calls >= 6  // It has to open the table, and read its footer, directory and three blocks.
  })
}
