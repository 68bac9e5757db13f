// get and explain answer questions about tables, and read no more of them than they need.
import server/scenarios { run_command, write_file }
import /src/listing
import ./fixtures { large_table_damaged_at, orchard, paired_listing }
import ./machine { output_of, refusal, with_tables }

test "get finds the newest value that's not hidden at a snapshot" with scenarios {
  older = "put a 2 two\nput a 6 six\nput b 1 x\nput c 1 y"
  newer = "delete a 4\nput a 6 six\ndelete-range a c 8\nput b 8 tie"
  with_tables([("older", older), ("newer", newer)], () => {
    for snapshot in [1, 4, 5, 8] {
      expect run_command("get a older newer -s {snapshot}") == refusal(1, "a has no value")
    }

    expect output_of("get a older newer -s 2") == ["two"]
    expect output_of("get a older newer -s 7") == ["six"]
    expect output_of("get b older newer") == ["tie"]
    expect output_of("get %63 older newer") == ["y"]
    expect run_command("get bb older newer") == refusal(1, "bb has no value")
    expect run_command("get 100% older").exit_code == 2
  })
}

test "tables that contradict each other are refused" with scenarios {
  with_tables([("t", "put a 1 x"), ("u", each("put a 1 y", "delete a 1"))], () => {
    expect run_command("get a t u") == refusal(2, "t and u disagree about version 1 of a")
  })
}

test "explain gives each kind of reason" with scenarios {
  with_tables(orchard, () => {
    expect output_of("explain old new --snapshot 5 --omit p r") == [
      "keep delete-range k m 9 in new: it hides version 1 of lime, which is kept",
      "drop delete-range m p 9 in new: no kept value needs it, and no omitted file is beneath it",
      "keep delete-range r t 9 in new: the omitted file with keys p to r might hold an older value",
      "drop put apple 1 in old: version 3 replaces it before any snapshot reads it",
      "keep put apple 3 in old: snapshot 5 reads it",
      "keep delete apple 7 in new: it hides version 3, which is kept",
      "drop delete cherry 8 in new: no kept value needs it, and no omitted file is beneath it",
      "keep put fig 2 in old: snapshot 5 reads it",
      "drop put fig 2 in new: it repeats the entry in old",
      "drop put kiwi 6 in old: delete-range k m 9 hides it before any snapshot reads it",
      "keep put lime 1 in old: snapshot 5 reads it",
      "keep delete plum 4 in new: the omitted file with keys p to r might hold an older value",
    ]
  })
}

test "explaining one key still finds the other key that needs its range deletion" with scenarios {
  with_tables(orchard, () => {
    expect output_of("explain old new new -s 5 --key kiwi") == [
      "keep delete-range k m 9 in new: it hides version 1 of lime, which is kept",
      "drop delete-range k m 9 in new: it repeats the entry in new",
      "drop put kiwi 6 in old: delete-range k m 9 hides it before any snapshot reads it",
    ]
    expect output_of("explain old -k fig") == ["keep put fig 2 in old: the latest state reads it"]
    expect output_of("explain old new -k banana") == []
  })
}

test "a value wins a tie, and a deletion stays over an omitted file even at version 0"
    with scenarios {
  text = "put incomplete-listing 4 incomplete-listing\ndelete a 0\nput b 5 tied\ndelete-range b c 5"
  with_tables([("new.sst", text)], () => {
    expect output_of("explain new.sst --omit a a") == [
      "drop delete-range b c 5 in new.sst: no kept value needs it, and no omitted file is beneath it",
      "keep delete a 0 in new.sst: the omitted file with keys a to a might hold an older value",
      "keep put b 5 in new.sst: the latest state reads it",
      "keep put incomplete-listing 4 in new.sst: the latest state reads it",
    ]
  })
}

test "a key can be read though the next block, or a table of other keys, is damaged"
    with scenarios {
  with_tables([("small", "put a 1 x")], () => {
    write_file("next", large_table_damaged_at([27_000]))  // The second block has key3 to key5.
    expect output_of("get key2 next") == ["x".repeat(6000)]
    expect output_of("explain next -k key1")
      == ["keep put key1 1 in next: the latest state reads it"]

    write_file("other", large_table_damaged_at([9_000, 27_000]))
    expect output_of("get a small other") == ["x"]
  })
}

test "a key can be explained though the tables disagree about the next one" with scenarios {
  with_tables([("t", "put a 1 x\nput b 1 x"), ("u", "put b 1 y")], () => {
    expect output_of("explain t u -k a") == ["keep put a 1 in t: the latest state reads it"]
  })
}

// Runs a command about one key before and after `t` is replaced by a faulty table. It has to be
// refused if it needs the faulty part, and otherwise to end just as it did.
fn expect_refused_only_if(is_needed: Bool, arguments: Str, faulty: [u8]) {
  before = run_command(arguments)
  expect before.exit_code < 2
  write_file("t", faulty)
  after = run_command(arguments)
  if is_needed { expect after.exit_code == 2 } else { expect after == before }
}

test "a command about one key is refused just for the damage and conflicts that bear on it"
    with scenarios {
  key = each(19..32)
  (command, first, last) = match each(0..3) {
    0 => ("get {key} t u", key, key)
    1 => ("explain t u -k {key}", key, key)
    // Any key beneath a range deletion may be the one that needs it.
    else => ("explain t u range -s 5 -k {key}", key - 1, key + 2)
  }

  deletions = List.filled_by(13, i => "delete {19 + i} 2").join("\n")
  range = "delete-range {first} {last + 1} 9"
  with_tables([("t", paired_listing()), ("u", deletions), ("range", range)], () => {
    if each(true, false) {
      block = each(0..3)
      var damaged = listing.pack(paired_listing())
      damaged[18_000 * block + 500] = 'y'
      expect_refused_only_if(first <= 22 + 4 * block and 20 + 4 * block <= last, command, damaged)
    } else {
      disputed = each(23..26)
      rival = listing.pack("{paired_listing()}\nput {disputed} 2 x")
      expect_refused_only_if(first <= disputed <= last, command, rival)
    }
  })
}
