// What a plain merge writes, and what stops it.
import random
import server/scenarios { read_file_bytes, run_command, write_file }
import ./fixtures { large_listing, large_table_damaged_at, orchard }
import ./machine { disk_files, full_sizes, output_of, refusal, with_tables }

test "compact writes what's kept, and splits range deletions between tables" with scenarios {
  with_tables(orchard, () => {
    expect output_of("compact old new --out merged -s 5 --omit p r --target-size 50") == [
      "000001.sst: 70 bytes, keys apple to fig in 1 block, 1 range deletion",
      "000002.sst: 66 bytes, keys lime to plum in 1 block, 1 range deletion",
      "000003.sst: 26 bytes, no keys, 1 range deletion",
      "kept 7 entries in 3 tables, and dropped 5",
    ]
    expect output_of("dump merged/000001.sst")
      == ["delete-range k lime 9", "put apple 3 red", "delete apple 7", "put fig 2 dry"]
    expect output_of("dump merged/000002.sst")
      == ["delete-range lime m 9", "put lime 1 tart", "delete plum 4"]
    expect output_of("dump merged/000003.sst") == ["delete-range r t 9"]
  })
}

test "a deletion stays over an omitted file even when a newer entry has replaced it"
    with scenarios {
  with_tables([("t", "delete a 1\ndelete-range a b 2\nput a 3 x")], () => {
    _ = output_of("compact t -o merged --omit a a")
    expect output_of("dump merged/000001.sst") == ["delete-range a b 2", "delete a 1", "put a 3 x"]
  })
}

test "an empty value isn't a deletion, and keys are ordered as unsigned bytes" with scenarios {
  older = "put %00 1 x\nput %00 2 \"\"\nput %7F 1 x\nput %80 1 x\nput %FF 1 x"
  with_tables([("older", older), ("newer", "delete-range %7F %FF 3\ndelete %FF%FF 3")], () => {
    _ = output_of("compact older newer -o merged --omit %FF%00 %FF%FF")
    expect output_of("dump merged/000001.sst") == [`put %00 2 ""`, "put %FF 1 x", "delete %FF%FF 3"]
  })
}

test "if nothing survives, the folder is empty" with scenarios {
  with_tables([("t", "put a 1 x\ndelete-range a b 2")], () => {
    expect output_of("compact t -o merged") == ["kept 0 entries in 0 tables, and dropped 2"]
    expect read_file_bytes("merged/000001.sst") is none
  })
}

test "a target size is at least a byte, in units of 1,024" with scenarios {
  with_tables([("t", "put a 1 {"x".repeat(990)}\nput b 1 x")], () => {
    expect run_command("compact t -o merged -t {each("0", "0K", "x")}").exit_code == 2
    expect output_of("compact t -o two -t 1000").last()
      == "kept 2 entries in 2 tables, and dropped 0"
    expect output_of("compact t -o one -t 1K").last() == "kept 2 entries in 1 table, and dropped 0"
  })
}

test "tables end near the target under overlapping range deletions of one version" with scenarios {
  rows = List.filled_by(1000, i => "put key{i.zero_pad(3)} 1 {"x".repeat(40)}")
  have_one_start = each(true, false)
  ranges = List.filled_by(200, i => {
    if have_one_start { "delete-range key key{800 + i} 9" } else { "delete-range a{i} z 9" }
  })

  target = each(2000, 10_000)
  with_tables([("t", (rows + ranges).join("\n"))], () => {
    sizes = full_sizes("merged", output_of("compact t -o merged -s 5 --omit a z -t {target}"))
    expect sizes.size >= 4
    for size in sizes { expect target <= size < target + 100 }
  })
}

// With just three versions, a cut has too little to repeat to hold a table open past its target.
test "tables end near the target, however their range deletions lie" with scenarios {
  var rng = random.new(u64(each(0..60)))
  rows =
    List.filled_by(100 + rng.below(200), i => "put {1000 + i} 1 {"x".repeat(1 + rng.below(20))}")
  (spread, reach) = (1 + rng.below(300), 1 + rng.below(300))
  ranges = List.filled_by(rng.below(200), _ => {
    start = 1000 + rng.below(spread)
    "delete-range {start} {start + 1 + rng.below(reach)} {7 + rng.below(3)}"
  })

  target = 200 + rng.below(600)
  with_tables([("t", (rows + ranges).join("\n"))], () => {
    report = output_of("compact t -o merged -s 5 {each("", "--omit 0 9")} -t {target}")
    sizes = full_sizes("merged", report)
    expect not sizes.is_empty()

    // The excess is at most one key's entries, and the last block's index entry.
    for size in sizes { expect target <= size < target + 100 }
  })
}

test "compact replaces nothing" with scenarios {
  with_tables([("t", "put a 1 x")], () => {
    _ = output_of("compact t -o merged")
    expect run_command("compact t -o t") == refusal(3, "t: it already exists")
    expect run_command("compact merged/000001.sst -o merged")
      == refusal(3, "merged: it already exists")
    expect output_of("dump {each("t", "merged/000001.sst")}") == ["put a 1 x"]
  })
}

test "damage or a conflict that's found late leaves nothing behind" with scenarios {
  with_tables([("large", large_listing()), ("rival", "delete key8 1")], () => {
    write_file("damaged", large_table_damaged_at([50_000]))
    before = disk_files()
    expect run_command("compact damaged -o merged -t 1")
      == refusal(2, "damaged: it's damaged: a checksum doesn't match")
    expect run_command("compact large rival -o merged -t 1")
      == refusal(2, "large and rival disagree about version 1 of key8")
    expect disk_files() == before
  })
}

test "damage stops a merge, even in a block that has nothing to keep" with scenarios {
  with_tables([("eraser", "delete-range a z 5")], () => {
    write_file("large", large_table_damaged_at([each(9_000, 27_000, 45_000)]))
    before = disk_files()
    expect run_command("compact eraser large -o merged {each("", "-s 3", "--omit a z")}")
      == refusal(2, "large: it's damaged: a checksum doesn't match")
    expect disk_files() == before
  })
}

test "a conflict stops a merge, even about a version that would be dropped" with scenarios {
  tables = [
    ("t", "put a 1 x\nput a 2 y"),
    ("u", "put a 1 x\ndelete-range a b 3"),
    ("v", each("put a 1 z", `put a 1 ""`, "delete a 1")),
  ]
  with_tables(tables, () => {
    before = disk_files()
    expect run_command("compact t u v -o merged")
      == refusal(2, "t and v disagree about version 1 of a")
    expect disk_files() == before
  })
}
