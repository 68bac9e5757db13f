// What --replace replaces, and what it refuses, while nothing else touches the disk.
import server/scenarios { run_command, write_file }
import /src/listing
import ./fixtures {
  large_listing, large_table_damaged_at, orchard_redo, with_fruit_store, with_old_merge,
}
import ./machine { cant_replace, disk_files, disk_names, output_of, refusal, with_tables }

const fruit: (Str, Str) = ("fruit.sst", "put apple 1 green\nput apple 3 red\nput kiwi 6 sour\n")

const split_fruit: List<Text> = [
  "000001.sst: 51 bytes, keys apple to apple in 1 block, 0 range deletions",
  "000002.sst: 49 bytes, keys kiwi to kiwi in 1 block, 0 range deletions",
  "kept 2 entries in 2 tables, and dropped 1",
]

test "a merge can be redone with --replace, and all of the old tables go" with scenarios {
  with_tables([fruit], () => {
    write_file("bad.sst", "Not a table.\n")
    expect output_of("compact fruit.sst --target-size 1 --out merged --replace") == split_fruit

    before = disk_files()
    expect run_command("compact fruit.sst --snapshot 2 --out merged")
      == refusal(3, "merged: it already exists")
    expect run_command("compact fruit.sst bad.sst --out merged --replace")
      == refusal(2, "bad.sst: it isn't a table, or its end is missing")
    expect disk_files() == before

    expect output_of("compact fruit.sst --snapshot 2 --out merged --replace") == [
      "000001.sst: 70 bytes, keys apple to kiwi in 1 block, 0 range deletions",
      "kept 3 entries in 1 table, and dropped 0",
      "replaced 2 old tables",
    ]
    expect output_of("dump merged/000001.sst").size == 3
    expect run_command("info merged/000002.sst")
      == refusal(2, "merged/000002.sst: no such file or folder")
    expect disk_names() == ["bad.sst", "fruit.sst", "merged/000001.sst"]
  })
}

test "a damaged old table is replaced like any other" with scenarios {
  with_tables([fruit], () => {
    write_file("stale/7.sst", "Not a table.\n")
    expect output_of("compact --replace fruit.sst --target-size 1 --out {each("stale", "stale/")}")
      == split_fruit + ["replaced 1 old table"]
    expect disk_names() == ["fruit.sst", "stale/000001.sst", "stale/000002.sst"]
  })
}

test "an empty merge replaces a folder, and its own empty folder can be replaced" with scenarios {
  with_tables([fruit, ("eraser", "delete-range a z 9"), ("merged/1.sst", "put a 1 x")], () => {
    expect output_of("compact fruit.sst eraser -o merged --replace")
      == ["kept 0 entries in 0 tables, and dropped 4", "replaced 1 old table"]
    expect disk_names() == ["eraser", "fruit.sst"]
    expect output_of("compact fruit.sst -t 1 -o merged --replace")
      == split_fruit + ["replaced 0 old tables"]
  })
}

test "a merge of part of a store can be redone in a folder outside it" with scenarios {
  command = "compact store/000007.sst --store store --omit x y -o merged --replace"
  with_fruit_store(() => {
    write_file("merged/000099.sst", "Not a table.\n")
    expect output_of("{command} -s 3 {each("", "--replace")}") == [
      "left out 1 table",
      "000042.sst: 80 bytes, keys apple to plum in 1 block, 1 range deletion",
      "kept 6 entries in 1 table, and dropped 4",
      "replaced 1 old table",
    ]
  })
}

test "--replace names what's in the way, and changes nothing" with scenarios {
  with_tables([fruit], () => {
    write_file("mine/000001.sst", "Not a table.\n")
    write_file("mine/notes.txt", "Keep this.\n")
    write_file("mine/todo.txt", "And this.\n")
    before = disk_files()
    expect run_command("compact fruit.sst --out mine --replace")
      == cant_replace("mine", "notes.txt isn't a plain file named DIGITS.sst")
    expect run_command("compact fruit.sst --out fruit.sst --replace")
      == refusal(3, "fruit.sst: it isn't a folder, so it can't be replaced")
    expect run_command("compact gone.sst --out mine --replace")
      == refusal(2, "gone.sst: no such file or folder")
    expect disk_files() == before
  })
}

test "--replace never removes an input" with scenarios {
  with_tables([fruit, ("merged/000001.sst", "put a 1 x")], () => {
    before = disk_files()
    expect run_command("compact fruit.sst merged/000001.sst -o merged --replace")
      == cant_replace("merged", "it holds the input merged/000001.sst")
    expect disk_files() == before
  })
}

test "--replace never removes one of the store's tables" with scenarios {
  with_fruit_store(() => {
    scenarios.remove_file("store/L1/notes.txt")
    before = disk_files()
    expect run_command("compact store/000007.sst --store store -o store/L1 --replace")
      == cant_replace("store/L1", "it holds the store's table store/L1/000041.sst")
    expect disk_files() == before
  })
}

test "late damage, a conflict or a full disk leaves the old folder as it was" with scenarios {
  with_old_merge(() => {
    write_file("large", listing.pack(large_listing()))
    write_file("damaged", large_table_damaged_at([50_000]))
    write_file("rival", listing.pack("delete key8 1"))
    before = disk_files()
    expect run_command("compact damaged -o merged -t 1 --replace")
      == refusal(2, "damaged: it's damaged: a checksum doesn't match")
    expect run_command("compact large rival -o merged -t 1 --replace")
      == refusal(2, "large and rival disagree about version 1 of key8")
    scenarios.main_host().edit_disk((edit disk) => { disk.free_bytes = 100 })
    expect run_command(orchard_redo) == refusal(3, "000002.sst: the disk is full")
    expect disk_files() == before
  })
}
