// compact and explain with --store.
import server/scenarios { check_all_or_nothing, run_command, write_file }
import /src/listing
import ./fixtures { with_fruit_store }
import ./machine { disk_files, leftover_of, output_of, refusal, with_tables }

test "explain names the older value in the store that keeps a deletion" with scenarios {
  needless = "no kept value needs it, and no omitted file has an older value beneath it"
  holds = "the omitted file store/L1/000041.sst holds"
  with_fruit_store(() => {
    expect output_of("explain store/000007.sst --store {each("store", "store/")} --snapshot 3") == [
      "drop delete-range k m 9 in store/000007.sst: {needless}",
      "keep delete-range q s 7 in store/000007.sst: {holds} version 3 of quince",
      "drop delete-range s t 7 in store/000007.sst: {needless}",
      "keep delete apple 4 in store/000007.sst: {holds} version 1 of apple",
      "keep put apple 5 in store/000007.sst: the latest state reads it",
      "drop delete cherry 4 in store/000007.sst: {needless}",
      "keep put date 1 in store/000007.sst: snapshot 3 reads it",
      "keep delete date 6 in store/000007.sst: it hides version 1, which is kept",
      "drop delete fig 6 in store/000007.sst: {needless}",
      "keep delete plum 4 in store/000007.sst: {holds} version 2 of plum",
    ]
  })
}

test "--omit still works beside --store" with scenarios {
  input = "./store/L1/../000007.sst"
  reason = "the omitted file with keys l to l might hold an older value"
  with_fruit_store(() => {
    expect output_of("explain {input} --store store/ --omit l l --key kiwi")
      == ["keep delete-range k m 9 in {input}: {reason}"]
  })
}

test "compact keeps what the store needs, and numbers its tables on from the store's"
    with scenarios {
  out = each("merged", "store/L1/merged")
  with_fruit_store(() => {
    expect output_of("compact ./store/000007.sst --store store/ --snapshot 3 --out {out}") == [
      "left out 1 table",
      "000042.sst: 80 bytes, keys apple to plum in 1 block, 1 range deletion",
      "kept 6 entries in 1 table, and dropped 4",
    ]
    expect output_of("dump {out}/000042.sst") == [
      "delete-range q s 7",
      "delete apple 4",
      "put apple 5 red",
      "put date 1 dry",
      "delete date 6",
      "delete plum 4",
    ]
  })
}

test "a store may have no other table, and no numbers" with scenarios {
  with_tables([("s/a.sst", "put a 1 x\ndelete b 2")], () => {
    expect output_of("compact s/a.sst s/a.sst --store s -o merged") == [
      "left out 0 tables",
      "000001.sst: 37 bytes, keys a to a in 1 block, 0 range deletions",
      "kept 1 entry in 1 table, and dropped 3",
    ]
  })
}

test "a fault in the store is named, and leaves nothing behind" with scenarios {
  with_fruit_store(() => {
    (folder, message) = match each(0..5) {
      0 => ("store/L1", "store/000007.sst: it isn't one of the tables of the store store/L1")
      1 => ("store/LOCK", "store/LOCK: it isn't a folder")
      2 => ("shop", "shop: no such file or folder")
      3 => {
        write_file("store/L2/000050.sst", "This is a page of notes, and not a table at all.\n")
        ("store", "store/L2/000050.sst: it isn't a table, or its end is missing")
      }
      else => {
        write_file("store/rival.sst", listing.pack("put date 6 x"))
        ("store", "store/000007.sst and store/rival.sst disagree about version 6 of date")
      }
    }

    before = disk_files()
    command = each("compact --out again", "explain", "explain --key date")
    expect run_command("{command} store/000007.sst --store {folder} -s 3") == refusal(2, message)
    expect disk_files() == before
  })
}

const store_merge = "compact store/000007.sst --store store -s 3 -t 1 -o store/merged"

test "whatever fails, a folder inside the store is whole or missing" with scenarios {
  with_fruit_store(() => check_all_or_nothing(store_merge))
}

test "a read of the store that fails at any point stops the merge" with scenarios {
  with_fruit_store(() => {
    command = "explain store/000007.sst --store store -s 3"
    whole = run_command(command)
    var refusals = 0
    for call in 0..100 {
      scenarios.main_host().edit_disk((edit disk) => { disk.failing_calls = [call] })
      ended = run_command(command)
      if ended.exit_code == 2 { refusals += 1 } else { expect ended == whole }
    }

    // It has to open two tables, and read the footer, directory and block of each.
    expect refusals >= 8
  })
}

test "what a killed merge or pack left in the store isn't one of its tables" with scenarios {
  with_fruit_store(() => {
    write_file("listing", "put cherry 1 x")
    _ = leftover_of(each(store_merge, "pack listing -o store/000099.sst"))
    expect output_of("compact store/000007.sst --store store -s 3 -o store/merged") == [
      "left out 1 table",
      "000042.sst: 80 bytes, keys apple to plum in 1 block, 1 range deletion",
      "kept 6 entries in 1 table, and dropped 4",
    ]
  })
}
