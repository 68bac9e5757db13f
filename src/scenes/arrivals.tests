// Something comes to the old folder during a merge with --replace, which mustn't remove it.
import server/scenarios { write_file }
import /src/listing
import ./fixtures { orchard, orchard_redo, with_fruit_store, with_old_merge }
import ./machine { disk_files, disk_names, finished_files, make_folder, rename, with_tables }
import ./sweep { interrupt_anywhere }

// The old folder's last look comes when the third and last new table has been written.
test "a file that comes while the tables are being written isn't removed" with scenarios {
  has_old_folder = each(true, false)
  with_tables(orchard, () => {
    if has_old_folder { write_file("merged/7.sst", "") }
    var expected = disk_files()
    run = interrupt_anywhere(orchard_redo, _ => {
      is_writing = not disk_names().any(name => name.ends_with("000003.sst"))
      if is_writing { write_file("merged/notes.txt", "") }
      is_writing
    })

    if run.operation == 1 { expect run.outcome == true }
    if run.outcome == true {
      expected["merged/notes.txt"] = []
      expect (run.ended.exit_code, run.ended.stdout, disk_files()) == (3, "", expected)
    } else {
      expect run.ended.exit_code == 0
    }
  })
}

// Pauses a merge at each of its file operations. If it has opened its last input by then, and
// hasn't begun its last table, this makes a change. The merge then has to stop with a message that
// has `naming` in it, and to leave every file alone.
fn expect_stop(merge: Str, last_input: Str, last_table: Str, naming: Str, change: concurrent fn()) {
  run = interrupt_anywhere(merge, _ => {
    if disk_names().any(name => name.ends_with(last_table)) { return none }

    // This shows whether the merge has opened that input, since only one that hasn't will notice.
    write_file("empty", "")
    rename("empty", last_input)
    change()
    some(finished_files())
  })

  if run.outcome is some(some(expected)) {
    expect finished_files() == expected
    if run.ended.exit_code == 2 {
      expect run.operation < 30  // It hadn't opened its inputs.
      return
    }

    expect (run.ended.exit_code, run.ended.stdout) == (3, "") and run.ended.stderr.contains(naming)
  } else {
    expect run.ended.exit_code == 0
  }
}

test "--replace doesn't remove a table that comes into the store during the merge" with scenarios {
  input = "store/000007.sst"
  with_fruit_store(() => {
    if each(true, false) { make_folder("store/new") }
    expect_stop(
      "compact {input} --store store -o store/new --replace",
      input,
      "42.sst",
      "new: ",
      () => { write_file("store/new/7.sst", listing.pack("put y 1 only")) },
    )
  })
}

test "--replace doesn't remove an input that's moved into the old folder" with scenarios {
  with_old_merge(() => {
    expect_stop(orchard_redo, "new", "000003.sst", "9.sst", () => rename("old", "merged/9.sst"))
  })
}

test "--replace doesn't remove a late file after the folder above is renamed" with scenarios {
  with_tables(orchard + [("up/merged/7.sst", "")], () => {
    expect_stop(
      "compact old new -o up/merged --replace",
      "new",
      "000001.sst",
      "up/merged: ",
      () => {
        rename("up", "moved")
        write_file("moved/merged/notes.txt", "")
      },
    )
  })
}

// Each way in which something can get to where up/merged would be replaced, and what's then named.
table Arrival          | naming: Str {
  table                | "8.sst"
  other_file           | "notes.txt"
  folder               | "8.sst"
  moved_over_old_table | "7.sst"
  written_over_old_one | "7.sst"
  old_table_renamed    | "8.sst"
  other_folder         | "merged: "
  other_folder_above   | "merged: "
}

fn Arrival.happen(self) {
  match self {
    :table => write_file("up/merged/8.sst", "new")
    :other_file => write_file("up/merged/notes.txt", "new")
    :folder => write_file("up/merged/8.sst/1.sst", "new")
    :moved_over_old_table => rename("twin.sst", "up/merged/7.sst")
    :written_over_old_one =>
      scenarios.main_host().edit_disk((edit disk) => disk.write_file("up/merged/7.sst", "new"))
    :old_table_renamed => rename("up/merged/7.sst", "up/merged/8.sst")
    :other_folder => {
      rename("up/merged", "up/moved")
      make_folder("up/merged")
    }
    :other_folder_above => {
      rename("up", "moved")
      make_folder("up")
    }
  }
}

test "whatever comes to the old folder, and whenever, the merge stops and leaves it"
    with scenarios {
  set_time_limit(120s)
  arrival = each(Arrival.all)
  with_tables(orchard, () => {
    write_file("up/merged/7.sst", "old")
    write_file("twin.sst", "new")  // It has the old table's size and times.
    scenarios.wait(1s)
    merge = "compact old new -s 5 --omit p r -t 50 -o up/merged --replace"
    expect_stop(merge, "new", "000003.sst", arrival.naming, () => arrival.happen())
  })
}

test "a folder that wasn't there when the merge began is left, even if it's empty" with scenarios {
  with_tables(orchard, () => {
    expect_stop(orchard_redo, "new", "000003.sst", "merged: ", () => make_folder("merged"))
  })
}
