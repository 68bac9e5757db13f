// Something comes to the old folder during a merge with --replace, which mustn't remove it.
import server/scenarios { write_file }
import /src/listing
import ./fixtures { orchard, orchard_redo, with_fruit_store, with_old_merge }
import ./machine {
  disk_files, disk_names, finished_files, is_nameless, make_folder, rename, with_tables,
}
import ./sweep { interrupt_anywhere }

// The old folder's last look comes when the third and last new table has been written.
test "a file that comes while the tables are being written isn't removed" with scenarios {
  has_old_folder = each(true, false)
  with_tables(orchard, () => {
    if has_old_folder { write_file("merged/7.sst", "") }
    var expected = disk_files()
    run = interrupt_anywhere(orchard_redo, _ => {
      is_writing = not disk_names().any(name => name.ends_with("000003.sst"))
      if is_writing { write_file("merged/notes.txt", "") }
      is_writing
    })

    if run.operation == 1 { expect run.outcome == true }
    if run.outcome == true {
      expected["merged/notes.txt"] = []
      expect (run.ended.exit_code, run.ended.stdout, disk_files()) == (3, "", expected)
    } else {
      expect run.ended.exit_code == 0
    }
  })
}

// A merge with --replace, and the stretch of it in which a change has to stop it: from when it has
// opened its last input, until it begins its last table.
data Redo { command: Text, last_input: Text, last_table: Text }

const redo_of_orchard = Redo { command: orchard_redo, last_input: "new", last_table: "000003.sst" }

// Puts an empty file in an input's place. Returns whether the merge already had the real one open,
// and so can go on. Otherwise it's about to refuse the empty one.
fn swap_for_empty_file(input: Str) -> Bool {
  write_file("empty", "")
  rename("empty", input)
  disk_names().any(is_nameless)
}

// Makes a change at each step of a merge, up to its last table. The merge has to leave every file
// alone, and to stop with a message that has `naming` in it. A change that comes before it has
// opened its inputs may count as there from the start, so the last input is swapped for an empty
// file too, which stops just such a merge.
fn Redo.expect_stop(self, naming: Str, change: concurrent fn()) {
  run = interrupt_anywhere(@command, _ => {
    if disk_names().any(name => name.ends_with(@last_table)) { return none }
    had_opened_inputs = swap_for_empty_file(@last_input)
    change()
    some((had_opened_inputs, finished_files()))
  })

  if run.outcome is some(some((had_opened_inputs, expected))) {
    expect (run.ended.stdout, finished_files()) == ("", expected)
    if had_opened_inputs {
      expect run.ended.exit_code == 3 and run.ended.stderr.contains(naming)
    } else {
      expect run.ended.exit_code == 2
    }
  } else {
    expect run.ended.exit_code == 0
  }
}

test "--replace doesn't remove a table that comes into the store during the merge" with scenarios {
  redo = Redo {
    command: "compact store/000007.sst --store store -o store/new --replace",
    last_input: "store/000007.sst",
    last_table: "42.sst",
  }

  with_fruit_store(() => {
    if each(true, false) { make_folder("store/new") }
    redo.expect_stop("new: ", () => write_file("store/new/7.sst", listing.pack("put y 1 only")))
  })
}

test "--replace doesn't remove an input that's moved into the old folder" with scenarios {
  with_old_merge(() => redo_of_orchard.expect_stop("9.sst", () => rename("old", "merged/9.sst")))
}

test "--replace doesn't remove a late file after the folder above is renamed" with scenarios {
  redo = Redo {
    command: "compact old new -o up/merged --replace",
    last_input: "new",
    last_table: "000001.sst",
  }

  with_tables(orchard + [("up/merged/7.sst", "")], () => {
    redo.expect_stop("up/merged: ", () => {
      rename("up", "moved")
      write_file("moved/merged/notes.txt", "")
    })
  })
}

// Each way in which something can get to where up/merged would be replaced, and what's then named.
table Arrival          | naming: Str {
  table                | "8.sst"
  other_file           | "notes.txt"
  folder               | "8.sst"
  moved_over_old_table | "7.sst"
  written_over_old_one | "7.sst"
  old_table_renamed    | "8.sst"
  other_folder         | "merged: "
  other_folder_above   | "merged: "
}

fn Arrival.happen(self) {
  match self {
    :table => write_file("up/merged/8.sst", "new")
    :other_file => write_file("up/merged/notes.txt", "new")
    :folder => write_file("up/merged/8.sst/1.sst", "new")
    :moved_over_old_table => rename("twin.sst", "up/merged/7.sst")
    :written_over_old_one =>
      scenarios.main_host().edit_disk((edit disk) => disk.write_file("up/merged/7.sst", "new"))
    :old_table_renamed => rename("up/merged/7.sst", "up/merged/8.sst")
    :other_folder => {
      rename("up/merged", "up/moved")
      make_folder("up/merged")
    }
    :other_folder_above => {
      rename("up", "moved")
      make_folder("up")
    }
  }
}

test "whatever comes to the old folder, and whenever, the merge stops and leaves it"
    with scenarios {
  set_time_limit(120s)
  arrival = each(Arrival.all)
  with_tables(orchard, () => {
    write_file("up/merged/7.sst", "old")
    write_file("twin.sst", "new")  // It has the old table's size and times.
    scenarios.wait(1s)
    command = "compact old new -s 5 --omit p r -t 50 -o up/merged --replace"
    Redo { ..redo_of_orchard, command }.expect_stop(arrival.naming, () => arrival.happen())
  })
}

test "a folder that wasn't there when the merge began is left, even if it's empty" with scenarios {
  with_tables(orchard, () => redo_of_orchard.expect_stop("merged: ", () => make_folder("merged")))
}
