// A merge keeps track of its own folder, whatever another program does while that's hidden.
// The path of a new table that's still in the merge's hidden folder.
import file_details
import system
import server/scenarios { read_file_bytes, write_file }
import ./fixtures { orchard, orchard_merge, orchard_redo }
import ./machine {
  disk_files, disk_names, is_unfinished, leftover_of, make_folder, merged_files, output_of, refusal,
  rename, with_tables,
}
import ./sweep { interrupt_anywhere }

fn hidden(table: Str) -> Text? {
  try disk_names().first_where(path => is_unfinished(path) and path.ends_with("/{table}"))
}

test "a merge finds its hidden folder, whatever its name and whatever a killed merge left"
    with scenarios {
  name = each("m", "é m", "m".repeat(238), "m".repeat(239), "é".repeat(127))
  with_tables(orchard, () => {
    for _ in 0..each(0, 2) {
      // The library keeps a folder that has been opened up, and puts the next one inside it.
      folder = leftover_of("compact old -o '{name}'").cut_last('/').0.cut_last('/').0
      scenarios.main_host().run_function(() => file_details.chmod(system.any_path(folder), 0o750))
    }

    _ = leftover_of("compact old -o {"other".repeat(50)}")
    expect output_of("compact old new -s 5 --omit p r -t 50 -o '{name}/'").last()
      == "kept 7 entries in 3 tables, and dropped 5"
  })
}

test "a plain merge follows the folder above it, if that's renamed" with scenarios {
  with_tables(orchard + [("up/other", "")], () => {
    merge = "compact old new -s 5 --omit p r -t 50 -o up/merged"
    run = interrupt_anywhere(merge, _ => {
      if hidden("000001.sst") is not none { rename("up", "moved") }
    })

    expect run.ended.exit_code == 0
  })
}

test "a merge stops if a finished table is removed from its hidden folder" with scenarios {
  with_tables(orchard, () => {
    before = disk_files()
    run = interrupt_anywhere(orchard_merge, _ => {
      is_partway = hidden("000002.sst") is not none and hidden("000003.sst") is none
      if is_partway {
        scenarios.remove_file(hidden("000001.sst") else panic("it came first"))
      }

      is_partway
    })

    if run.outcome == true {
      expect run.ended == refusal(3, "merged: the new table 000001.sst has gone missing")
      expect disk_files() == before
    } else {
      expect run.ended.exit_code == 0
    }
  })
}

type Loss = removed | moved_out | cut

// Returns whether the table was finished and still hidden, and so could be lost.
fn Loss.befall(self, table: Str) -> Bool {
  path = hidden(table) else return false
  bytes = read_file_bytes(path) else panic("it was just listed")
  if not bytes.ends_with("SSTABLE1") { return false }
  match self {
    :removed => scenarios.remove_file(path)
    :moved_out => rename(path, "elsewhere")
    :cut => write_file(path, bytes[..10])
  }

  true
}

test "however and whenever a table is lost, the merge names it, and says if its folder appeared"
    with scenarios {
  set_time_limit(120s)
  (loss, table) = each(
    (Loss.removed, "000001.sst"),
    (Loss.moved_out, "000002.sst"),
    (Loss.cut, "000002.sst"),
    (Loss.removed, "000003.sst"),
  )
  replaces = each(true, false)
  with_tables(orchard, () => {
    if replaces { write_file("merged/7.sst", "") }
    old_files = merged_files()
    merge = if replaces { orchard_redo } else { orchard_merge }
    run = interrupt_anywhere(merge, _ => {
      is_writing = hidden("000003.sst") is none
      (loss.befall(table), is_writing)
    })

    if run.outcome is some((true, is_writing)) {
      expect (run.ended.exit_code, run.ended.stdout) == (3, "") and run.ended.stderr.contains(table)
      has_appeared = merged_files() != old_files
      expect run.ended.stderr.contains("incomplete and mustn't be used") == has_appeared
      expect not (is_writing and has_appeared)
    } else {
      expect (run.ended.exit_code, merged_files().size) == (0, 3)
    }
  })
}

test "a merge fails if its whole hidden folder is exchanged for an empty one" with scenarios {
  with_tables(orchard, () => {
    run = interrupt_anywhere(orchard_merge, _ => {
      path = hidden("000001.sst") else return false
      folder = path.cut_last('/').0
      rename(folder, "elsewhere")
      make_folder(folder)
      true
    })

    expect run.ended.exit_code == if run.outcome == true { 3 } else { 0 }
    expect not run.ended.stderr.contains("is in place")
  })
}
