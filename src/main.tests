// These tests run the real main on a simulated machine.
// How `dump` ends if it can't read its table, after it has printed `lines`.
import file_details
import sim
import server/scenarios {
  CommandResult, check_all_or_nothing, check_concurrent, read_file_bytes, run_command, write_file,
}
import ./scenes/fixtures { orchard, orchard_merge, orchard_redo, with_fruit_store, with_old_merge }
import ./scenes/machine {
  cant_replace, disk_files, disk_names, finished_files, leftover_of, make_folder, merged_files,
  output_of, refusal, rename, with_tables,
}

test "a backward range or a bad snapshot is refused" with scenarios {
  with_tables(orchard, () => {
    ended =
      run_command("explain old {each("--omit r p", "--omit r", "--omit '' r", "-s -1", "-s x")}")
    expect (ended.exit_code, ended.stdout) == (2, "")
  })
}

test "whatever fails, the folder is whole or missing" with scenarios {
  with_tables(orchard, () => check_all_or_nothing(orchard_merge))
}

test "of two merges into one folder, only one succeeds, and a reader sees all or nothing"
    with scenarios {
  other = each("compact old -o merged", "info merged/000001.sst merged/000003.sst")
  with_tables(orchard, () => check_concurrent(orchard_merge, other, busy: ["in progress"]))
}

test "a full disk is reported, and leaves nothing behind" with scenarios {
  with_tables(orchard, () => {
    before = disk_files()
    scenarios.main_host().edit_disk((edit disk) => { disk.free_bytes = 100 })
    expect run_command(orchard_merge) == refusal(3, "000002.sst: the disk is full")
    expect disk_files() == before
  })
}

test "a second store is refused, and not ignored" with scenarios {
  with_fruit_store(() => {
    command = each("explain", "compact -o merged")
    expect run_command("{command} store/000007.sst --store store/L1 --store store")
      == refusal(2, "--store was given twice (see --help)")
  })
}

test "only compact takes --replace" with scenarios {
  with_tables([("fruit.sst", "put kiwi 6 sour")], () => {
    command = each("explain", "get kiwi", "info", "dump", "pack -o fruit.sst")
    expect run_command("{command} fruit.sst --replace")
      == refusal(2, "unknown option --replace (see --help)")
    expect output_of("compact --help").any(line => line.contains("--replace"))
  })
}

test "whatever fails, the folder is all old or all new" with scenarios {
  with_old_merge(() => check_all_or_nothing(orchard_redo))
}

test "two merges that replace one folder take turns" with scenarios {
  other = "compact old -o merged {each("", "--replace")}"
  giving_way: List<Text> = ["busy", "since the merge began", "another folder has taken"]
  with_old_merge(() => {
    // A merge also gives way if its folder is replaced before it has checked it. The other then
    // counts that folder's three tables, so the old one has as many.
    write_file("merged/8.sst", "")
    check_concurrent(orchard_redo, other, busy: giving_way)
  })
}

test "whichever call of the disk fails, a merge that stops leaves the old folder or says otherwise"
    with scenarios {
  call = each(0..=200)
  with_old_merge(() => {
    old_files = merged_files()
    scenarios.main_host().edit_disk((edit disk) => { disk.failing_calls = [call] })
    ended = run_command(orchard_redo)
    is_unused = scenarios.main_host()
      .edit_disk((edit disk) => not replace(edit disk.failing_calls, []).is_empty())
    if call == 200 { expect is_unused }  // So no call was left out.

    left = merged_files()
    _ = output_of(orchard_redo)
    has_swapped = ended.exit_code == 0 or ended.stderr.contains("The old folder was replaced")
    expect left == if has_swapped { merged_files() } else { old_files }
  })
}

test "on a disk that can't swap folders, a kill leaves no mix, and the old folder isn't lost"
    with scenarios {
  operation = each(1..=200)
  with_old_merge(() => {
    scenarios.main_host().edit_disk((edit disk) => { disk.supports_swaps = false })
    old_files = merged_files()
    (_, killed) =
      sim.pause_at_file_operation(operation, 1m, () => run_command(orchard_redo), sim.kill)
    if operation == 200 { expect killed is none }  // So no operation was left out.

    // Between its two renames the name is missing, until the next merge puts the old folder back.
    if merged_files().is_empty() {
      expect run_command(orchard_redo) == refusal(3, "merged: it already exists")
      expect merged_files() == old_files
    }

    left = merged_files()
    _ = output_of(orchard_redo)
    expect left == old_files or left == merged_files()
  })
}

fn not_a_key(word: Str) -> CommandResult {
  advice = "For a key that really ends in .sst, write %2Esst"
  refusal(2, "{word}: --omit takes keys, and not the name of a file. {advice}")
}

const kiwi_and_zest: List<(Str, Str)> = [
  ("old.sst", "put kiwi 1 sour\nput plum 2 soft\n"),
  ("new.sst", "delete kiwi 5\nput zest 6 fine\n"),
]

test "--omit doesn't take a file's name for a key" with scenarios {
  (command, word) = each(
    ("compact new.sst --omit 1.sst 2.sst --out merged", "1.sst"),
    ("compact --omit a old.sst new.sst --out merged", "old.sst"),
    ("explain new.sst --omit a b --omit L1/000041.sst z", "L1/000041.sst"),

    // The forgotten key is the real mistake here, and not the missing input or output.
    ("compact --omit a old.sst --out merged", "old.sst"),
    ("compact new.sst --omit old.sst --out merged", "old.sst"),
    ("compact new.sst --out merged --omit old.sst", "old.sst"),
  )
  with_tables(kiwi_and_zest, () => {
    before = disk_files()
    expect run_command(command) == not_a_key(word)
    expect disk_files() == before
  })
}

test "a key can still end in .sst, or look like another file's name" with scenarios {
  with_tables(kiwi_and_zest, () => {
    expect output_of("compact new.sst --omit a old%2Esst --out merged") == [
      "000001.sst: 58 bytes, keys kiwi to zest in 1 block, 0 range deletions",
      "kept 2 entries in 1 table, and dropped 0",
    ]
    expect output_of("explain new.sst --omit a.sst.bak sst") == [
      "keep delete kiwi 5 in new.sst: the omitted file with keys a.sst.bak to sst might hold an older value",
      "keep put zest 6 in new.sst: the latest state reads it",
    ]
    expect output_of("compact old.sst new.sst --out merged --replace") == [
      "000001.sst: 62 bytes, keys plum to zest in 1 block, 0 range deletions",
      "kept 2 entries in 1 table, and dropped 2",
      "replaced 1 old table",
    ]
    expect output_of("explain new.sst --key old.sst") == []
    expect run_command("get old.sst new.sst") == refusal(1, "old.sst has no value")
    expect output_of("explain --omit a old.sst --help").any(line => line.contains("--omit"))
    expect run_command("explain -- --omit new.sst") == refusal(2, "--omit: no such file or folder")
  })
}

// A word that someone might type after --omit, whether or not it's a valid key.
data Typed { stem: Stem, ending: Ending }

table Stem | typed: Str {
  nothing  | ""
  input    | "old"
  path     | "../L1/7"
  late     | "z"
  option   | "--omit"
  dashes   | "--"
  misfit   | "100%"
}

table Ending | typed: Str {
  nothing    | ""
  suffix     | ".sst"
  escaped    | "%2Esst"
  backup     | ".sst.bak"
  upper      | ".SST"
  bare       | "sst"
}

test "wherever it stands, the first word of an --omit that ends in .sst is refused, and no other" (
  ranges: List<(Typed, Typed)>,
  is_merge: Bool,
  position: u8,
) with scenarios {
  words = ranges.flat_map(((first, last)) => List<Typed>() + [first, last])
  typed = words.map(word => "{word.stem.typed}{word.ending.typed}")
  var parts = List.filled_by(ranges.size, i => "--omit '{typed[2 * i]}' '{typed[2 * i + 1]}'")
  parts.insert(Int(position) % (parts.size + 1), "old.sst -s 3 new.sst")
  with_tables(kiwi_and_zest, () => {
    before = disk_files()
    ended = run_command("{if is_merge { "compact -o m.sst" } else { "explain" }} {parts.join(" ")}")
    if words.find_where(word => word.ending is :suffix) is some(first) {
      expect (ended, disk_files()) == (not_a_key(typed[first]), before)
    } else {
      expect not ended.stderr.contains("takes keys")
    }
  })
}

// The path of a new table that's still in the merge's hidden folder.
fn hidden(table: Str) -> Text? {
  try disk_names().first_where(path => store.is_leftover(path) and path.ends_with("/{table}"))
}

test "a merge stops if a finished table is removed from its hidden folder" with scenarios {
  operation = each(1..=100)
  with_tables(orchard, () => {
    before = disk_files()
    (ended, removed) = sim.pause_at_file_operation(
      operation,
      1m,
      () => run_command(orchard_merge),
      _ => {
        is_partway = hidden("000002.sst") is not none and hidden("000003.sst") is none
        if is_partway {
          scenarios.remove_file(hidden("000001.sst") else panic("it came first"))
        }

        is_partway
      },
    )

    if removed == true {
      expect ended == refusal(3, "merged: the new table 000001.sst has gone missing")
      expect disk_files() == before
    } else {
      expect ended.exit_code == 0
    }
  })
}

type Loss = removed | moved_out | cut

// Returns whether the table was finished and still hidden, and so could be lost.
fn Loss.befall(self, table: Str) -> Bool {
  path = hidden(table) else return false
  bytes = read_file_bytes(path) else panic("it was just listed")
  if not bytes.ends_with("SSTABLE1") { return false }
  match self {
    :removed => scenarios.remove_file(path)
    :moved_out => rename(path, "elsewhere")
    :cut => write_file(path, bytes[..10])
  }

  true
}

test "however and whenever a table is lost, the merge names it, and says if its folder appeared"
    with scenarios {
  set_time_limit(120s)
  (loss, table) = each(
    (Loss.removed, "000001.sst"),
    (Loss.moved_out, "000002.sst"),
    (Loss.cut, "000002.sst"),
    (Loss.removed, "000003.sst"),
  )
  replaces = each(true, false)
  operation = each(1..=200)
  with_tables(orchard, () => {
    if replaces { write_file("merged/7.sst", "") }
    old_files = merged_files()
    merge = if replaces { orchard_redo } else { orchard_merge }
    (ended, lost) = sim.pause_at_file_operation(
      operation,
      1m,
      () => run_command(merge),
      _ => {
        is_writing = hidden("000003.sst") is none
        (loss.befall(table), is_writing)
      },
    )

    if operation == 200 { expect lost is none }  // So no operation was left out.
    if lost is some((true, is_writing)) {
      expect (ended.exit_code, ended.stdout) == (3, "") and ended.stderr.contains(table)
      has_appeared = merged_files() != old_files
      expect ended.stderr.contains("incomplete and mustn't be used") == has_appeared
      expect not (is_writing and has_appeared)
    } else {
      expect (ended.exit_code, merged_files().size) == (0, 3)
    }
  })
}

test "a merge finds its hidden folder, whatever its name and whatever a killed merge left"
    with scenarios {
  name = each("m", "é m", "m".repeat(238), "m".repeat(239), "é".repeat(127))
  with_tables(orchard, () => {
    for _ in 0..each(0, 2) {
      // The library keeps a folder that has been opened up, and puts the next one inside it.
      folder = leftover_of("compact old -o '{name}'").cut_last('/').0.cut_last('/').0
      scenarios.main_host().run_function(() => file_details.chmod(system.any_path(folder), 0o750))
    }

    _ = leftover_of("compact old -o {"other".repeat(50)}")
    expect output_of("compact old new -s 5 --omit p r -t 50 -o '{name}/'").last()
      == "kept 7 entries in 3 tables, and dropped 5"
  })
}

test "a plain merge follows the folder above it, if that's renamed" with scenarios {
  operation = each(1..=100)
  with_tables(orchard + [("up/other", "")], () => {
    merge = "compact old new -s 5 --omit p r -t 50 -o up/merged"
    (ended, _) = sim.pause_at_file_operation(
      operation,
      1m,
      () => run_command(merge),
      _ => {
        if hidden("000001.sst") is not none { rename("up", "moved") }
      },
    )

    expect ended.exit_code == 0
  })
}

const may_not_last = "but that may not survive a power cut"
const cant_tell = "sst can't tell whether"

test "if only the last sync fails, the message says that the output is in place" with scenarios {
  (command, name, done) = each(
    ("pack listing -o t", "t", "The new table is in place"),
    (orchard_merge, "merged", "The new folder is in place"),
  )
  with_tables(orchard, () => {
    write_file("listing", "put a 1 x")

    // Each round lets one more sync through, until the output appears.
    for syncs in 0..20 {
      scenarios.main_host().edit_disk((edit disk) => { disk.syncs_before_failure = syncs })
      ended = run_command(command)
      if finished_files().size > 3 {
        expect ended == refusal(3, "{name}: the system reported an error. {done}, {may_not_last}")
        return
      }
    }

    panic("the output never appeared")
  })
}

test "if the disk fails for good just after the swap, the message says that it can't tell"
    with scenarios {
  operation = each(1..=200)
  with_old_merge(() => {
    old_files = merged_files()
    (ended, has_swapped) = sim.pause_at_file_operation(
      operation,
      1m,
      () => run_command(orchard_redo),
      _ => {
        if merged_files() == old_files { return false }
        scenarios.main_host().edit_disk((edit disk) => { disk.failing_calls = List.filled(500, 0) })
        true
      },
    )

    if has_swapped == true and ended.exit_code != 0 {
      expect ended.stderr.contains(cant_tell)
        or ended.stderr.contains("The old folder was replaced")
    }
  })
}

test "a merge that loses to another doesn't say that it replaced the old folder" with scenarios {
  operation = each(1..=200)
  with_old_merge(() => {
    old_files = merged_files()
    (ended, _) = sim.pause_at_file_operation(
      operation,
      1m,
      () => run_command(orchard_redo),
      _ => {
        if merged_files() != old_files { return }
        rename("merged", "gone")
        write_file("merged/1.sst", "the winner's")
        scenarios.main_host().edit_disk((edit disk) => { disk.failing_syncs = 1 })
      },
    )

    if read_file_bytes("merged/1.sst") is not none {
      expect not ended.stderr.contains("was replaced") and not ended.stderr.contains("in place")
    }
  })
}

test "whatever fails, a run's message is true of what's at its output" with scenarios {
  set_time_limit(120s)
  (command, first_table, calls) = each(
    ("pack listing -o t", "t", 40),
    ("pack listing -o same", "same", 40),  // That already has the bytes that it would write.
    (orchard_merge, "merged/000001.sst", 130),
    (orchard_redo, "merged/000001.sst", 200),
  )
  call = each(0..=calls)
  is_for_good = each(true, false)
  with_tables(orchard + [("same", "put a 1 x")], () => {
    write_file("listing", "put a 1 x")
    if command == orchard_redo { write_file(first_table, "") }
    before = read_file_bytes(first_table)
    failing = List.filled_by(if is_for_good { 500 } else { 1 }, i => if i == 0 { call } else { 0 })
    scenarios.main_host().edit_disk((edit disk) => { disk.failing_calls = failing })
    ended = run_command(command)
    unused = scenarios.main_host().edit_disk((edit disk) => replace(edit disk.failing_calls, []))
    if call == calls { expect unused.size == failing.size }  // So no call was left out.
    if ended.exit_code == 0 { return }

    // One failed call is no reason not to know.
    if is_for_good and ended.stderr.contains(cant_tell) { return }
    is_in_place = read_file_bytes(first_table) != before
    expect ended.stderr.contains("is in place") == is_in_place
    expect ended.stderr.contains("was replaced") == (is_in_place and command == orchard_redo)
    expect not ended.stderr.contains(cant_tell)
  })
}

test "a merge fails if its whole hidden folder is exchanged for an empty one" with scenarios {
  operation = each(1..=130)
  with_tables(orchard, () => {
    (ended, is_exchanged) = sim.pause_at_file_operation(
      operation,
      1m,
      () => run_command(orchard_merge),
      _ => {
        path = hidden("000001.sst") else return false
        folder = path.cut_last('/').0
        rename(folder, "elsewhere")
        make_folder(folder)
        true
      },
    )

    if operation == 130 { expect is_exchanged is none }  // So no operation was left out.
    expect ended.exit_code == if is_exchanged == true { 3 } else { 0 }
    expect not ended.stderr.contains("is in place")
  })
}

test "an input may be named twice, and so may an option, unless there's a store" with scenarios {
  text = "put apple 1 green\nput apple 3 red\nput kiwi 6 sour\nput lime 1 tart\ndelete-range a m 9"
  with_tables([("s/old.sst", text)], () => {
    expect output_of("compact s/old.sst s/old.sst -s 5 -t 1M -t 40 --out merged") == [
      "000001.sst: 59 bytes, keys apple to apple in 1 block, 1 range deletion",
      "000002.sst: 57 bytes, keys lime to lime in 1 block, 1 range deletion",
      "kept 3 entries in 2 tables, and dropped 7",
    ]
    input = "./merged/../merged/000002.sst"
    expect run_command("compact {input} --out merged --replace")
      == cant_replace("merged", "it holds the input {input}")
    expect output_of("get lime merged/000002.sst --snapshot 5") == ["tart"]
    expect run_command("get lime merged/000002.sst") == refusal(1, "lime has no value")
    expect run_command("explain s/old.sst --store s --key apple --key lime")
      == refusal(2, "--key was given twice (see --help)")
  })
}

test "of several faults, a merge reports the first in a fixed order" with scenarios {
  leftover = ".partial-tree-of-m/1.sst"
  faults: List<(Text, Text)> = [
    ("--omit a b.sst", "--omit takes keys"),
    ("--bogus", "unknown option"),
    ("-t 1 -t 2", "given twice"),
    ("gone.sst", "gone.sst: no such file"),
    (leftover, "left by an unfinished merge"),
    ("outside", "isn't one of the tables of the store"),
    ("--replace", "notes.txt isn't a plain file"),
  ]
  first = each(0..faults.size)
  with_tables([("s/1.sst", ""), ("outside", ""), (leftover, "")], () => {
    write_file("mine/notes.txt", "Keep this.\n")

    // They're typed last first, so that their order in the command line doesn't decide.
    typed = faults[first..].map(fault => fault.0).reversed().join(" ")
    expect run_command("compact s/1.sst {typed} --store s -o mine").stderr.contains(faults[first].1)
  })
}
