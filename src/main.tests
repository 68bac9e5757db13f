// Tests how the command line is read. The tests of what each command then does are in scenes/.
// How `dump` ends if it can't read its table, after it has printed `lines`.
import server/scenarios { CommandResult, run_command, write_file }
import ./scenes/fixtures { orchard, with_fruit_store }
import ./scenes/machine { cant_replace, disk_files, output_of, refusal, with_tables }

test "a backward range or a bad snapshot is refused" with scenarios {
  with_tables(orchard, () => {
    ended =
      run_command("explain old {each("--omit r p", "--omit r", "--omit '' r", "-s -1", "-s x")}")
    expect (ended.exit_code, ended.stdout) == (2, "")
  })
}

test "only compact takes --replace" with scenarios {
  with_tables([("fruit.sst", "put kiwi 6 sour")], () => {
    command = each("explain", "get kiwi", "info", "dump", "pack -o fruit.sst")
    expect run_command("{command} fruit.sst --replace")
      == refusal(2, "unknown option --replace (see --help)")
    expect output_of("compact --help").any(line => line.contains("--replace"))
  })
}

test "an input may be named twice, and so may an option, unless there's a store" with scenarios {
  text = "put apple 1 green\nput apple 3 red\nput kiwi 6 sour\nput lime 1 tart\ndelete-range a m 9"
  with_tables([("s/old.sst", text)], () => {
    expect output_of("compact s/old.sst s/old.sst -s 5 -t 1M -t 40 --out merged") == [
      "000001.sst: 59 bytes, keys apple to apple in 1 block, 1 range deletion",
      "000002.sst: 57 bytes, keys lime to lime in 1 block, 1 range deletion",
      "kept 3 entries in 2 tables, and dropped 7",
    ]
    input = "./merged/../merged/000002.sst"
    expect run_command("compact {input} --out merged --replace")
      == cant_replace("merged", "it holds the input {input}")
    expect output_of("get lime merged/000002.sst --snapshot 5") == ["tart"]
    expect run_command("get lime merged/000002.sst") == refusal(1, "lime has no value")
    expect run_command("explain s/old.sst --store s --key apple --key lime")
      == refusal(2, "--key was given twice (see --help)")
  })
}

test "a second store is refused, and not ignored" with scenarios {
  with_fruit_store(() => {
    command = each("explain", "compact -o merged")
    expect run_command("{command} store/000007.sst --store store/L1 --store store")
      == refusal(2, "--store was given twice (see --help)")
  })
}

fn not_a_key(word: Str) -> CommandResult {
  advice = "For a key that really ends in .sst, write %2Esst"
  refusal(2, "{word}: --omit takes keys, and not the name of a file. {advice}")
}

const kiwi_and_zest: List<(Str, Str)> = [
  ("old.sst", "put kiwi 1 sour\nput plum 2 soft\n"),
  ("new.sst", "delete kiwi 5\nput zest 6 fine\n"),
]

test "--omit doesn't take a file's name for a key" with scenarios {
  (command, word) = each(
    ("compact new.sst --omit 1.sst 2.sst --out merged", "1.sst"),
    ("compact --omit a old.sst new.sst --out merged", "old.sst"),
    ("explain new.sst --omit a b --omit L1/000041.sst z", "L1/000041.sst"),

    // The forgotten key is the real mistake here, and not the missing input or output.
    ("compact --omit a old.sst --out merged", "old.sst"),
    ("compact new.sst --omit old.sst --out merged", "old.sst"),
    ("compact new.sst --out merged --omit old.sst", "old.sst"),
  )
  with_tables(kiwi_and_zest, () => {
    before = disk_files()
    expect run_command(command) == not_a_key(word)
    expect disk_files() == before
  })
}

test "a key can still end in .sst, or look like another file's name" with scenarios {
  with_tables(kiwi_and_zest, () => {
    expect output_of("compact new.sst --omit a old%2Esst --out merged") == [
      "000001.sst: 58 bytes, keys kiwi to zest in 1 block, 0 range deletions",
      "kept 2 entries in 1 table, and dropped 0",
    ]
    expect output_of("explain new.sst --omit a.sst.bak sst") == [
      "keep delete kiwi 5 in new.sst: the omitted file with keys a.sst.bak to sst might hold an older value",
      "keep put zest 6 in new.sst: the latest state reads it",
    ]
    expect output_of("compact old.sst new.sst --out merged --replace") == [
      "000001.sst: 62 bytes, keys plum to zest in 1 block, 0 range deletions",
      "kept 2 entries in 1 table, and dropped 2",
      "replaced 1 old table",
    ]
    expect output_of("explain new.sst --key old.sst") == []
    expect run_command("get old.sst new.sst") == refusal(1, "old.sst has no value")
    expect output_of("explain --omit a old.sst --help").any(line => line.contains("--omit"))
    expect run_command("explain -- --omit new.sst") == refusal(2, "--omit: no such file or folder")
  })
}

// A word that someone might type after --omit, whether or not it's a valid key.
data Typed { stem: Stem, ending: Ending }

table Stem | typed: Str {
  nothing  | ""
  input    | "old"
  path     | "../L1/7"
  late     | "z"
  option   | "--omit"
  dashes   | "--"
  misfit   | "100%"
}

table Ending | typed: Str {
  nothing    | ""
  suffix     | ".sst"
  escaped    | "%2Esst"
  backup     | ".sst.bak"
  upper      | ".SST"
  bare       | "sst"
}

test "wherever it stands, the first word of an --omit that ends in .sst is refused, and no other" (
  ranges: List<(Typed, Typed)>,
  is_merge: Bool,
  position: u8,
) with scenarios {
  words = ranges.flat_map(((first, last)) => List<Typed>() + [first, last])
  typed = words.map(word => "{word.stem.typed}{word.ending.typed}")
  var parts = List.filled_by(ranges.size, i => "--omit '{typed[2 * i]}' '{typed[2 * i + 1]}'")
  parts.insert(Int(position) % (parts.size + 1), "old.sst -s 3 new.sst")
  with_tables(kiwi_and_zest, () => {
    before = disk_files()
    ended = run_command("{if is_merge { "compact -o m.sst" } else { "explain" }} {parts.join(" ")}")
    if words.find_where(word => word.ending is :suffix) is some(first) {
      expect (ended, disk_files()) == (not_a_key(typed[first]), before)
    } else {
      expect not ended.stderr.contains("takes keys")
    }
  })
}

test "of several faults, a merge reports the first in a fixed order" with scenarios {
  leftover = ".partial-tree-of-m/1.sst"
  faults: List<(Text, Text)> = [
    ("--omit a b.sst", "--omit takes keys"),
    ("--bogus", "unknown option"),
    ("-t 1 -t 2", "given twice"),
    ("gone.sst", "gone.sst: no such file"),
    (leftover, "left by an unfinished merge"),
    ("outside", "isn't one of the tables of the store"),
    ("--replace", "notes.txt isn't a plain file"),
  ]
  first = each(0..faults.size)
  with_tables([("s/1.sst", ""), ("outside", ""), (leftover, "")], () => {
    write_file("mine/notes.txt", "Keep this.\n")

    // They're typed last first, so that their order in the command line doesn't decide.
    typed = faults[first..].map(fault => fault.0).reversed().join(" ")
    expect run_command("compact s/1.sst {typed} --store s -o mine").stderr.contains(faults[first].1)
  })
}
