// Runs a generated merge, and checks what the program made of it against the model.
import random
import server/scenarios { read_file_bytes, write_file }
import /src/arguments
import /src/listing
import /src/model { Fact, Home, Scale, Stamp, Write }
import /src/reasons { Evidence, Remark }
import ./machine { full_sizes, output_of }

// A generated merge, and what the program made of it.
pub data Trial {
  arguments: List<Text>,  // The files and options that compact and explain were both given.
  target_size: Int,
  left_out: List<List<Fact>>,  // What each omitted file holds.
  outputs: List<List<Fact>>,
  report: List<Text>,
  evidence: Evidence,
  explanation: List<Remark>,
}

pub fn packed(facts: [Fact]) -> List<u8> { listing.pack(facts.map(fact => fact.line()).join("\n")) }

pub fn run_trial(writes: [Write], stamps: [Stamp], scale: Scale, target_size: Int) -> Trial {
  var files = List<(Text, List<Fact>)>(), arguments = List<Text>()
  for home in Home.all[..3] {
    facts = model.facts_in(writes, home, scale)
    name = "store/{home.name}.sst"
    write_file(name, packed(facts))
    files.push((name, facts))
    arguments.push(name)
  }

  snapshots = stamps.map(stamp => scale.version(stamp))
  for snapshot in snapshots { arguments.push("-s {snapshot}") }
  left_out = Home.all[3..].map(home => model.facts_in(writes, home, scale))
  omitted = left_out.filter_map(facts => {
    keys = facts.map(fact => fact.key)
    (Text(try keys.min()), Text(try keys.max()))
  })

  for (first, last) in omitted { arguments.push("--omit '{first}' '{last}'") }

  report = output_of("compact {arguments.join(" ")} -o out -t {target_size}")
  outputs = report[..report.size - 1].map(summary => {
    output_of("dump out/{summary.cut(':').0}").map(line => model.parse(line))
  })

  evidence = Evidence {
    files,
    snapshots: snapshots + [model.latest],
    omitted,
    merged: outputs.flat_map(facts => facts),
  }

  explanation = output_of("explain {arguments.join(" ")}").map(line => evidence.parse(line))
  Trial { arguments, target_size, left_out, outputs, report, evidence, explanation }
}

fn Trial.might_be_left_out(self, key: Str) -> Bool {
  @evidence.omitted.any(((first, last)) => first <= key <= last)
}

// A reader may see none of the omitted files, any one of them, or all.
pub fn Trial.expect_same_reads(self, key: Str) {
  merged = @evidence.merged
  for others in @left_out + [List<Fact>(), @left_out.flat_map(facts => facts)] {
    (before, after) = (@evidence.inputs() + others, merged + others)
    for snapshot in @evidence.snapshots {
      expect model.value_at(after, key, snapshot) == model.value_at(before, key, snapshot)
    }
  }
}

fn Trial.expect_deletions_stay(self, key: Str) {
  if not @might_be_left_out(key) { return }
  deletions = @evidence.inputs().filter(fact => fact.value is none)
  expect model.entries_on(@evidence.merged, key).has_all(model.entries_on(deletions, key))
}

fn Trial.expect_nothing_useless(self) {
  merged = @evidence.merged
  for fact in merged {
    if fact.value is not none {
      expect @evidence.snapshots.any(
        snapshot => model.value_at(@evidence.inputs(), fact.key, snapshot) == fact.value
      )
    }
  }

  for fact in @explained_as_kept().filter(fact => fact.value is none) {
    expect model.keys.any(key => fact.bears_on(key) and @might_be_left_out(key))
      or merged.any(older => {
        older.value is not none and fact.bears_on(older.key) and older.version < fact.version
      })
  }
}

pub fn Trial.explained_as_kept(self) -> List<Fact> {
  @explanation.filter(remark => remark.is_kept).map(remark => remark.fact)
}

// Each entry of each input has one true line, and the report counts them.
fn Trial.expect_true_explanation(self) {
  for remark in @explanation { @evidence.expect_true(remark) }
  for (file, facts) in @evidence.files {
    remarks = @explanation.filter(remark => remark.file == file)
    expect remarks.map(remark => remark.fact.name()).sorted()
      == facts.map(fact => fact.name()).sorted()
  }

  @expect_true_counts()
}

pub fn Trial.expect_true_counts(self) {
  kept = @explained_as_kept().size
  counts = @report[@report.size - 1].words().filter_map(word => word.to_int())
  expect counts == [kept, @outputs.size, @explanation.size - kept]
}

// Asking about one key picks out its lines, and changes none of them.
pub fn Trial.expect_same_explanation(self, key: Str) {
  expect output_of("explain {@arguments.join(" ")} --key '{key}'")
      .map(line => @evidence.parse(line))
    == @explanation.filter(remark => remark.fact.bears_on(key))
}

fn Trial.expect_same_bytes(self, arguments: [Text], folder: Str) {
  expect output_of("compact {arguments.join(" ")} -o {folder} -t {@target_size}") == @report
  for number in 1..=@outputs.size {
    name = "{number.zero_pad(6)}.sst"
    first = read_file_bytes("out/{name}") else panic("it was dumped")
    expect read_file_bytes("{folder}/{name}") == first
  }
}

// Tries each other order of the three inputs, and reverses the snapshots and omitted files too.
fn Trial.expect_order_is_ignored(self) {
  for number, order in [[0, 2, 1], [1, 0, 2], [1, 2, 0], [2, 0, 1], [2, 1, 0]] {
    files = order.map(position => @arguments[position])
    @expect_same_bytes(@arguments[3..].reversed() + files, "order{number}")
  }
}

fn Trial.expect_tables_in_order(self) {
  numbers = model.keys.filter_map(key => {
    @outputs.find_where(facts => facts.any(fact => fact.bears_on(key)))
  })

  expect numbers.is_sorted() and Set.of(numbers).size == @outputs.size
}

fn Trial.expect_tables_are_full(self) {
  for size in full_sizes("out", @report) { expect size >= @target_size }
}

pub fn Trial.expect_inputs_unchanged(self) {
  for (file, facts) in @evidence.files { expect read_file_bytes(file) == packed(facts) }
}

pub fn Trial.expect_every_rule(self) {
  for key in model.keys {
    @expect_same_reads(key)
    @expect_deletions_stay(key)
    @expect_same_explanation(key)
    expect @outputs.count(facts => facts.any(fact => fact.bears_on(key))) <= 1
    expect model.entries_on(@explained_as_kept(), key) == model.entries_on(@evidence.merged, key)
  }

  @expect_nothing_useless()
  @expect_true_explanation()
  @expect_order_is_ignored()
  @expect_tables_in_order()
  @expect_tables_are_full()
  @expect_inputs_unchanged()
}

pub fn draw_write(edit rng: random.Rng, homes: [Home], is_bulky: Bool) -> Write {
  Write {
    home: homes[rng.below(homes.size)],
    spot: rng.below(5),
    stamp: rng.below(13),
    kind: match rng.below(4) {
      0 => :delete
      1 => :delete_range(rng.below(5))
      else => :put
    },
    is_bulky: is_bulky and rng.below(3) == 0,
  }
}
