// Checks that each line of an explanation is true, by the model's account.
import ./model { Fact }

// All that a reason may speak of.
pub data Evidence {
  files: List<(Text, List<Fact>)>,  // Each input's name and entries, in the order they were given.
  snapshots: List<u64>,             // The last is the latest state.
  omitted: List<(Text, Text)>,      // The first and last key of each omitted file.
  merged: List<Fact>,
}

// One line of an explanation.
pub data Remark { is_kept: Bool, fact: Fact, file: Text, reason: Text }

// It panics unless the file that the line names holds the entry.
pub fn Evidence.parse(self, line: Str) -> Remark {
  (heading, some(reason)) = line.cut_text(": ") else panic("it has no reason")
  (verb, some(rest)) = heading.cut(' ') else panic("it has no verb")
  (name, some(file)) = rest.cut_text(" in ") else panic("it has no file")
  expect verb is "keep" | "drop"
  (_, facts) = @files.first_where(each => each.0 == file) else panic("there's no such input")
  fact = facts.first_where(each => each.name() == name) else panic("that input doesn't hold it")
  Remark { is_kept: verb == "keep", fact, file, reason }
}

pub fn Evidence.expect_true(self, remark: Remark) {
  fact = remark.fact
  (first_file, _) = @files.first_where(each => each.1.has(fact)) else panic("an input holds it")
  if remark.file != first_file {
    expect (remark.is_kept, remark.reason) == (false, "it repeats the entry in {first_file}")
    return
  }

  truths = if remark.is_kept { @reasons_to_keep(fact) } else { @reasons_to_drop(fact) }
  expect truths.has(remark.reason)
}

pub fn Evidence.inputs(self) -> List<Fact> { @files.flat_map(each => each.1) }

// Lists all that could truly be said for keeping an entry.
fn Evidence.reasons_to_keep(self, fact: Fact) -> List<Text> {
  if fact.value is not none {
    return @snapshots
      .filter(snapshot => model.value_at(@inputs(), fact.key, snapshot) == fact.value)
      .map(snapshot => {
        if snapshot == model.latest {
          "the latest state reads it"
        } else {
          "snapshot {snapshot} reads it"
        }
      })
  }

  var reasons = @omitted_beneath(fact).map(((first, last)) => {
    "the omitted file with keys {first} to {last} might hold an older value"
  })

  for value in @merged.filter(each => each.value is not none and fact.bears_on(each.key)) {
    if @would_come_back(value, fact) {
      of_key = if fact.end is none { "" } else { " of {value.key}" }
      reasons.push("it hides version {value.version}{of_key}, which is kept")
    }
  }

  reasons
}

// Whether a reader who finds this deletion would find this value, if only the kept values were
// left.
fn Evidence.would_come_back(self, value: Fact, deletion: Fact) -> Bool {
  kept_values = @merged.filter(each => each.value is not none)
  @snapshots.any(snapshot => {
    found = model.entry_at(@inputs(), value.key, snapshot)
    found is some(newest)
      and (newest.version, newest.value, newest.end is none)
        == (deletion.version, none, deletion.end is none)
      and model.entry_at(kept_values, value.key, snapshot) == value
  })
}

// Lists all that could truly be said for dropping an entry.
fn Evidence.reasons_to_drop(self, fact: Fact) -> List<Text> {
  var reasons = List<Text>()
  if fact.value is none {
    if not @omitted_beneath(fact).is_empty() { return [] }
    if @reads(@merged + [fact]) == @reads(@merged) {
      reasons.push("no kept value needs it, and no omitted file is beneath it")
    }
  }

  if fact.end is not none { return reasons }
  for newer in @inputs().filter(each => each.bears_on(fact.key) and each.version > fact.version) {
    if @snapshots.any(snapshot => fact.version <= snapshot < newer.version) { continue }
    cause = if newer.end is none {
      "version {newer.version} replaces"
    } else {
      "{newer.name()} hides"
    }

    reasons.push("{cause} it before any snapshot reads it")
  }

  reasons
}

fn Evidence.omitted_beneath(self, deletion: Fact) -> List<(Text, Text)> {
  @omitted.filter(((first, last)) => {
    model.keys.any(key => deletion.bears_on(key) and first <= key <= last)
  })
}

fn Evidence.reads(self, facts: [Fact]) -> List<Text?> {
  model.keys.flat_map(key => @snapshots.map(snapshot => model.value_at(facts, key, snapshot)))
}

// What a line of an explanation becomes with --store, given each left-out table's name and entries.
pub fn Remark.within(self, left_out: [(Text, List<Fact>)]) -> Remark {
  if @is_kept or @fact.value is not none or @reason.starts_with("it repeats") { return self }
  older = left_out.flat_map(((file, facts)) => {
    facts
      .filter(fact => fact.value is not none and @fact.bears_on(fact.key))
      .filter(fact => fact.version < @fact.version)
      .map(fact => (fact.key, model.latest - fact.version, file))
  })

  if older.min() is some((key, age, file)) {
    reason = "the omitted file {file} holds version {model.latest - age} of {key}"
    return Remark { ..self, is_kept: true, reason }
  }

  if not @reason.starts_with("no kept value needs it") { return self }
  reason = "no kept value needs it, and no omitted file has an older value beneath it"
  Remark { ..self, reason }
}
