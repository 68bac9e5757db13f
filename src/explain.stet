// Says in words why each entry is kept or dropped.
import ./entries { Key, Span, Version, latest }
import ./findings { Held }
import ./merge { Conflict, Found }
import ./notation { word }
import ./omitted { KeyRange }
import ./plan { Plan }
import ./range_verdicts { RangeVerdict }
import ./ruling { Ruling }
import ./tables { Unreadable }

// Prints a line for each entry of each input, or just for those that bear on one key.
pub fn explain<E>(plan: Plan, only: Key?, print: fn(Str) fails E | Unreadable | Conflict) {
  verdicts = plan.judge_ranges(only)
  for position, judged in verdicts.by_position {
    verdict = judged else continue
    entry = notation.range_line(plan.ranges[position])
    sources = plan.range_sources[position]
    print(line(verdict.keeps(), entry, plan.inputs[sources[0]].name, range_reason(plan, verdict)))
    for source in sources[1..] {
      print(line(false, entry, plan.inputs[source].name, repeat_reason(plan, sources[0])))
    }
  }

  for ruling in plan.rulings(if only is some(key) { Span.of_key(key) } else { Span {} }) {
    for text in key_lines(plan, ruling) { print(text) }
  }
}

fn key_lines(plan: Plan, ruling: Ruling) -> List<Text> {
  history = ruling.history
  var lines = List<Text>(), next_repeat = 0
  for at, origin in ruling.origins {
    :point(position) = origin else continue
    found = history.found[position]
    entry = point_text(history.key, found)
    name = plan.inputs[found.source].name
    if ruling.held_beneath(at, plan.findings) is some(held) {
      lines.push(line(true, entry, name, held_reason(plan, held)))
    } else {
      lines.push(line(ruling.verdicts[at].keeps(), entry, name, point_reason(plan, ruling, at)))
    }

    while history.repeats.get(next_repeat) is some(repeat) and repeat.revision == found.revision {
      lines.push(
        line(false, entry, plan.inputs[repeat.source].name, repeat_reason(plan, found.source))
      )
      next_repeat += 1
    }
  }

  lines
}

fn line(is_kept: Bool, entry: Str, file: Str, reason: Str) -> Text {
  "{if is_kept { "keep" } else { "drop" }} {entry} in {file}: {reason}"
}

// This leaves out the value, which may be long.
fn point_text(key: [u8], found: Found) -> Text {
  verb = if found.revision.value is none { "delete" } else { "put" }
  "{verb} {word(key)} {found.revision.version}"
}

fn point_reason(plan: Plan, ruling: Ruling, at: Size) -> Text {
  match ruling.verdicts[at] {
    :read_by(snapshot) => "{reader_name(snapshot)} reads it"
    :hides_value(value) => "it hides version {ruling.timeline[value].version}, which is kept"
    :over_omitted =>
      omitted_reason(plan.omitted.holding(ruling.history.key) else panic("the verdict says so"))
    :replaced => match ruling.origins[at + 1] {
      :point(_) =>
        "version {ruling.timeline[at + 1].version} replaces it before any snapshot reads it"
      :range(position) =>
        "{notation.range_line(plan.ranges[position])} hides it before any snapshot reads it"
    }
    :hides_nothing => nothing_to_hide(plan)
  }
}

fn range_reason(plan: Plan, verdict: RangeVerdict) -> Text {
  match verdict {
    :over_omitted(file) => omitted_reason(file)
    :hides_value(key, version) => "it hides version {version} of {word(key)}, which is kept"
    :over_held(held) => held_reason(plan, held)
    :hides_nothing => nothing_to_hide(plan)
  }
}

fn nothing_to_hide(plan: Plan) -> Text {
  lack = if plan.store is none { "is" } else { "has an older value" }
  "no kept value needs it, and no omitted file {lack} beneath it"
}

fn held_reason(plan: Plan, held: Held) -> Text {
  store = plan.store else panic("the value was found in it")
  file = store.left_out[held.file].name
  "the omitted file {file} holds version {held.version} of {word(held.key)}"
}

fn omitted_reason(file: KeyRange) -> Text {
  "the omitted file with keys {word(file.first)} to {word(file.last)} might hold an older value"
}

fn repeat_reason(plan: Plan, first: Size) -> Text {
  "it repeats the entry in {plan.inputs[first].name}"
}

fn reader_name(snapshot: Version) -> Text {
  if snapshot == latest { "the latest state" } else { "snapshot {snapshot}" }
}
