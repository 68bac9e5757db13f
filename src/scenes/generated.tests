// Generated merges, with and without a store, have to do what the model says.
import random
import server/scenarios { run_command, write_file }
import /src/arguments
import /src/model { Fact, Home, Scale, Stamp, Write }
import /src/reasons { Evidence }
import ./machine { output_of, with_tables }
import ./trial { Trial, draw_write, packed, run_trial }

test "a merge keeps every rule, by a model's account" (
  writes: List<Write>,
  snapshots: List<Stamp>,
  scale: Scale,
  target_size: u8,
) with scenarios {
  with_tables([], () => {
    run_trial(writes, snapshots, scale, Int(target_size) + 1).expect_every_rule()
  })
}

// Generated lists are mostly short, and the hard cases need many entries on one key.
fn try_crowded_merge(seed: Int, is_bulky: Bool) {
  var rng = random.new(u64(seed))
  var writes =
    List.filled_by(10 + rng.below(30), _ => draw_write(edit rng, Home.all[..3], is_bulky))

  // With few writes, the omitted files' ranges have gaps between them. With more, they overlap.
  left_out = [0, 0, 0, 2, 4, 9][rng.below(6)]
  writes += List.filled_by(left_out, _ => draw_write(edit rng, Home.all[3..], false))
  snapshots: List<Stamp> = List.filled_by(rng.below(5), _ => Stamp(rng.below(13)))
  scale = Scale.all[rng.below(2)]
  with_tables([], () => {
    trial = run_trial(writes, snapshots, scale, 1 + rng.below(if is_bulky { 99_000 } else { 120 }))
    trial.expect_every_rule()

    key = model.keys[rng.below(model.keys.size)]
    inputs = trial.arguments[..3].join(" ")
    found = run_command("get '{key}' {inputs} -s {trial.evidence.snapshots[0]}").stdout
    expect found
      == (model.value_at(trial.evidence.inputs(), key, trial.evidence.snapshots[0])
          .map(value => "{value}\n")
        else "")
  })
}

test "so does a crowded merge" with scenarios {
  set_time_limit(120s)
  try_crowded_merge(each(0..400), is_bulky: false)
}

test "so does a crowded merge of tables that have several blocks" with scenarios {
  set_time_limit(120s)
  try_crowded_merge(each(400..500), is_bulky: true)
}

// Tries a generated merge without --store, and then with it. The last of the left-out tables is
// outside the store, and is given by --omit both times.
fn try_merge_in_store(writes: [Write], stamps: [Stamp], scale: Scale, target_size: Int) {
  settled = model.settled(writes)
  outside = settled.filter(write => write.home is not :left_out | :also_left_out)
  plain = run_trial(outside, stamps, scale, target_size)
  left_out: List<(Text, List<Fact>)> = [
    ("store/L1/41.sst", model.facts_in(settled, :left_out, scale)),
    ("store/L1.sst", model.facts_in(settled, :also_left_out, scale)),
  ]

  for (name, facts) in left_out { write_file(name, packed(facts)) }
  arguments = plain.arguments + ["--store store"]
  explanation = output_of("explain {arguments.join(" ")}").map(line => plain.evidence.parse(line))
  expect explanation == plain.explanation.map(remark => remark.within(left_out))

  report = output_of("compact {arguments.join(" ")} -o store/new -t {target_size}")
  expect report[0] == "left out 2 tables"
  var outputs = List<List<Fact>>()
  for number in 42..40 + report.size {
    name = "store/new/0000{number}.sst"
    outputs.push(output_of("dump {name}").map(line => model.parse(line)))
    scenarios.remove_file(name)
  }

  in_store = left_out.flat_map(each => each.1)
  trial = Trial {
    ..plain,
    arguments,
    left_out: plain.left_out + [in_store],
    outputs,
    report,
    evidence: Evidence { ..plain.evidence, merged: outputs.flat_map(facts => facts) },
    explanation,
  }

  for key in model.keys {
    trial.expect_same_reads(key)
    trial.expect_same_explanation(key)
    expect outputs.count(facts => facts.any(fact => fact.bears_on(key))) <= 1
    expect model.entries_on(trial.explained_as_kept(), key)
      == model.entries_on(trial.evidence.merged, key)
  }

  trial.expect_true_counts()
  trial.expect_inputs_unchanged()
}

test "a merge in a store keeps and explains just what the model says" (
  writes: List<Write>,
  snapshots: List<Stamp>,
  scale: Scale,
  target_size: u8,
) with scenarios {
  with_tables([], () => try_merge_in_store(writes, snapshots, scale, Int(target_size) + 1))
}

test "so does a merge in a crowded store" with scenarios {
  set_time_limit(120s)
  var rng = random.new(u64(each(0..300)))
  is_bulky = rng.below(5) == 0
  var writes = List.filled_by(5 + rng.below(25), _ => draw_write(edit rng, Home.all[..3], false))
  writes += List.filled_by(rng.below(30), _ => draw_write(edit rng, Home.all[3..5], is_bulky))
  writes += List.filled_by(
    [0, 0, 1, 2][rng.below(4)],
    _ => draw_write(edit rng, Home.all[5..], false),
  )
  snapshots: List<Stamp> = List.filled_by(rng.below(4), _ => Stamp(rng.below(13)))
  scale = Scale.all[rng.below(2)]
  with_tables([], () => try_merge_in_store(writes, snapshots, scale, 1 + rng.below(120)))
}
