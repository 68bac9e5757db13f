// The inductions behind retention's proofs.
part of retention

spec fn obeys(timeline: [Event], verdicts: [Verdict], survives: [Bool]) -> Bool {
  verdicts.size == timeline.size
    and survives.size == timeline.size
    and every at in 0..timeline.size {
      if verdicts[at].keeps() { survives[at] } else { timeline[at].is_deletion or not survives[at] }
    }
}

// Walks back to the event that the snapshot finds. That's either kept, or hides nothing.
proof fn prefix_reads_the_same(
  timeline: [Event],
  snapshots: Snapshots,
  is_omitted: Bool,
  verdicts: [Verdict],
  survives: [Bool],
  all: [Bool],
  count: Int,
  snapshot: Version,
) {
  require is_ascending(timeline)
    and snapshots.retains(snapshot)
    and obeys(timeline, verdicts, survives)
  require all.size == timeline.size and every at in 0..all.size { all[at] }
  require every at in 0..timeline.size {
    is_fair(timeline, snapshots, is_omitted, verdicts[..at], verdicts[at])
  }

  require 0 <= count <= timeline.size
    and (count == timeline.size or timeline[count].version > snapshot)

  spec before = newest_seen(timeline, all, count, snapshot)
  spec after = newest_seen(timeline, survives, count, snapshot)
  claim value_at(timeline, after) == value_at(timeline, before)
  claim if is_omitted { after == before }

  if count == 0 { return }
  if timeline[count - 1].version > snapshot {
    prefix_reads_the_same(
      timeline,
      snapshots,
      is_omitted,
      verdicts,
      survives,
      all,
      count - 1,
      snapshot,
    )
  } else {
    nothing_is_exposed(timeline, verdicts, survives, count - 1, snapshot)
  }
}

proof fn nothing_is_exposed(
  timeline: [Event],
  verdicts: [Verdict],
  survives: [Bool],
  count: Int,
  snapshot: Version,
) {
  require is_ascending(timeline) and obeys(timeline, verdicts, survives)
  require 0 <= count < timeline.size and timeline[count].version <= snapshot

  claim if exposed_value(timeline, verdicts[..count]) is none {
    value_at(timeline, newest_seen(timeline, survives, count, snapshot)) is none
  }

  if count > 0 {
    nothing_is_exposed(timeline, verdicts, survives, count - 1, snapshot)
  }
}

proof fn value_is_exposed(timeline: [Event], verdicts: [Verdict], value: Int, count: Int) {
  require verdicts.size == timeline.size and 0 <= value < count <= timeline.size
  require not timeline[value].is_deletion and verdicts[value].keeps()
  require every between in value + 1..count { not verdicts[between].keeps() }

  claim exposed_value(timeline, verdicts[..count]) == value

  if count > value + 1 { value_is_exposed(timeline, verdicts, value, count - 1) }
}
