// The cases of `Ruling.leaves_reads_unchanged`.
part of ruling

// Returns the place in the timeline of the revision at this position.
spec fn event_of(ruling: Ruling, position: Int) -> Int {
  ruling.origins.find_where(origin => origin is :point(each) and each == position) else -1
}

// A revision is hidden from a retained snapshot just if that sees the next event.
proof fn next_event_hides(
  ruling: Ruling,
  ranges: [RangeDeletion],
  snapshots: Snapshots,
  omitted: Omitted,
  at: Int,
  snapshot: Version,
) {
  spec (history, timeline) = (ruling.history, ruling.timeline)

  require ruling.is_sound(ranges, snapshots, omitted) and snapshots.retains(snapshot)
  require 0 <= at < timeline.size and ruling.origins[at] is :point(_)

  claim is_hidden(timeline[at].version, history.revisions(), ranges, history.key, snapshot)
    == (at + 1 < timeline.size and timeline[at + 1].version <= snapshot)
}

proof fn event_is_true(
  ruling: Ruling,
  ranges: [RangeDeletion],
  snapshots: Snapshots,
  omitted: Omitted,
  at: Int,
) {
  require ruling.is_sound(ranges, snapshots, omitted) and 0 <= at < ruling.timeline.size

  claim is_true_event(
    ruling.history,
    ranges,
    snapshots,
    ruling.timeline[at],
    ruling.origins[at],
    ruling.timeline.get(at + 1)?.version,
  )
}

proof fn read_value_is_kept(
  ruling: Ruling,
  ranges: [RangeDeletion],
  snapshots: Snapshots,
  omitted: Omitted,
  value: Revision,
  snapshot: Version,
) {
  require ruling.is_sound(ranges, snapshots, omitted) and snapshots.retains(snapshot)
  require is_read(value, ruling.history.revisions(), ranges, ruling.history.key, snapshot)

  claim ruling.keeps(value)

  position = ruling.history.found.find_where(each => each.revision == value) else return
  at = event_of(ruling, position)
  next_event_hides(ruling, ranges, snapshots, omitted, at, snapshot)
}

proof fn kept_value_stays_hidden(
  ruling: Ruling,
  ranges: [RangeDeletion],
  snapshots: Snapshots,
  omitted: Omitted,
  kept: [Revision],
  kept_ranges: [RangeDeletion],
  value: Revision,
  snapshot: Version,
) {
  spec (key, timeline) = (ruling.history.key, ruling.timeline)

  require ruling.is_sound(ranges, snapshots, omitted) and snapshots.retains(snapshot)
  require ruling.is_obeyed(ranges, omitted, kept, kept_ranges)
  require ruling.keeps(value) and value.value is not none
  require is_hidden(value.version, ruling.history.revisions(), ranges, key, snapshot)

  claim is_hidden(value.version, kept, kept_ranges, key, snapshot)

  prove every at in 0..timeline.size {
    if ruling.origins[at] is :point(position)
        and ruling.history.found.get(position)?.revision == value
        and ruling.verdicts[at].keeps() {
      is_hidden(value.version, kept, kept_ranges, key, snapshot)
    }
  } by {
    retention.kept_event_comes_in_time(
      timeline,
      snapshots,
      omitted.might_hold(key),
      ruling.verdicts,
      at,
      at + 1,
      snapshot,
    )
    prove every later in at + 1..timeline.size {
      if ruling.verdicts[later].keeps() and timeline[later].version <= snapshot {
        is_hidden(value.version, kept, kept_ranges, key, snapshot)
      }
    } by {
      kept_event_hides(
        ruling, ranges, snapshots, omitted, kept, kept_ranges, later, value.version, snapshot,
      )
    }
  }
}

proof fn kept_event_hides(
  ruling: Ruling,
  ranges: [RangeDeletion],
  snapshots: Snapshots,
  omitted: Omitted,
  kept: [Revision],
  kept_ranges: [RangeDeletion],
  at: Int,
  version: Version,
  snapshot: Version,
) {
  require ruling.is_sound(ranges, snapshots, omitted)
    and ruling.is_obeyed(ranges, omitted, kept, kept_ranges)
  require 0 <= at < ruling.timeline.size and ruling.verdicts[at].keeps()
  require version < ruling.timeline[at].version <= snapshot

  claim is_hidden(version, kept, kept_ranges, ruling.history.key, snapshot)
}

// Above a value that's left out, every range deletion is kept, and so is the last event that a
// snapshot sees.
proof fn omitted_value_stays_hidden(
  ruling: Ruling,
  ranges: [RangeDeletion],
  snapshots: Snapshots,
  omitted: Omitted,
  kept: [Revision],
  kept_ranges: [RangeDeletion],
  version: Version,
  snapshot: Version,
) {
  spec (key, timeline) = (ruling.history.key, ruling.timeline)

  require ruling.is_sound(ranges, snapshots, omitted) and snapshots.retains(snapshot)
  require ruling.is_obeyed(ranges, omitted, kept, kept_ranges)
  require omitted.might_hold(key) or ruling.has_deletions_above(version, ranges, kept, kept_ranges)
  require is_hidden(version, ruling.history.revisions(), ranges, key, snapshot)

  claim is_hidden(version, kept, kept_ranges, key, snapshot)

  position =
    ruling.history.found.find_where(each => version < each.revision.version <= snapshot) else return
  at = event_of(ruling, position)
  event_is_true(ruling, ranges, snapshots, omitted, at)
  last = timeline.find_last_where(event => event.version <= snapshot) else return
  event_is_true(ruling, ranges, snapshots, omitted, last)
  if not ruling.verdicts[last].keeps() { return }
  kept_event_hides(ruling, ranges, snapshots, omitted, kept, kept_ranges, last, version, snapshot)
}
