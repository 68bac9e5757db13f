// The rule that decides which of one key's entries survive.
must not panic

import ./entries { Version }
import ./snapshots { Snapshots }

// Something that happened to a key: a value was put, or it was deleted, alone or as part of a
// range. A key's timeline lists its events, oldest first. Of two with one version, the later one
// wins.
pub data Event { version: Version, is_deletion: Bool }

pub type Verdict =
  | read_by(Version)   // A value that this snapshot reads.
  | hides_value(Size)  // A deletion that hides the kept value at this place in the timeline.
  | over_omitted       // A deletion that might hide a value in an omitted file.
  | replaced           // The next event comes before any snapshot could read this one.
  | hides_nothing      // A deletion with no kept value left to hide.

pub fn Verdict.keeps(self) -> Bool {
  match self {
    :read_by(_) | :hides_value(_) | :over_omitted => true
    :replaced | :hides_nothing => false
  }
}

// Returns a verdict for each event. `is_omitted` says whether an omitted file might hold the key.
pub fn judge(timeline: [Event], snapshots: Snapshots, is_omitted: Bool) -> List<Verdict> {
  require is_ascending(timeline)

  claim are_fair(timeline, snapshots, is_omitted, result)

  // No deletion over an omitted file goes, and no value stays without a reader.
  claim every at, event in timeline {
    if event.is_deletion and is_omitted { result[at].keeps() }
  }

  claim every at, event in timeline {
    if not event.is_deletion and result[at].keeps() { result[at] is :read_by(_) }
  }

  var verdicts = List<Verdict>()
  var exposed: Size? = none  // The last event that's been kept, if it's a value.
  for at, event in timeline {
    invariant verdicts.size == at
    invariant exposed == exposed_value(timeline, verdicts)

    reader = snapshots.first_reader(event.version)
    verdict: Verdict = if event.is_deletion and is_omitted {
      :over_omitted
    } else if at + 1 < timeline.size and timeline[at + 1].version <= reader {
      :replaced
    } else if not event.is_deletion {
      :read_by(reader)
    } else if exposed is some(value) {
      :hides_value(value)
    } else {
      :hides_nothing
    }

    if verdict.keeps() {
      exposed = if event.is_deletion { none } else { at }
    }

    verdicts.push(verdict)
  }

  verdicts
}

fn is_ascending(timeline: [Event]) -> Bool {
  every at in 1..timeline.size { timeline[at - 1].version <= timeline[at].version }
}

// Whether a reader at this snapshot finds this event, and no later one.
spec fn is_found(timeline: [Event], at: Int, snapshot: Version) -> Bool {
  0 <= at < timeline.size
    and timeline[at].version <= snapshot
    and (at + 1 == timeline.size or timeline[at + 1].version > snapshot)
}

// The place of the last event that these verdicts keep, if it's a value.
spec fn exposed_value(timeline: [Event], verdicts: [Verdict]) -> Int? {
  claim if result is some(at) {
    0 <= at < verdicts.size
      and at < timeline.size
      and verdicts[at].keeps()
      and not timeline[at].is_deletion
  }

  if verdicts.is_empty() or verdicts.size > timeline.size { return none }
  last = verdicts.size - 1
  if not verdicts[last].keeps() { return exposed_value(timeline, verdicts[..last]) }
  if timeline[last].is_deletion { none } else { last }
}

// Whether each event has a verdict, and the reason that it gives is true.
pub spec fn are_fair(
  timeline: [Event],
  snapshots: Snapshots,
  is_omitted: Bool,
  verdicts: [Verdict],
) -> Bool {
  verdicts.size == timeline.size and every at in 0..timeline.size {
    is_fair(timeline, snapshots, is_omitted, verdicts[..at], verdicts[at])
  }
}

// Whether the reason that a verdict gives is true of the event that follows the earlier verdicts.
spec fn is_fair(
  timeline: [Event],
  snapshots: Snapshots,
  is_omitted: Bool,
  earlier: [Verdict],
  verdict: Verdict,
) -> Bool {
  at = earlier.size
  if at >= timeline.size { return false }
  is_deletion = timeline[at].is_deletion
  if is_deletion and is_omitted { return verdict is :over_omitted }
  match verdict {
    :read_by(snapshot) =>
      not is_deletion and snapshots.retains(snapshot) and is_found(timeline, at, snapshot)
    :hides_value(value) => is_deletion and exposed_value(timeline, earlier) == value
    :over_omitted => false
    :replaced => every snapshot: Version {
      not (snapshots.retains(snapshot) and is_found(timeline, at, snapshot))
    }
    :hides_nothing => is_deletion and exposed_value(timeline, earlier) is none
  }
}

// If a snapshot sees an event after a value that's kept, it sees one that's kept too.
pub proof fn kept_event_comes_in_time(
  timeline: [Event],
  snapshots: Snapshots,
  is_omitted: Bool,
  verdicts: [Verdict],
  value: Int,
  next: Int,
  snapshot: Version,
) {
  require are_fair(timeline, snapshots, is_omitted, verdicts) and snapshots.retains(snapshot)
  require 0 <= value < next < timeline.size and timeline[next].version <= snapshot
  require not timeline[value].is_deletion and verdicts[value].keeps()
  require every between in value + 1..next { not verdicts[between].keeps() }
  decreases timeline.size - next

  claim any later in next..timeline.size {
    verdicts[later].keeps() and timeline[later].version <= snapshot
  }

  if verdicts[next].keeps() { return }
  value_is_exposed(timeline, verdicts, value, next)
  kept_event_comes_in_time(timeline, snapshots, is_omitted, verdicts, value, next + 1, snapshot)
}

proof fn value_is_exposed(timeline: [Event], verdicts: [Verdict], value: Int, count: Int) {
  require verdicts.size == timeline.size and 0 <= value < count <= timeline.size
  require not timeline[value].is_deletion and verdicts[value].keeps()
  require every between in value + 1..count { not verdicts[between].keeps() }

  claim exposed_value(timeline, verdicts[..count]) == value

  if count > value + 1 { value_is_exposed(timeline, verdicts, value, count - 1) }
}
