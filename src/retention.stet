// The rule that decides which of one key's entries survive.
must not panic

import ./entries { Version }
import ./snapshots { Snapshots }

// Something that happened to a key: a value was put, or it was deleted, alone or as part of a
// range. A key's timeline lists its events, oldest first. Of two with one version, the later one
// wins.
pub data Event { version: Version, is_deletion: Bool }

pub type Verdict =
  | read_by(Version)   // A value that this snapshot reads.
  | hides_value(Size)  // A deletion that hides the kept value at this place in the timeline.
  | over_omitted       // A deletion that might hide a value in an omitted file.
  | replaced           // The next event comes before any snapshot could read this one.
  | hides_nothing      // A deletion with no kept value left to hide.

pub fn Verdict.keeps(self) -> Bool {
  match self {
    :read_by(_) | :hides_value(_) | :over_omitted => true
    :replaced | :hides_nothing => false
  }
}

// Returns a verdict for each event. `is_omitted` says whether an omitted file might hold the key.
pub fn judge(timeline: [Event], snapshots: Snapshots, is_omitted: Bool) -> List<Verdict> {
  var verdicts = List<Verdict>()
  var exposed: Size? = none  // The last event that's been kept, if it's a value.
  for at, event in timeline {
    reader = snapshots.first_reader(event.version)
    verdict: Verdict = if event.is_deletion and is_omitted {
      :over_omitted
    } else if at + 1 < timeline.size and timeline[at + 1].version <= reader {
      :replaced
    } else if not event.is_deletion {
      :read_by(reader)
    } else if exposed is some(value) {
      :hides_value(value)
    } else {
      :hides_nothing
    }

    if verdict.keeps() {
      exposed = if event.is_deletion { none } else { at }
    }

    verdicts.push(verdict)
  }

  verdicts
}
