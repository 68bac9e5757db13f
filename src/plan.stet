// Applies the retention rule to the inputs of a merge. Both compact and explain get their decisions
// here, so that they can't disagree.
import ./coverage { Coverage }
import ./entries { Key, RangeDeletion, Version }
import ./merge { Conflict, History, Merge }
import ./omitted { KeyRange, Omitted }
import ./retention { Event, Verdict }
import ./snapshots { Snapshots }
import ./tables { Table, Unreadable }

pub type Plan {
  pub readonly inputs: List<Table>,
  pub readonly snapshots: Snapshots,
  pub readonly omitted: Omitted,
  pub readonly ranges: List<RangeDeletion>,      // Sorted, with no repeats.
  pub readonly range_sources: List<List<Size>>,  // The inputs that hold each of those.
}

pub fn Plan.new(
  take inputs: List<Table>,
  take snapshots: Snapshots,
  take omitted: Omitted,
) -> Plan {
  var holders = Map<RangeDeletion, List<Size>>()
  for source, input in inputs {
    for range in input.directory.ranges { holders.get_or_insert(range, []).push(source) }
  }

  ranges = holders.keys().sorted()
  range_sources = ranges.map(range => holders.get(range) else panic("it's one of the map's keys"))
  Plan { inputs, snapshots, omitted, ranges, range_sources }
}

// Where an event comes from: a position in its history's `found`, or in the plan's `ranges`.
pub type Origin = point(Size) | range(Size)

// The decisions about one key. There's an origin and a verdict for each event of its timeline.
pub data Ruling { history: History, origins: List<Origin>, verdicts: List<Verdict> }

pub type Rulings { plan: read Plan, merge: Merge, coverage: Coverage }

// Returns a ruling for each key, from this one on.
pub fn Plan.rulings(self, from: [u8] = []) -> Rulings {
  Rulings { plan: self, merge: Merge(@inputs, from), coverage: Coverage(@ranges) }
}

pub Rulings is Iterator {
  fn next(edit self) -> Ruling? fails Unreadable | Conflict {
    history = try @merge.next()
    @coverage.advance_to(history.key)
    var timeline = List<Event>(), origins = List<Origin>()
    for at, found in history.found {
      timeline.push(Event {
        version: found.revision.version,
        is_deletion: found.revision.value is none,
      })

      origins.push(:point(at))

      // If a newer revision comes before the hider, it has the same hider, and adds it in its turn.
      hider = @coverage.hider_of(found.revision.version, @plan.snapshots) else continue
      version = @plan.ranges[hider].version
      if history.found.get(at + 1) is some(newer) and newer.revision.version < version { continue }
      timeline.push(Event { version, is_deletion: true })
      origins.push(:range(hider))
    }

    is_omitted = @plan.omitted.holding(history.key) is not none
    Ruling { history, origins, verdicts: retention.judge(timeline, @plan.snapshots, is_omitted) }
  }
}

pub fn Plan.version_of(self, ruling: Ruling, at: Size) -> Version {
  match ruling.origins[at] {
    :point(position) => ruling.history.found[position].revision.version
    :range(position) => @ranges[position].version
  }
}

// A range deletion is kept whole if any key needs it.
pub type RangeVerdict = over_omitted(KeyRange) | hides_value(Key, Version) | hides_nothing

pub fn RangeVerdict.keeps(self) -> Bool {
  match self {
    :over_omitted(_) | :hides_value(_, _) => true
    :hides_nothing => false
  }
}

// Returns the position and the verdict of each range deletion that's wanted. That can take a pass
// over the keys beneath them, since a deletion's last key may be the only one that needs it.
pub fn Plan.judge_ranges(self, is_wanted: fn(RangeDeletion) -> Bool) -> Map<Size, RangeVerdict> {
  var verdicts = Map<Size, RangeVerdict>(), undecided = List<Size>()
  for position, range in @ranges {
    if not is_wanted(range) { continue }
    if @omitted.beneath(range) is some(file) {
      verdicts[position] = :over_omitted(file)
    } else {
      verdicts[position] = :hides_nothing

      // Only a snapshot that's older than a deletion can keep a value beneath it.
      if @snapshots.first_reader(0) < range.version { undecided.push(position) }
    }
  }

  furthest = undecided.max_by(position => @ranges[position].end[..]) else return verdicts
  for ruling in @rulings(from: @ranges[undecided[0]].start) {
    if ruling.history.key >= @ranges[furthest].end { break }
    for at, origin in ruling.origins {
      (:range(position), :hides_value(value)) = (origin, ruling.verdicts[at]) else continue
      if verdicts.get(position) is some(:hides_nothing) {
        verdicts[position] = :hides_value(ruling.history.key, @version_of(ruling, value))
      }
    }
  }

  verdicts
}
