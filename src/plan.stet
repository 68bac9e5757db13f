// Applies the retention rule to the inputs of a merge. Both compact and explain get their decisions
// here, so that they can't disagree.
import ./coverage { Coverage }
import ./entries { Key, RangeDeletion, Version }
import ./merge { Conflict, Merge }
import ./omitted { KeyRange, Omitted }
import ./ruling { Ruling }
import ./snapshots { Snapshots }
import ./tables { Table, Unreadable }

pub type Plan {
  pub readonly inputs: List<Table>,
  pub readonly snapshots: Snapshots,
  pub readonly omitted: Omitted,
  pub readonly ranges: List<RangeDeletion>,      // Sorted, with no repeats.
  pub readonly range_sources: List<List<Size>>,  // The inputs that hold each of those.
}

pub fn Plan.new(
  take inputs: List<Table>,
  take snapshots: Snapshots,
  take omitted: Omitted,
) -> Plan {
  var holders = Map<RangeDeletion, List<Size>>()
  for source, input in inputs {
    for range in input.directory.ranges { holders.get_or_insert(range, []).push(source) }
  }

  ranges = holders.keys().sorted()
  range_sources = ranges.map(range => holders.get(range) else panic("it's one of the map's keys"))
  Plan { inputs, snapshots, omitted, ranges, range_sources }
}

pub type Rulings { plan: read Plan, merge: Merge, coverage: Coverage }

// Returns a ruling for each key, from this one on.
pub fn Plan.rulings(self, from: [u8] = []) -> Rulings {
  Rulings { plan: self, merge: Merge(@inputs, from), coverage: Coverage(@ranges) }
}

pub Rulings is Iterator {
  fn next(edit self) -> Ruling? fails Unreadable | Conflict {
    history = try @merge.next()
    @coverage.advance_to(history.key)
    Ruling(history, @coverage, @plan.snapshots, @plan.omitted)
  }
}

// A range deletion is kept whole if any key needs it.
pub type RangeVerdict = over_omitted(KeyRange) | hides_value(Key, Version) | hides_nothing

pub fn RangeVerdict.keeps(self) -> Bool {
  match self {
    :over_omitted(_) | :hides_value(_, _) => true
    :hides_nothing => false
  }
}

// Returns the position and the verdict of each range deletion that's wanted. That can take a pass
// over the keys beneath them, since a deletion's last key may be the only one that needs it.
pub fn Plan.judge_ranges(self, is_wanted: fn(RangeDeletion) -> Bool) -> Map<Size, RangeVerdict> {
  var verdicts = Map<Size, RangeVerdict>(), undecided = List<Size>()
  for position, range in @ranges {
    if not is_wanted(range) { continue }
    if @omitted.beneath(range) is some(file) {
      verdicts[position] = :over_omitted(file)
    } else {
      verdicts[position] = :hides_nothing

      // Only a snapshot that's older than a deletion can keep a value beneath it.
      if @snapshots.first_reader(0) < range.version { undecided.push(position) }
    }
  }

  furthest = undecided.max_by(position => @ranges[position].end[..]) else return verdicts
  for ruling in @rulings(from: @ranges[undecided[0]].start) {
    if ruling.history.key >= @ranges[furthest].end { break }
    for at, origin in ruling.origins {
      (:range(position), :hides_value(value)) = (origin, ruling.verdicts[at]) else continue
      if verdicts.get(position) is some(:hides_nothing) {
        verdicts[position] = :hides_value(ruling.history.key, ruling.timeline[value].version)
      }
    }
  }

  verdicts
}
