// Applies the retention rule to the inputs of a merge. Both compact and explain get their decisions
// here, so that they can't disagree.
import ./coverage { Coverage }
import ./entries { RangeDeletion, Span }
import ./findings { Findings }
import ./merge { Conflict, Merge }
import ./omitted { Omitted }
import ./range_verdicts { RangeVerdicts }
import ./ruling { Ruling }
import ./snapshots { Snapshots }
import ./store { Store }
import ./survey
import ./tables { Table, Unreadable }

pub type Plan {
  pub readonly inputs: List<Table>,
  pub readonly snapshots: Snapshots,
  pub readonly omitted: Omitted,
  pub readonly ranges: List<RangeDeletion>,      // Sorted, with no repeats.
  pub readonly range_sources: List<List<Size>>,  // The inputs that hold each of those.
  pub readonly store: Store? = none,
  pub readonly findings: Findings = Findings(),
}

pub fn Plan.new(
  take inputs: List<Table>,
  take snapshots: Snapshots,
  take omitted: Omitted,
) -> Plan {
  claim every range: RangeDeletion {
    result.ranges.has(range) == any input in old inputs { input.directory.ranges.has(range) }
  }

  var holders = Map<RangeDeletion, List<Size>>()
  for source, input in inputs {
    invariant every range: RangeDeletion {
      holders.has(range) == any earlier in inputs[..source] { earlier.directory.ranges.has(range) }
    }

    for range in input.directory.ranges { holders.get_or_insert(range, []).push(source) }
  }

  ranges = holders.keys().sorted()
  range_sources = ranges.map(range => holders.get(range) else panic("it's one of the map's keys"))
  Plan { inputs, snapshots, omitted, ranges, range_sources }
}

// Keeps the deletions that the store's other tables need. If only one key is given, the plan can
// then only be asked about that key.
pub fn Plan.look_in(edit self, take found: Store, only: [u8]?) {
  @findings = survey.look_beneath(@inputs, @ranges, found.left_out, only)
  @store = found
}

pub type Rulings { pub readonly plan: read Plan, merge: Merge, coverage: Coverage }
  claim @coverage.ranges == @plan.ranges

// Returns a ruling for each of these keys that an input holds.
pub fn Plan.rulings(self, take span: Span = Span {}) -> Rulings {
  claim if succeeds { identical(result.plan, self) }

  Rulings { plan: self, merge: Merge(@inputs, span), coverage: Coverage(@ranges) }
}

pub Rulings is Iterator {
  fn next(edit self) -> Ruling? fails Unreadable | Conflict {
    claim identical(@plan, old @plan)
    claim if succeeds and result is some(ruling) {
      ruling.is_sound(@plan.ranges, @plan.snapshots, @plan.omitted)
    }

    history = try @merge.next()
    @coverage.advance_to(history.key)
    Ruling(history, @coverage, @plan.snapshots, @plan.omitted)
  }
}

// Judges all of the range deletions, or just those that cover one key. That can take a pass over
// the keys beneath them, since a deletion's last key may be the only one that needs it.
pub fn Plan.judge_ranges(self, only: [u8]?) -> RangeVerdicts {
  claim if succeeds and only is none {
    result.protect(@ranges, @omitted) and result.heed(@ranges, @findings)
  }

  var verdicts = RangeVerdicts(@ranges, @snapshots, @omitted, only)
  if verdicts.start != verdicts.end {
    span = Span { start: verdicts.start, end: verdicts.end }
    for ruling in @rulings(span) { verdicts.hear(ruling) }
  }

  verdicts.keep_for_store(@ranges, @findings)
  verdicts
}
