// Decides which range deletions survive. One is kept whole if any key needs it.
import ./entries { Key, RangeDeletion, Version }
import ./findings { Findings, Held }
import ./omitted { KeyRange, Omitted }
import ./ruling { Ruling }
import ./snapshots { Snapshots }

pub type RangeVerdict =
  | over_omitted(KeyRange)
  | hides_value(Key, Version)
  | over_held(Held)
  | hides_nothing

pub fn RangeVerdict.keeps(self) -> Bool {
  match self {
    :over_omitted(_) | :hides_value(_, _) | :over_held(_) => true
    :hides_nothing => false
  }
}

// The verdicts are final once they've heard the ruling on each key from `start` up to `end`, and
// then kept what a store needs.
pub type RangeVerdicts {
  pub readonly by_position: List<RangeVerdict?>,  // It's none for one that isn't asked about.
  pub readonly start: Key = [],
  pub readonly end: Key = [],
}

// Judges all of the range deletions, or just those that cover one key.
pub fn RangeVerdicts.new(
  ranges: [RangeDeletion],
  snapshots: Snapshots,
  omitted: Omitted,
  only: [u8]?,
) -> RangeVerdicts {
  claim result.by_position.size == ranges.size
  claim if only is none { result.protect(ranges, omitted) }

  // A key whose ruling won't be heard needs nothing that's dropped.
  claim every ruling: Ruling {
    if ruling.is_sound(ranges, snapshots, omitted)
        and not (result.start <= ruling.history.key < result.end) {
      result.suit(ruling)
    }
  } by {
    prove every position in 0..ranges.size {
      if ruling.needs(position) {
        ranges[position].covers(ruling.history.key)
          and snapshots.first_reader(0) < ranges[position].version
      }
    } by {
      ruling.needs_only_what_hides(ranges, snapshots, omitted, position)
    }
  }

  var by_position = List<RangeVerdict?>(), undecided = List<Size>()
  for position, range in ranges {
    invariant by_position.size == position
    invariant every each in 0..position {
      if by_position[each] is some(:hides_nothing) {
        omitted.beneath(ranges[each]) is none
          and (undecided.has(each) or ranges[each].version <= snapshots.first_reader(0))
      } else {
        by_position[each] is not none or only is not none
      }
    }

    if only is some(key) and not range.covers(key) {
      by_position.push(none)
    } else if omitted.beneath(range) is some(file) {
      by_position.push(:over_omitted(file))
    } else {
      by_position.push(:hides_nothing)

      // Only a snapshot that's older than a deletion can keep a value beneath it.
      if snapshots.first_reader(0) < range.version { undecided.push(position) }
    }
  }

  first = undecided.min_by(position => ranges[position].start[..])
    else return RangeVerdicts { by_position }
  last = undecided.max_by(position => ranges[position].end[..]) else panic("there's a first")
  RangeVerdicts { by_position, start: ranges[first].start, end: ranges[last].end }
}

// Keeps the range deletions that this key needs. The first key to need one is named as the reason.
pub fn RangeVerdicts.hear(edit self, ruling: Ruling) {
  claim @by_position.size == old @by_position.size and @start == old @start and @end == old @end
  claim @suit(ruling)
  claim every position, before in old @by_position {
    if before is some(:hides_nothing) and ruling.needs(position) {
      @by_position[position] is some(:hides_value(key, _)) and key == ruling.history.key
    } else {
      @by_position[position] == before
    }
  }

  for at, origin in ruling.origins {
    (:range(position), :hides_value(value)) = (origin, ruling.verdicts[at]) else continue
    if @by_position[position] is some(:hides_nothing) {
      @by_position[position] = :hides_value(ruling.history.key, ruling.timeline[value].version)
    }
  }
}

// Keeps those that would be dropped, but have an older value beneath them in a left-out table.
pub fn RangeVerdicts.keep_for_store(edit self, ranges: [RangeDeletion], findings: Findings) {
  proved require @by_position.size == ranges.size

  claim @by_position.size == ranges.size
  claim every position, before in old @by_position {
    if before is some(:hides_nothing) and findings.beneath_range(ranges[position]) is some(held) {
      @by_position[position] is some(:over_held(named)) and named == held
    } else {
      @by_position[position] == before
    }
  }

  for position, range in ranges {
    if @by_position[position] is some(:hides_nothing)
        and findings.beneath_range(range) is some(held) {
      @by_position[position] = :over_held(held)
    }
  }
}

// Returns the range deletions that survive, in their order.
pub fn RangeVerdicts.kept(self, ranges: [RangeDeletion]) -> List<RangeDeletion> {
  claim every range: RangeDeletion {
    result.has(range)
      == any position in 0..ranges.size { ranges[position] == range and @keep(position) }
  }

  var kept = List<RangeDeletion>()
  for position, range in ranges {
    if @keep(position) { kept.push(range) }
  }

  kept
}

pub fn RangeVerdicts.keep(self, position: Int) -> Bool {
  @by_position.get(position) is some(some(verdict)) and verdict.keeps()
}

// Tests that the verdicts keep each range deletion that this key needs.
pub fn RangeVerdicts.keep_all_for(self, ruling: Ruling) -> Bool {
  claim if result {
    every position: Size {
      if ruling.needs(position) { @keep(position) }
    }
  }

  for at, origin in ruling.origins {
    (:range(position), :hides_value(_)) = (origin, ruling.verdicts[at]) else continue
    if not @keep(position) { return false }
  }

  true
}

// Whether no range deletion that this key needs is dropped.
pub spec fn RangeVerdicts.suit(self, ruling: Ruling) -> Bool {
  every position, verdict in @by_position {
    if ruling.needs(position) { verdict is not some(:hides_nothing) }
  }
}

// Whether no range deletion is dropped if an older value was found beneath it.
pub spec fn RangeVerdicts.heed(self, ranges: [RangeDeletion], findings: Findings) -> Bool {
  every position, range in ranges {
    if findings.beneath_range(range) is not none { @keep(position) }
  }
}

// Whether every range deletion has a verdict, and none is dropped if it's over an omitted file.
pub spec fn RangeVerdicts.protect(self, ranges: [RangeDeletion], omitted: Omitted) -> Bool {
  @by_position.size == ranges.size and every position, range in ranges {
    @by_position[position] is some(verdict) and every key: Key {
      if range.covers(key) and omitted.might_hold(key) { verdict.keeps() }
    }
  }
}
