// Decides what happens to one key: builds its timeline, and applies the retention rule to that.
part ruling_lemmas

import ./coverage { Coverage }
import ./entries { RangeDeletion, Revision, Row, Version, is_oldest_first }
import ./findings { Findings, Held }
import ./merge { Found, History }
import ./omitted { Omitted }
import ./reads { is_hidden, is_read }
import ./retention { Event, Verdict }
import ./snapshots { Snapshots }

// Where an event comes from: a position in its history's `found`, or in the plan's `ranges`.
pub type Origin = point(Size) | range(Size)

// The decisions about one key. There's an origin and a verdict for each event of its timeline.
pub data Ruling {
  history: History,
  timeline: List<Event>,
  origins: List<Origin>,
  verdicts: List<Verdict>,
}

pub fn Ruling.new(
  take history: History,
  coverage: Coverage,
  snapshots: Snapshots,
  omitted: Omitted,
) -> Ruling {
  require history.is_ascending()
  proved require coverage.is_at(history.key)

  claim result.history == old history
  claim result.is_sound(coverage.ranges, snapshots, omitted)

  (timeline, origins) = timeline_of(history, coverage, snapshots)
  verdicts = retention.judge(timeline, snapshots, omitted.holding(history.key) is not none)
  Ruling { history, timeline, origins, verdicts }
}

// Lists each revision, and the few range deletions that stand in for all those over the key.
fn timeline_of(
  history: History,
  coverage: Coverage,
  snapshots: Snapshots,
) -> (List<Event>, List<Origin>) {
  proved require history.is_ascending() and coverage.is_at(history.key)

  claim tells(history, coverage.ranges, snapshots, result.0, result.1, history.found.size)

  var timeline = List<Event>(), origins = List<Origin>()
  for at, found in history.found {
    invariant tells(history, coverage.ranges, snapshots, timeline, origins, at)

    timeline.push(Event {
      version: found.revision.version,
      is_deletion: found.revision.value is none,
    })

    origins.push(:point(at))

    // If a newer revision comes before the hider, it has the same hider, and adds it in its turn.
    hider = coverage.hider_of(found.revision.version, snapshots) else continue
    version = coverage.ranges[hider].version
    if history.found.get(at + 1) is some(newer) and newer.revision.version < version { continue }
    timeline.push(Event { version, is_deletion: true })
    origins.push(:range(hider))
  }

  (timeline, origins)
}

// If the verdict on this revision's event drops it, but it's a deletion with an older value beneath
// it in a left-out table, returns that value. The other events keep their verdicts.
pub fn Ruling.held_beneath(self, at: Size, findings: Findings) -> read Held? {
  if @verdicts[at].keeps() or not @timeline[at].is_deletion { return none }
  findings.beneath_delete(@history.key, @timeline[at].version)
}

// Returns the key, and those of its revisions that are kept, by their verdicts or for a store.
pub fn Ruling.into_row(take self, findings: Findings) -> Row {
  proved require @is_in_order() and @has_every_revision()

  claim result.key == old @history.key and is_oldest_first(result.revisions)
  claim every revision: Revision {
    result.revisions.has(revision)
      == ((old self).keeps(revision) or (old self).keeps_for_store(revision, findings))
  }

  spec whole = self
  var revisions = List<Revision>()
  for at, origin in @origins {
    invariant every later in at..@origins.size {
      if @origins[later] is :point(position) {
        @history.found.get(position) == whole.history.found.get(position)
      }
    }

    invariant every later in at..@origins.size {
      if revisions.last() is some(last) and @origins[later] is :point(position) {
        last.version < whole.history.found[position].revision.version
      }
    }

    invariant every earlier in 0..at {
      if whole.origins[earlier] is :point(position)
          and whole.keeps_for_store(whole.history.found[position].revision, findings) {
        revisions.has(whole.history.found[position].revision)
      }
    }

    if origin is :point(position)
        and (@verdicts[at].keeps() or @held_beneath(at, findings) is not none) {
      edit revision = @history.found[position].revision
      revisions.push(Revision { version: revision.version, value: revision.value.take() })
    }
  }

  Row { key: take @history.key, revisions }
}

// Whether the timeline has its revisions oldest first, and none of them twice.
pub spec fn Ruling.is_in_order(self) -> Bool {
  every i in 0..@origins.size {
    every j in i + 1..@origins.size {
      if @origins[i] is :point(older) and @origins[j] is :point(newer) {
        @history.found.get(older) is some(a)
          and @history.found.get(newer) is some(b)
          and a.revision.version < b.revision.version
      }
    }
  }
}

// Whether the timeline has an event for each revision, with its version and its kind.
pub spec fn Ruling.has_every_revision(self) -> Bool {
  @timeline.size == @origins.size
    and @verdicts.size == @origins.size
    and (every position in 0..@history.found.size {
      any origin in @origins { origin is :point(each) and each == position }
    })
    and every at in 0..@origins.size {
      if @origins[at] is :point(position) {
        @history.found.get(position) is some(found)
          and @timeline[at].version == found.revision.version
          and @timeline[at].is_deletion == (found.revision.value is none)
      }
    }
}

pub spec fn Ruling.keeps(self, revision: Revision) -> Bool {
  any at in 0..@origins.size { @keeps_at(at, revision) }
}

spec fn Ruling.keeps_at(self, at: Int, revision: Revision) -> Bool {
  @origins.get(at) is some(:point(position))
    and @history.found.get(position)?.revision == revision
    and @verdicts.get(at) is some(verdict)
    and verdict.keeps()
}

// Whether this is one of the key's deletions, and a left-out table has an older value beneath it.
pub spec fn Ruling.keeps_for_store(self, revision: Revision, findings: Findings) -> Bool {
  @history.revisions().has(revision)
    and revision.value is none
    and findings.beneath_delete(@history.key, revision.version) is not none
}

// Whether the range deletion at this position has to stay, to hide a value of the key that's kept.
pub spec fn Ruling.needs(self, position: Int) -> Bool {
  any at in 0..@origins.size { @needs_at(at, position) }
}

pub spec fn Ruling.needs_at(self, at: Int, position: Int) -> Bool {
  @origins.get(at) is some(:range(each))
    and each == position
    and @verdicts.get(at) is some(:hides_value(_))
}

// A key only needs a range deletion that covers it, and is newer than some retained snapshot.
pub proof fn Ruling.needs_only_what_hides(
  self,
  ranges: [RangeDeletion],
  snapshots: Snapshots,
  omitted: Omitted,
  position: Int,
) {
  require @is_sound(ranges, snapshots, omitted) and @needs(position)

  claim ranges.get(position) is some(range)
    and range.covers(@history.key)
    and snapshots.first_reader(0) < range.version
}

// A merge leaves each retained read of the key unchanged, if it writes the revisions that the
// ruling keeps, and the range deletions that the key needs or that are over an omitted file. It may
// keep any other deletion too, and has to if that's above a value that no omitted range allows for.
// `others` and `other_ranges` are whatever the files that are left out hold.
pub proof fn Ruling.leaves_reads_unchanged(
  self,
  ranges: [RangeDeletion],
  snapshots: Snapshots,
  omitted: Omitted,
  kept: [Revision],
  kept_ranges: [RangeDeletion],
  others: [Revision],
  other_ranges: [RangeDeletion],
  snapshot: Version,
  value: Revision,
) {
  spec key = @history.key

  require @is_sound(ranges, snapshots, omitted) and snapshots.retains(snapshot)
  require @is_obeyed(ranges, omitted, kept, kept_ranges)
  require if others.has(value) and value.value is not none {
    omitted.might_hold(key) or @has_deletions_above(value.version, ranges, kept, kept_ranges)
  }

  claim is_read(value, kept + others, kept_ranges + other_ranges, key, snapshot)
    == is_read(value, @history.revisions() + others, ranges + other_ranges, key, snapshot)

  all = @history.revisions()
  prove every each in kept { all.has(each) }

  if is_read(value, all, ranges, key, snapshot) {
    read_value_is_kept(self, ranges, snapshots, omitted, value, snapshot)
  }

  if not is_hidden(value.version, all, ranges, key, snapshot) { return }
  if omitted.might_hold(key) or @has_deletions_above(value.version, ranges, kept, kept_ranges) {
    omitted_value_stays_hidden(
      self, ranges, snapshots, omitted, kept, kept_ranges, value.version, snapshot,
    )
  } else if kept.has(value) and value.value is not none {
    kept_value_stays_hidden(self, ranges, snapshots, omitted, kept, kept_ranges, value, snapshot)
  }
}

// Whether these are the entries that a merge may write for the key.
pub spec fn Ruling.is_obeyed(
  self,
  ranges: [RangeDeletion],
  omitted: Omitted,
  kept: [Revision],
  kept_ranges: [RangeDeletion],
) -> Bool {
  (every revision: Revision {
    if @keeps(revision) { kept.has(revision) }
  })
    and (every revision in kept {
      @keeps(revision) or (revision.value is none and @history.revisions().has(revision))
    })
    and (every range in kept_ranges { ranges.has(range) })
    and every position, range in ranges {
      if @needs(position) or (range.covers(@history.key) and omitted.might_hold(@history.key)) {
        kept_ranges.has(range)
      }
    }
}

// Whether these entries include each of the key's deletions that's newer than this version.
pub spec fn Ruling.has_deletions_above(
  self,
  version: Version,
  ranges: [RangeDeletion],
  kept: [Revision],
  kept_ranges: [RangeDeletion],
) -> Bool {
  (every newer in @history.revisions() {
    if newer.value is none and version < newer.version { kept.has(newer) }
  })
    and every range in ranges {
      if range.covers(@history.key) and version < range.version { kept_ranges.has(range) }
    }
}

// Whether its timeline is true to the key's entries, and its verdicts follow the retention rule.
pub spec fn Ruling.is_sound(
  self,
  ranges: [RangeDeletion],
  snapshots: Snapshots,
  omitted: Omitted,
) -> Bool {
  @history.is_ascending()
    and tells(@history, ranges, snapshots, @timeline, @origins, @history.found.size)
    and retention.are_fair(@timeline, snapshots, omitted.might_hold(@history.key), @verdicts)
}

// Whether the timeline is true to the first `count` revisions, and the range deletions over them.
spec fn tells(
  history: History,
  ranges: [RangeDeletion],
  snapshots: Snapshots,
  timeline: [Event],
  origins: [Origin],
  count: Int,
) -> Bool {
  origins.size == timeline.size
    and 0 <= count <= history.found.size
    and (every position in 0..count {
      any origin in origins { origin is :point(each) and each == position }
    })
    and (every i in 0..timeline.size {
      every j in i..timeline.size { timeline[i].version <= timeline[j].version }
    })
    and every at in 0..timeline.size {
      is_true_event(
        history,
        ranges,
        snapshots,
        timeline[at],
        origins[at],
        version_after(history, timeline, count, at),
      )
    }
}

// The version of the next event, which may be that of a revision that's still to be added.
spec fn version_after(history: History, timeline: [Event], count: Int, at: Int) -> Version? {
  if timeline.get(at + 1) is some(event) { return event.version }
  history.found.get(count)?.revision.version
}

// An event has to be a real entry. After a revision, the next event has to come in time for every
// snapshot that reads any newer entry, even a range deletion that the timeline leaves out.
spec fn is_true_event(
  history: History,
  ranges: [RangeDeletion],
  snapshots: Snapshots,
  event: Event,
  origin: Origin,
  next: Version?,
) -> Bool {
  match origin {
    :range(position) => position < ranges.size
      and ranges[position].covers(history.key)
      and event.is_deletion
      and event.version == ranges[position].version
      and (if next is some(version) { event.version <= version })
    :point(position) => position < history.found.size
      and event.is_deletion == (history.found[position].revision.value is none)
      and event.version == history.found[position].revision.version
      and (if next is some(version) { event.version < version })
      and (every other in history.found {
        if event.version < other.revision.version {
          next is some(version) and version <= other.revision.version
        }
      })
      and every range in ranges {
        if range.covers(history.key) and event.version < range.version {
          next is some(version) and version <= snapshots.first_reader(range.version)
        }
      }
  }
}
