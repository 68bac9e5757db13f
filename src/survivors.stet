// Lists the entries that survive a merge. `kept_row` has the program's main claims.
import ./entries { RangeDeletion, Revision, Row, Version, is_oldest_first }
import ./merge { Conflict }
import ./plan { Plan, Rulings }
import ./range_verdicts { RangeVerdicts }
import ./reads { is_read }
import ./ruling { Ruling }
import ./splitter { Item }
import ./tables { Unreadable }

pub data Tally { kept: Int = 0, dropped: Int = 0 }

// The entries that are kept, in order of their keys.
pub type Survivors {
  rulings: Rulings,
  verdicts: RangeVerdicts,
  ranges: List<RangeDeletion>,  // Those that are still to come, last first.
  next_row: Row? = none,
  pub readonly tally: Tally,
}
  claim @verdicts.protect(@rulings.plan.ranges, @rulings.plan.omitted)
  claim @verdicts.heed(@rulings.plan.ranges, @rulings.plan.findings)

pub fn Survivors.new(plan: Plan) -> Survivors {
  verdicts = plan.judge_ranges(only: none)
  kept = verdicts.kept(plan.ranges)
  dropped = plan.range_sources.sum(sources => sources.size) - kept.size
  var ranges = splitter.join_overlaps(kept)
  ranges.reverse()
  Survivors { rulings: plan.rulings(), verdicts, tally: Tally { kept: kept.size, dropped }, ranges }
}

pub Survivors is Iterator {
  fn next(edit self) -> Item? fails Unreadable | Conflict {
    while @next_row is none {
      ruling = @rulings.next() else break
      entry_count = ruling.history.found.size + ruling.history.repeats.size
      row = kept_row(ruling, @rulings.plan, @verdicts)
      @tally.kept += row.revisions.size
      @tally.dropped += entry_count - row.revisions.size
      if not row.revisions.is_empty() { @next_row = row }
    }

    if @next_row is some(row) and not (@ranges.last() is some(range) and range.start <= row.key) {
      return :row(try @next_row.take())
    }

    :range(try @ranges.pop())
  }
}

// Returns what's kept of a key, which may be no revisions at all.
fn kept_row(take ruling: Ruling, plan: Plan, verdicts: RangeVerdicts) -> Row {
  proved require ruling.is_sound(plan.ranges, plan.snapshots, plan.omitted)
  proved require verdicts.protect(plan.ranges, plan.omitted)
  proved require verdicts.heed(plan.ranges, plan.findings)

  // The verdicts come from an earlier pass over the files, which a proof can't tie to this one.
  require verdicts.keep_all_for(ruling)

  spec history = (old ruling).history
  spec is_omitted = plan.omitted.might_hold(history.key)
  claim result.key == history.key

  // A table with a row in any other order would be refused as damaged.
  claim is_oldest_first(result.revisions)

  // Each retained snapshot reads the same as before, whatever else the omitted files hold, and
  // whatever a store's other tables hold if their older values were found.
  claim every snapshot: Version {
    every others: List<Revision> {
      every other_ranges: List<RangeDeletion> {
        every value: Revision {
          if plan.snapshots.retains(snapshot)
              and (is_omitted
                or others.is_empty()
                or plan.findings.account_for(
                  others,
                  history.key,
                  history.revisions(),
                  plan.ranges,
                )) {
            is_read(
              value,
              result.revisions + others,
              verdicts.kept(plan.ranges) + other_ranges,
              history.key,
              snapshot,
            )
              == is_read(
                value,
                history.revisions() + others,
                plan.ranges + other_ranges,
                history.key,
                snapshot,
              )
          }
        }
      }
    }
  } by {
    (old ruling).leaves_reads_unchanged(
      plan.ranges,
      plan.snapshots,
      plan.omitted,
      result.revisions,
      verdicts.kept(plan.ranges),
      others,
      other_ranges,
      snapshot,
      value,
    )
  }

  // No deletion over an omitted file goes, and no value stays without a reader.
  claim every deletion in history.revisions() {
    if deletion.value is none and is_omitted { result.revisions.has(deletion) }
  }

  claim every kept in result.revisions {
    kept.value is none or any snapshot: Version {
      plan.snapshots.retains(snapshot)
        and is_read(kept, history.revisions(), plan.ranges, history.key, snapshot)
    }
  }

  // A store takes nothing away, and adds just the deletions that have an older value beneath them.
  claim every revision in history.revisions() {
    if (old ruling).keeps(revision) or (old ruling).keeps_for_store(revision, plan.findings) {
      result.revisions.has(revision)
    }
  }

  claim every kept in result.revisions {
    (old ruling).keeps(kept)
      or kept.value is none
        and plan.findings.beneath_delete(history.key, kept.version) is some(held)
        and held.key == history.key
        and held.version < kept.version
  }

  ruling.into_row(plan.findings)
}
