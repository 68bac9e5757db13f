// Writes what survives a merge into a new folder of tables.
import error
import file_trees { TreeWriter }
import system
import ./draft { Draft }
import ./entries { RangeDeletion, Revision, Row, Version, is_oldest_first }
import ./listing
import ./merge { Conflict }
import ./numbering { Numbering }
import ./old_folder { OldFolder }
import ./plan { Plan, Rulings }
import ./range_verdicts { RangeVerdicts }
import ./reads { is_read }
import ./ruling { Ruling }
import ./splitter { Item, Splitter }
import ./tables { Unreadable }

data Tally { kept: Int = 0, dropped: Int = 0 }

// The entries that are kept, in order of their keys.
type Survivors {
  rulings: Rulings,
  verdicts: RangeVerdicts,
  ranges: List<RangeDeletion>,  // Those that are still to come, last first.
  next_row: Row? = none,
  tally: Tally,
}
  claim @verdicts.protect(@rulings.plan.ranges, @rulings.plan.omitted)
  claim @verdicts.heed(@rulings.plan.ranges, @rulings.plan.findings)

fn Survivors.new(plan: Plan) -> Survivors {
  verdicts = plan.judge_ranges(only: none)
  kept = verdicts.kept(plan.ranges)
  dropped = plan.range_sources.sum(sources => sources.size) - kept.size
  var ranges = splitter.join_overlaps(kept)
  ranges.reverse()
  Survivors { rulings: plan.rulings(), verdicts, tally: Tally { kept: kept.size, dropped }, ranges }
}

Survivors is Iterator {
  fn next(edit self) -> Item? fails Unreadable | Conflict {
    while @next_row is none {
      ruling = @rulings.next() else break
      entry_count = ruling.history.found.size + ruling.history.repeats.size
      row = kept_row(ruling, @rulings.plan, @verdicts)
      @tally.kept += row.revisions.size
      @tally.dropped += entry_count - row.revisions.size
      if not row.revisions.is_empty() { @next_row = row }
    }

    if @next_row is some(row) and not (@ranges.last() is some(range) and range.start <= row.key) {
      return :row(try @next_row.take())
    }

    :range(try @ranges.pop())
  }
}

// Returns what's kept of a key, which may be no revisions at all.
fn kept_row(take ruling: Ruling, plan: Plan, verdicts: RangeVerdicts) -> Row {
  proved require ruling.is_sound(plan.ranges, plan.snapshots, plan.omitted)
  proved require verdicts.protect(plan.ranges, plan.omitted)
  proved require verdicts.heed(plan.ranges, plan.findings)

  // The verdicts come from an earlier pass over the files, which a proof can't tie to this one.
  require verdicts.keep_all_for(ruling)

  spec history = (old ruling).history
  spec is_omitted = plan.omitted.might_hold(history.key)
  claim result.key == history.key

  // A table with a row in any other order would be refused as damaged.
  claim is_oldest_first(result.revisions)

  // Each retained snapshot reads the same as before, whatever else the omitted files hold, and
  // whatever a store's other tables hold if their older values were found.
  claim every snapshot: Version {
    every others: List<Revision> {
      every other_ranges: List<RangeDeletion> {
        every value: Revision {
          if plan.snapshots.retains(snapshot)
              and (is_omitted
                or others.is_empty()
                or plan.findings.account_for(
                  others,
                  history.key,
                  history.revisions(),
                  plan.ranges,
                )) {
            is_read(
              value,
              result.revisions + others,
              verdicts.kept(plan.ranges) + other_ranges,
              history.key,
              snapshot,
            )
              == is_read(
                value,
                history.revisions() + others,
                plan.ranges + other_ranges,
                history.key,
                snapshot,
              )
          }
        }
      }
    }
  } by {
    (old ruling).leaves_reads_unchanged(
      plan.ranges,
      plan.snapshots,
      plan.omitted,
      result.revisions,
      verdicts.kept(plan.ranges),
      others,
      other_ranges,
      snapshot,
      value,
    )
  }

  // No deletion over an omitted file goes, and no value stays without a reader.
  claim every deletion in history.revisions() {
    if deletion.value is none and is_omitted { result.revisions.has(deletion) }
  }

  claim every kept in result.revisions {
    kept.value is none or any snapshot: Version {
      plan.snapshots.retains(snapshot)
        and is_read(kept, history.revisions(), plan.ranges, history.key, snapshot)
    }
  }

  // A store takes nothing away, and adds just the deletions that have an older value beneath them.
  claim every revision in history.revisions() {
    if (old ruling).keeps(revision) or (old ruling).saves(revision, plan.findings) {
      result.revisions.has(revision)
    }
  }

  claim every kept in result.revisions {
    (old ruling).keeps(kept)
      or kept.value is none
        and plan.findings.beneath_delete(history.key, kept.version) is some(held)
        and held.key == history.key
        and held.version < kept.version
  }

  ruling.into_row(plan.findings)
}

// Where the new folder goes.
pub data Output {
  path: Path,
  above: Path,             // The folder that it's in.
  old_folder: OldFolder?,  // With --replace, what was there when the merge began.
  replaces: Bool,          // Whether that's a folder, which may go.
}

// The folder appears whole or not at all, and an old one stays until then. Returns the lines of a
// report on it.
pub fn compact(plan: Plan, target_size: Int, output: Output) -> List<Text> {
  options = system.TreeOptions {
    max_total_bytes: Size.largest(),
    max_buffer_bytes: Size.largest(),
    max_entries: Size.largest(),
    mode: 0o666,  // The folder gets the usual permissions, but each table is added as private.
    replace_target: output.replaces,
  }

  var report = List<Text>()
  if plan.store is some(store) {
    report.push("left out {store.left_out.size.with_noun("table", "tables")}")
  }

  var written: Draft? = none
  file_trees.save_tree_with(output.path, options, (edit tree) => {
    tree.add_folder("")  // Even a merge with no tables takes an old folder's place.
    var draft = Draft.open(output.path, output.above)
    report += write_tables(plan, target_size, edit tree, edit draft)
    draft.check_hidden()

    // All that's in the old folder is about to go, and more may have come during a long merge.
    if output.old_folder?.look_again() is some(count) and output.replaces {
      report.push("replaced {count.with_noun("old table", "old tables")}")
      draft.replaces = true
    }

    written = draft
  }) catch error.Error(problem) {
    if written is some(draft) { draft.fail_with(problem.operator_message()) }
    fail problem
  }

  (written else panic("the save succeeded")).check_saved()
  report
}

fn write_tables(
  plan: Plan,
  target_size: Int,
  edit tree: TreeWriter,
  edit draft: Draft,
) -> List<Text> {
  var survivors = Survivors(plan), splitter = Splitter(target_size), summaries = List<Text>()
  var pending = survivors.next()
  var numbering = if plan.store is some(store) { copy store.numbering } else { Numbering() }
  while pending is not none {
    name = numbering.next_name()
    tree.add_file(name, mode: 0o600, write => {
      while pending is some(item) and not splitter.should_cut_at(item.key()) {
        // allow(slow-guard): one comparison of keys confirms that they ascend.
        splitter.add(replace(edit pending, survivors.next()) else panic("it was just matched"))
        output = splitter.take_output()
        if not output.is_empty() { write(output) }
      }

      finished = splitter.finish_table(pending?.key())
      write(finished.rest)
      draft.expect_table(name, finished.size)
      summaries.push(listing.summary(name, finished.size, finished.directory))
    })
  }

  kept = survivors.tally.kept.with_noun("entry", "entries")
  dropped = survivors.tally.dropped.with_commas()
  summaries
    + ["kept {kept} in {summaries.size.with_noun("table", "tables")}, and dropped {dropped}"]
}
