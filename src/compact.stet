// Writes what survives a merge into a new folder of tables.
import file_trees { TreeWriter }
import system
import ./entries { RangeDeletion, Revision, Row }
import ./listing
import ./merge { Conflict }
import ./plan { Plan, Rulings }
import ./ruling { Ruling }
import ./splitter { Item, Splitter }
import ./tables { Unreadable }

data Tally { kept: Int = 0, dropped: Int = 0 }

// The entries that are kept, in order of their keys.
type Survivors {
  rulings: Rulings,
  ranges: List<RangeDeletion>,  // Those that are still to come, last first.
  next_row: Row? = none,
  tally: Tally,
}

fn Survivors.new(plan: Plan) -> Survivors {
  var ranges = List<RangeDeletion>()
  verdicts = plan.judge_ranges(only: none)
  for position, judged in verdicts.by_position {
    if judged is some(verdict) and verdict.keeps() { ranges.push(plan.ranges[position]) }
  }

  ranges.reverse()
  dropped = plan.range_sources.sum(sources => sources.size) - ranges.size
  Survivors { rulings: plan.rulings(), tally: Tally { kept: ranges.size, dropped }, ranges }
}

Survivors is Iterator {
  fn next(edit self) -> Item? fails Unreadable | Conflict {
    while @next_row is none {
      ruling = @rulings.next() else break
      @next_row = kept_row(ruling, edit @tally)
    }

    if @next_row is some(row) and not (@ranges.last() is some(range) and range.start <= row.key) {
      return :row(try @next_row.take())
    }

    :range(try @ranges.pop())
  }
}

// Returns none if nothing of the key is kept.
fn kept_row(take ruling: Ruling, edit tally: Tally) -> Row? {
  var revisions = List<Revision>()
  for at, origin in ruling.origins {
    if origin is :point(position) and ruling.verdicts[at].keeps() {
      edit revision = ruling.history.found[position].revision
      revisions.push(Revision { version: revision.version, value: revision.value.take() })
    }
  }

  tally.kept += revisions.size
  tally.dropped += ruling.history.found.size + ruling.history.repeats.size - revisions.size
  if revisions.is_empty() { none } else { Row { key: take ruling.history.key, revisions } }
}

// The folder appears whole or not at all. Returns the lines of a report on it.
pub fn compact(plan: Plan, target_size: Int, folder: Path) -> List<Text> {
  options = system.TreeOptions {
    max_total_bytes: Size.largest(),
    max_buffer_bytes: Size.largest(),
    max_entries: Size.largest(),
    mode: 0o666,
  }

  var report = List<Text>()
  file_trees.save_tree_with(folder, options, (edit tree) => {
    report = write_tables(plan, target_size, edit tree)
  })

  report
}

fn write_tables(plan: Plan, target_size: Int, edit tree: TreeWriter) -> List<Text> {
  var survivors = Survivors(plan), splitter = Splitter(target_size), summaries = List<Text>()
  var pending = survivors.next()
  while pending is not none {
    name = "{(summaries.size + 1).zero_pad(6)}.sst"
    tree.add_file(name, write => {
      while pending is some(item) and not splitter.should_cut_at(item.key()) {
        // allow(slow-guard): one comparison of keys confirms that they ascend.
        splitter.add(replace(edit pending, survivors.next()) else panic("it was just matched"))
        output = splitter.take_output()
        if not output.is_empty() { write(output) }
      }

      finished = splitter.finish_table(pending?.key())
      write(finished.rest)
      summaries.push(listing.summary(name, finished.size, finished.directory))
    })
  }

  kept = survivors.tally.kept.with_noun("entry", "entries")
  dropped = survivors.tally.dropped.with_commas()
  summaries
    + ["kept {kept} in {summaries.size.with_noun("table", "tables")}, and dropped {dropped}"]
}
