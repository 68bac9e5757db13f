// Writes what survives a merge into a new folder of tables.
import error
import file_trees { TreeWriter }
import system
import ./draft { Draft }
import ./listing
import ./numbering { Numbering }
import ./old_folder { OldFolder }
import ./plan { Plan }
import ./splitter { Splitter }
import ./survivors { Survivors }

// Where the new folder goes.
pub data Output {
  path: Path,
  above: Path,             // The folder that it's in.
  old_folder: OldFolder?,  // With --replace, what was there when the merge began.
  replaces: Bool,          // Whether that's a folder, which may go.
}

// The folder appears whole or not at all, and an old one stays until then. Returns the lines of a
// report on it.
pub fn compact(plan: Plan, target_size: Int, output: Output) -> List<Text> {
  options = system.TreeOptions {
    max_total_bytes: Size.largest(),
    max_buffer_bytes: Size.largest(),
    max_entries: Size.largest(),
    mode: 0o666,  // The folder gets the usual permissions, but each table is added as private.
    replace_target: output.replaces,
  }

  var report = List<Text>()
  if plan.store is some(store) {
    report.push("left out {store.left_out.size.with_noun("table", "tables")}")
  }

  var written: Draft? = none
  file_trees.save_tree_with(output.path, options, (edit tree) => {
    tree.add_folder("")  // Even a merge with no tables takes an old folder's place.
    var draft = Draft.open(output.path, output.above)
    report += write_tables(plan, target_size, edit tree, edit draft)
    draft.check_hidden()

    // All that's in the old folder is about to go, and more may have come during a long merge.
    if output.old_folder?.look_again() is some(count) and output.replaces {
      report.push("replaced {count.with_noun("old table", "old tables")}")
      draft.replaces = true
    }

    written = draft
  }) catch error.Error(problem) {
    if written is some(draft) { draft.fail_with(problem.operator_message()) }
    fail problem
  }

  (written else panic("the save succeeded")).check_saved()
  report
}

fn write_tables(
  plan: Plan,
  target_size: Int,
  edit tree: TreeWriter,
  edit draft: Draft,
) -> List<Text> {
  var survivors = Survivors(plan), splitter = Splitter(target_size), summaries = List<Text>()
  var pending = survivors.next()
  var numbering = if plan.store is some(store) { copy store.numbering } else { Numbering() }
  while pending is not none {
    name = numbering.next_name()
    tree.add_file(name, mode: 0o600, write => {
      while pending is some(item) and not splitter.should_cut_at(item.key()) {
        // allow(slow-guard): one comparison of keys confirms that they ascend.
        splitter.add(replace(edit pending, survivors.next()) else panic("it was just matched"))
        output = splitter.take_output()
        if not output.is_empty() { write(output) }
      }

      finished = splitter.finish_table(pending?.key())
      write(finished.rest)
      draft.expect_table(name, finished.size)
      summaries.push(listing.summary(name, finished.size, finished.directory))
    })
  }

  kept = survivors.tally.kept.with_noun("entry", "entries")
  dropped = survivors.tally.dropped.with_commas()
  summaries
    + ["kept {kept} in {summaries.size.with_noun("table", "tables")}, and dropped {dropped}"]
}
