// Carries out a merge. `compact` has all of its looks, writes and checks, in their order.
import file_trees { TreeWriter }
import ./draft { Draft }
import ./listing
import ./numbering { Numbering }
import ./old_folder { OldFolder }
import ./output { Output }
import ./plan { Plan }
import ./request { Request }
import ./saving { Product }
import ./splitter { Splitter }
import ./survivors { Survivors }

// The folder appears whole or not at all, and an old one stays until then. Returns the lines of a
// report on it.
pub fn compact(request: Request, target_size: Int, output: Output) -> List<Text> {
  // This comes first, since planning can take long, and what arrives meanwhile mustn't be removed.
  old_folder = OldFolder.look(output)

  // A bad input is reported ahead of anything that's in the way.
  plan = request.plan(:merging)
  replaces = old_folder.should_replace(request.inputs(), plan.store)

  var report = List<Text>()
  if plan.store is some(store) {
    report.push("left out {store.left_out.size.with_noun("table", "tables")}")
  }

  ((draft, replaced), late_problem) = saving.save_folder(output.path, replaces, (edit tree) => {
    var hidden = Draft.open(output)
    report += write_tables(plan, target_size, edit tree, edit hidden)
    hidden.check_hidden()

    // All that's in the old folder is about to go, and more may have come during a long merge.
    old_tables = old_folder.look_again()
    (hidden, if replaces { old_tables } else { none })
  })

  // The library has now synced the folder and given it its name, or has failed while doing so.
  product: Product = if replaced is none { :folder } else { :replacement }
  if late_problem is some(problem) { draft.fail_with(problem, product) }
  draft.check_saved(product)

  if replaced is some(count) {
    report.push("replaced {count.with_noun("old table", "old tables")}")
  }

  report
}

fn write_tables(
  plan: Plan,
  target_size: Int,
  edit tree: TreeWriter,
  edit draft: Draft,
) -> List<Text> {
  var survivors = Survivors(plan), splitter = Splitter(target_size), summaries = List<Text>()
  var pending = survivors.next()
  var numbering = if plan.store is some(store) { copy store.numbering } else { Numbering() }
  while pending is not none {
    name = numbering.next_name()
    tree.add_file(name, mode: 0o600, write => {
      while pending is some(item) and not splitter.should_cut_at(item.key()) {
        // allow(slow-guard): one comparison of keys confirms that they ascend.
        splitter.add(replace(edit pending, survivors.next()) else panic("it was just matched"))
        output = splitter.take_output()
        if not output.is_empty() { write(output) }
      }

      finished = splitter.finish_table(pending?.key())
      write(finished.rest)
      draft.expect_table(name, finished.size)
      summaries.push(listing.summary(name, finished.size, finished.directory))
    })
  }

  kept = survivors.tally.kept.with_noun("entry", "entries")
  dropped = survivors.tally.dropped.with_commas()
  summaries
    + ["kept {kept} in {summaries.size.with_noun("table", "tables")}, and dropped {dropped}"]
}
