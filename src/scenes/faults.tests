// The disk fails, a run is killed, or two runs race. The output has to be all old or all new, and
// the message has to be true of it.
import sim
import server/scenarios {
  check_all_or_nothing, check_concurrent, read_file_bytes, run_command, write_file,
}
import ./fixtures { orchard, orchard_merge, orchard_redo, with_old_merge }
import ./machine {
  disk_files, finished_files, merged_files, output_of, refusal, rename, with_tables,
}
import ./sweep { interrupt_anywhere }

test "whatever fails, the folder is whole or missing" with scenarios {
  with_tables(orchard, () => check_all_or_nothing(orchard_merge))
}

test "whatever fails, the folder is all old or all new" with scenarios {
  with_old_merge(() => check_all_or_nothing(orchard_redo))
}

test "a full disk is reported, and leaves nothing behind" with scenarios {
  with_tables(orchard, () => {
    before = disk_files()
    scenarios.main_host().edit_disk((edit disk) => { disk.free_bytes = 100 })
    expect run_command(orchard_merge) == refusal(3, "000002.sst: the disk is full")
    expect disk_files() == before
  })
}

test "whichever call of the disk fails, a merge that stops leaves the old folder or says otherwise"
    with scenarios {
  call = each(0..=200)
  with_old_merge(() => {
    old_files = merged_files()
    scenarios.main_host().edit_disk((edit disk) => { disk.failing_calls = [call] })
    ended = run_command(orchard_redo)
    is_unused = scenarios.main_host()
      .edit_disk((edit disk) => not replace(edit disk.failing_calls, []).is_empty())
    if call == 200 { expect is_unused }  // So no call was left out.

    left = merged_files()
    _ = output_of(orchard_redo)
    has_swapped = ended.exit_code == 0 or ended.stderr.contains("The old folder was replaced")
    expect left == if has_swapped { merged_files() } else { old_files }
  })
}

test "on a disk that can't swap folders, a kill leaves no mix, and the old folder isn't lost"
    with scenarios {
  with_old_merge(() => {
    scenarios.main_host().edit_disk((edit disk) => { disk.supports_swaps = false })
    old_files = merged_files()
    _ = interrupt_anywhere(orchard_redo, sim.kill)

    // Between its two renames the name is missing, until the next merge puts the old folder back.
    if merged_files().is_empty() {
      expect run_command(orchard_redo) == refusal(3, "merged: it already exists")
      expect merged_files() == old_files
    }

    left = merged_files()
    _ = output_of(orchard_redo)
    expect left == old_files or left == merged_files()
  })
}

const may_not_last = "but that may not survive a power cut"
const cant_tell = "sst can't tell whether"

test "if only the last sync fails, the message says that the output is in place" with scenarios {
  (command, name, done) = each(
    ("pack listing -o t", "t", "The new table is in place"),
    (orchard_merge, "merged", "The new folder is in place"),
  )
  with_tables(orchard, () => {
    write_file("listing", "put a 1 x")

    // Each round lets one more sync through, until the output appears.
    for syncs in 0..20 {
      scenarios.main_host().edit_disk((edit disk) => { disk.syncs_before_failure = syncs })
      ended = run_command(command)
      if finished_files().size > 3 {
        expect ended == refusal(3, "{name}: the system reported an error. {done}, {may_not_last}")
        return
      }
    }

    panic("the output never appeared")
  })
}

test "if the disk fails for good just after the swap, the message says that it can't tell"
    with scenarios {
  with_old_merge(() => {
    old_files = merged_files()
    run = interrupt_anywhere(orchard_redo, _ => {
      if merged_files() == old_files { return false }
      scenarios.main_host().edit_disk((edit disk) => { disk.failing_calls = List.filled(500, 0) })
      true
    })

    if run.outcome == true and run.ended.exit_code != 0 {
      expect run.ended.stderr.contains(cant_tell)
        or run.ended.stderr.contains("The old folder was replaced")
    }
  })
}

test "whatever fails, a run's message is true of what's at its output" with scenarios {
  set_time_limit(120s)
  (command, first_table, calls) = each(
    ("pack listing -o t", "t", 40),
    ("pack listing -o same", "same", 40),  // That already has the bytes that it would write.
    (orchard_merge, "merged/000001.sst", 130),
    (orchard_redo, "merged/000001.sst", 200),
  )
  call = each(0..=calls)
  is_for_good = each(true, false)
  with_tables(orchard + [("same", "put a 1 x")], () => {
    write_file("listing", "put a 1 x")
    if command == orchard_redo { write_file(first_table, "") }
    before = read_file_bytes(first_table)
    failing = List.filled_by(if is_for_good { 500 } else { 1 }, i => if i == 0 { call } else { 0 })
    scenarios.main_host().edit_disk((edit disk) => { disk.failing_calls = failing })
    ended = run_command(command)
    unused = scenarios.main_host().edit_disk((edit disk) => replace(edit disk.failing_calls, []))
    if call == calls { expect unused.size == failing.size }  // So no call was left out.
    if ended.exit_code == 0 { return }

    // One failed call is no reason not to know.
    if is_for_good and ended.stderr.contains(cant_tell) { return }
    is_in_place = read_file_bytes(first_table) != before
    expect ended.stderr.contains("is in place") == is_in_place
    expect ended.stderr.contains("was replaced") == (is_in_place and command == orchard_redo)
    expect not ended.stderr.contains(cant_tell)
  })
}

test "of two merges into one folder, only one succeeds, and a reader sees all or nothing"
    with scenarios {
  other = each("compact old -o merged", "info merged/000001.sst merged/000003.sst")
  with_tables(orchard, () => check_concurrent(orchard_merge, other, busy: ["in progress"]))
}

test "two merges that replace one folder take turns" with scenarios {
  other = "compact old -o merged {each("", "--replace")}"
  giving_way: List<Text> = ["busy", "since the merge began", "another folder has taken"]
  with_old_merge(() => {
    // A merge also gives way if its folder is replaced before it has checked it. The other then
    // counts that folder's three tables, so the old one has as many.
    write_file("merged/8.sst", "")
    check_concurrent(orchard_redo, other, busy: giving_way)
  })
}

test "a merge that loses to another doesn't say that it replaced the old folder" with scenarios {
  with_old_merge(() => {
    old_files = merged_files()
    run = interrupt_anywhere(orchard_redo, _ => {
      if merged_files() != old_files { return }
      rename("merged", "gone")
      write_file("merged/1.sst", "the winner's")
      scenarios.main_host().edit_disk((edit disk) => { disk.failing_syncs = 1 })
    })

    if read_file_bytes("merged/1.sst") is not none {
      expect not run.ended.stderr.contains("was replaced")
        and not run.ended.stderr.contains("in place")
    }
  })
}
