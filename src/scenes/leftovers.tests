// The next run removes what a killed one left behind, so that mustn't be one of its inputs.
import server/scenarios { run_command, write_file }
import ./fixtures { orchard }
import ./machine { disk_files, leftover_of, output_of, refusal, with_tables }

test "a table that a killed merge left behind is refused, and not removed" with scenarios {
  leftover = ".partial-tree-of-merged/.partial-tree-1/000001.sst"
  with_tables([("t", "put b 1 y"), (leftover, "put a 1 x")], () => {
    before = disk_files()
    expect run_command("compact t {leftover} -o merged")
      == refusal(2, "{leftover}: it was left by an unfinished merge or pack, so move it first")
    expect disk_files() == before
    expect output_of("dump {leftover}") == ["put a 1 x"]
  })
}

test "whatever a killed merge was to be called, its tables can't be inputs" with scenarios {
  name = "m".repeat(each(1, 230, 240, 255))
  with_tables(orchard, () => {
    leftover = leftover_of("compact old new -o {name} -t 1")
    before = disk_files()
    expect run_command("compact {leftover} -o {name}").exit_code == 2
    expect disk_files() == before
  })
}

test "a listing can't be the file that a killed pack left behind" with scenarios {
  with_tables([], () => {
    write_file("listing", "put a 1 x")
    leftover = leftover_of("pack listing -o t")
    write_file(leftover, "put b 1 y")
    before = disk_files()
    expect run_command("pack {leftover} -o t").exit_code == 2
    expect disk_files() == before
  })
}

test "a listing can't be inside what a killed merge left behind" with scenarios {
  name = ".partial-tree-of-merged/listing"
  with_tables([], () => {
    write_file(name, "put a 1 x\n")
    expect run_command("pack {name} --out new.sst")
      == refusal(2, "{name}: it was left by an unfinished merge or pack, so move it first")
  })
}

test "explain reads what a killed merge left behind, since it removes nothing" with scenarios {
  name = ".partial-tree-of-m/1.sst"
  with_tables([(name, "put a 1 x")], () => {
    expect output_of("explain {name}") == ["keep put a 1 in {name}: the latest state reads it"]
  })
}
