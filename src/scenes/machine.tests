// Runs the real main on a simulated machine, and looks at that machine's disk. The other files in
// this folder test one subject each in that way.
import file_trees
import system
import server/scenarios { CommandResult, read_file_bytes, run_command, start_command, write_file }
import /src/listing
import /src/main

// Runs a test's commands on a machine that has a table for each of these names and listings.
pub fn with_tables(listings: [(Str, Str)], scene: fn()) {
  scenarios.run(main.main, autostart: false, () => {
    for (name, text) in listings { write_file(name, listing.pack(text)) }
    scene()
  })
}

// Returns the lines that a command prints, and expects it to succeed.
pub fn output_of(arguments: Str) -> List<Text> {
  ended = run_command(arguments)
  expect (ended.exit_code, ended.stderr) == (0, "")
  ended.stdout.lines().map(line => Text(line))
}

pub fn refusal(exit_code: Int, message: Str) -> CommandResult {
  CommandResult { exit_code, stderr: "sst: {message}\n" }
}

pub fn cant_replace(folder: Str, reason: Str) -> CommandResult {
  refusal(3, "{folder}: it can't be replaced, as {reason}")
}

// Returns the size of each table but the last, which may be of any size.
pub fn full_sizes(folder: Str, report: [Text]) -> List<Int> {
  report[..max(report.size - 2, 0)].map(summary => {
    (read_file_bytes("{folder}/{summary.cut(':').0}") else panic("it was reported")).size
  })
}

pub fn disk_files() -> Map<Text, List<u8>> {
  scenarios.main_host().edit_disk((edit disk) => disk.files)
}

pub fn disk_names() -> List<Text> { disk_files().keys().sorted() }

// Whether a path is that of a save that's under way or was killed, or is inside one.
pub fn is_unfinished(path: Str) -> Bool {
  path.split('/').any(name => file_trees.is_unfinished(name))
}

// Whether the disk lists a file by this path only because it's open, though it has no name left.
pub fn is_nameless(path: Str) -> Bool { path.starts_with("\0") }

// Leaves out unfinished files, and nameless ones.
pub fn finished_files() -> Map<Text, List<u8>> {
  var files = disk_files()
  files.retain((path, _) => not is_unfinished(path) and not is_nameless(path))
  files
}

pub fn merged_files() -> List<(Text, List<u8>)> {
  files = disk_files()
  disk_names().filter(name => name.starts_with("merged/")).map(name => (name, files[name]))
}

// Does what another program might, even while a command is paused.
pub fn rename(from: Str, to: Str) {
  scenarios.main_host().edit_disk((edit disk) => {
    with Fs = edit disk {
      expect Fs.rename(:path(system.any_path(from)), :path(system.any_path(to))) is :done
    }
  })
}

pub fn make_folder(path: Str) {
  scenarios.main_host().edit_disk((edit disk) => { disk.folders[path] = true })
}

// Kills a command as it saves, and returns the path of a table that it leaves behind. So these
// tests don't depend on what the library calls its unfinished files.
pub fn leftover_of(arguments: Str) -> Text {
  before = disk_files()
  scenarios.set_disk_fault(:slow(1s))
  process = start_command(arguments)
  scenarios.wait_for(1m, () => new_table(before) is not none)
  process.signal(:kill)
  scenarios.set_disk_fault(:ok)
  new_table(before) else panic("it was there before the kill")
}

fn new_table(before: Map<Text, List<u8>>) -> Text? {
  files = disk_files()
  try files.keys().first_where(path => not before.has(path) and files[path].ends_with("SSTABLE1"))
}
