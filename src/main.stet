// sst, a compactor of sorted table files. This module has the command line and the exit codes.
import cli
import error
import file_trees
import io
import system
import ./arguments { KeyArgument, SizeArgument }
import ./compact
import ./entries { Version }
import ./explain
import ./listing
import ./merge
import ./notation
import ./old_folder { OldFolder }
import ./omitted { KeyRange }
import ./output { Output }
import ./request { Request, open_table, refuse_leftover }
import ./saving
import ./tables { Table }

// The only writes are those that create a new private table, or save a folder of tables.
claim never uses files except [
  files.read,
  io.save_new_private,
  file_trees.save_tree_with,
  file_trees.TreeWriter.add_file,
  file_trees.TreeWriter.add_folder,
]

// Saving a folder can be told to replace an old one, which might hold the inputs.
claim before file_trees.save_tree_with(folder, options, _) {
  not options.allow_empty_target
    and (not options.replace_target
      or any OldFolder.should_replace(approved) returned true {
        identical(approved.output.path, folder)
      })
}

// No other user can read a table in that folder.
claim before file_trees.TreeWriter.add_file(_, _, mode, _) { mode == 0o600 }

const no_value: u8 = 1
const bad_input: u8 = 2
const write_failed: u8 = 3

// Merges sorted table files, and keeps what the snapshots in use still need.
type Command =
  | compact(files: Files, Compact)            // merge tables into a new folder
  | explain(files: Files, Explain)            // say why a merge keeps or drops each entry
  | get(key: KeyArgument, files: Files, Get)  // print the value that a reader finds for a key
  | pack(listing: cli.FileOrDash, Pack)       // make a table from a listing
  | dump(file: cli.File)                      // print a table as a listing
  | info(files: Files)                        // print each table's size and range of keys

type Files = List<cli.File> where it.size > 0

type OmittedRange = (KeyArgument, KeyArgument)
  where it.0.bytes <= it.1.bytes, "can't have its first key after its last"

data Compact {
  out: cli.File,  // the folder to create
  replace: Bool,  // replace that folder if it holds only tables named DIGITS.sst
  snapshots: List<Version>,  // a snapshot that readers still need
  omitted: List<OmittedRange>,  // the first and last keys of a file that's left out
  store: cli.File?,  // the folder in which to find the tables that are left out
  target_size: SizeArgument = SizeArgument { bytes: 64 << 20 },  // the size at which a table ends
}

data Explain {
  snapshots: List<Version>,     // a snapshot that readers still need
  omitted: List<OmittedRange>,  // the first and last keys of a file that's left out
  store: cli.File?,             // the folder in which to find the tables that are left out
  key: KeyArgument?,            // explain only what bears on this key
}

data Get {
  snapshot: Version?,  // read at this snapshot, and not the latest state
}

data Pack {
  out: cli.File,  // the table to create
}

Command is cli.Cli

Compact is cli.Cli {
  out as "-o --out FOLDER",
  snapshots as "-s --snapshot VERSION",
  omitted as "--omit FIRST LAST",
  store as "--store FOLDER",
  target_size as "-t --target-size SIZE"
}

Explain is cli.Cli {
  snapshots as "-s --snapshot VERSION",
  omitted as "--omit FIRST LAST",
  store as "--store FOLDER",
  key as "-k --key KEY"
}

Get is cli.Cli { snapshot as "-s --snapshot VERSION" }
Pack is cli.Cli { out as "-o --out FILE" }

data Failure { exit_code: u8, message: Text }

fn get(key: KeyArgument, inputs: [Table], snapshot: Version) {
  value = merge.look_up(inputs, key.bytes, snapshot)
    else fail Failure { exit_code: no_value, message: "{key} has no value" }
  print_line(notation.word(value))
}

fn pack(source: cli.FileOrDash, out: Path) {
  text = io.reader_or_stdin(source.path()).read_all() catch e {
    fail Failure { exit_code: bad_input, message: e.unquoted() }
  }

  if source.file() is some(file) { refuse_leftover(file) }
  bytes = listing.pack(text) catch e {
    fail Failure { exit_code: bad_input, message: "{source.text()}:{e.line_number}: {e.message}" }
  }

  saving.save_table(out, bytes)
}

fn dump(file: cli.File) {
  listing.dump(open_table(file), print_line) catch unreadable {
    // A pipe doesn't carry the exit code, so the listing itself has to say that it stops short.
    // Unlike a print, this can't end the program if the pipe is closed, before the table's fault
    // has been reported.
    io.write_stdout("{listing.incomplete_line}\n") catch _ {}
    fail unreadable
  }
}

fn print_line(line: Str) { Console.print(line) }

fn request_of(
  files: Files,
  snapshots: [Version],
  omitted: [OmittedRange],
  store: cli.File?,
) -> Request {
  ranges = omitted.map(((first, last)) => KeyRange { first: first.bytes, last: last.bytes })
  Request { files, snapshots, omitted: ranges, store }
}

fn run_compact(files: Files, options: Compact) {
  request = request_of(files, options.snapshots, options.omitted, options.store)
  output = Output {
    path: options.out.path(),
    above: "{options.out.setting().parent_folder()}",
    may_replace: options.replace,
  }

  for line in compact.compact(request, options.target_size.bytes, output) { print_line(line) }

  // Lost output makes the exit code 101. If it's busy, it's only waiting for its reader.
  if Stdout.flush() is :failed(reason) and reason is not :busy {
    Log.line("sst: The new folder is in place, but its report was lost")
  }
}

fn run(command: Command) {
  // Only --replace lets a folder be replaced.
  claim before file_trees.save_tree_with(_, tree, _) {
    not tree.replace_target or command is :compact(_, asked) and asked.replace
  }

  match command {
    :compact(files, options) => run_compact(files, options)
    :explain(files, options) => {
      request = request_of(files, options.snapshots, options.omitted, options.store)
      only = options.key?.bytes
      explain.explain(request.plan(:explaining(only)), only, print_line)
    }
    :get(key, files, options) =>
      get(key, files.map(open_table), options.snapshot else entries.latest)
    :pack(source, options) => pack(source, options.out.path())
    :dump(file) => dump(file)
    :info(files) => for file in files {
      opened = open_table(file)
      print_line(listing.summary(opened.name, opened.size, opened.directory))
    }
  }
}

fn report(exit_code: u8, message: Str) -> u8 {
  io.report(exit_code, "sst: {system.unquoted_line(message)}")
}

// A table's name is a valid key, but the merge would then drop deletions that the table needs.
fn refuse_file_as_key() {
  word = arguments.file_given_as_key(Env.args().map(argument => "{argument}")) else return
  advice = "For a key that really ends in .sst, write %2Esst"
  message = "{word}: --omit takes keys, and not the name of a file. {advice}"
  fail Failure { exit_code: bad_input, message }
}

type Parsed = valid(Command) | invalid(cli.Error)

fn read_command() -> Command {
  parsed = Parsed.valid(parse()) catch e { Parsed.invalid(e) }

  // A forgotten key can swallow an input or --out, so it's reported ahead of what that breaks. It
  // comes after the parse only so that --help still works.
  refuse_file_as_key()
  match take parsed {
    :valid(command) => command
    :invalid(problem) => fail problem
  }
}

// This prints the help and ends the program, if that's asked for.
fn parse() -> Command fails cli.Error {
  command = cli.read<Command>("sst")

  // A repeated option's last value usually wins, but ignoring a store could bring deleted data
  // back. Only a parse shows that there's a store, so it takes a second one to refuse repeats.
  if command.has_store() { cli.read<Command>("sst", reject_repeats: true) } else { command }
}

fn Command.has_store(self) -> Bool {
  match self {
    :compact(_, options) => options.store is not none
    :explain(_, options) => options.store is not none
    else => false
  }
}

fn main() -> u8 {
  run(read_command()) catch e {
    return match e {
      cli.Error(problem) => cli.report(problem)
      Failure(failure) => report(failure.exit_code, failure.message)
      tables.Unreadable(unreadable) => report(bad_input, unreadable.message)
      merge.Conflict(conflict) => report(bad_input, conflict.message)
      old_folder.InTheWay(obstacle) => report(write_failed, obstacle.message)
      saving.Unfinished(unfinished) => report(write_failed, unfinished.message)
      error.Error(problem) => report(write_failed, problem.operator_message())
      io.Error(problem) => report(write_failed, problem.unquoted())
    }
  }

  0
}
