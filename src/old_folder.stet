// Decides whether a merge may replace what's already at its output.
import file_details
import io
import system { FileTime }
import ./numbering
import ./output { Output }
import ./places { Place }
import ./store { Store }

pub data InTheWay { message: Text }

// What was at a merge's output when it began, which is all that it may remove.
pub type OldFolder { pub readonly output: Output, first_look: FirstLook }
  claim (@first_look is :skipped) == (not @output.may_replace)

// Without --replace there's no look. If it fails, that's kept for the next look to report.
type FirstLook = skipped | saw(Sighting) | refused(InTheWay) | failed(io.Error)

type Sighting {
  identity_above: Identity?,
  // It's none if nothing was there. While it's open, no new folder can have its inode.
  held: io.Folder?,
  tables: Map<Text, Fingerprint>,
}

// A folder keeps this only while it stays where it is, and no other takes its name.
data Identity { place: Place, device: Int, inode: Int }

// A new file can have an old one's inode, size and time of modification, but not its time of
// change.
data Fingerprint { stat: io.Stat, changed: FileTime }

// This doesn't fail, so that the caller can first report a bad input.
pub fn OldFolder.look(output: Output) -> OldFolder {
  claim identical(result.output, output)

  if not output.may_replace { return OldFolder { output, first_look: :skipped } }
  first_look = FirstLook.saw(Sighting.of(output)) catch e {
    match e {
      InTheWay(obstacle) => FirstLook.refused(obstacle)
      io.Error(problem) => FirstLook.failed(problem)
    }
  }

  OldFolder { output, first_look }
}

// Fails unless nothing is at the output, or a folder of tables.
fn Sighting.of(output: Output) -> Sighting fails InTheWay | io.Error {
  path = output.path
  identity_above = identity_of(output.above) catch e { fail io.error(path, e.reason) }
  var held: io.Folder? = none, tables = Map<Text, Fingerprint>()
  if list_tables(path) is some(entries) {
    held = io.Folder.open_to_read(path)
    for entry in entries {
      if fingerprint(path, entry) is some(found) { tables[entry.name] = found }
    }
  }

  Sighting { identity_above, held, tables }
}

// Returns false without --replace, or if nothing is there. Otherwise it fails unless all that's
// there may go. The inputs come with their names as they were typed.
pub fn OldFolder.should_replace(self, inputs: [(Path, Text)], within: Store?) -> Bool
    fails InTheWay | io.Error {
  claim if succeeds and result { @output.may_replace }
  claim if succeeds and result { OldFolder.look_again(self) returned some(_) }
  claim if succeeds and result {
    every input in inputs { places.is_in(input.0, @output.path) returned false }
  }

  if @look_again() is none { return false }
  for (path, name) in inputs {
    if places.is_in(path, @output.path) { fail @refusal("it holds the input {name}") }
  }

  // The merge counts on the tables that it leaves out to stay in the store.
  if within is some(found) {
    for member in found.left_out {
      if places.is_in(member.path(), @output.path) {
        fail @refusal("it holds the store's table {member.name}")
      }
    }
  }

  true
}

// Counts the tables that are there now, or returns none if there's no folder or no --replace. Fails
// if the first look did, or if anything has come since.
pub fn OldFolder.look_again(self) -> Size? fails InTheWay | io.Error {
  claim if succeeds and result is not none { @output.may_replace }
  claim if succeeds and result is some(count) {
    any list_tables(folder) returned some(tables) {
      identical(folder, @output.path) and count == tables.size
    }
  }

  seen = match @first_look {
    :skipped => return none
    :saw(sighting) => sighting
    :refused(obstacle) => fail obstacle
    :failed(problem) => fail problem
  }

  listed = list_tables(@output.path)
  if listed is some(entries) {
    if not seen.is_folder_at(@output.path) {
      fail @refusal("it has appeared since the merge began")
    }

    for entry in entries {
      if fingerprint(@output.path, entry) is some(found) and seen.tables.get(entry.name) != found {
        fail @refusal("{entry.name} has come or changed since the merge began")
      }
    }
  }

  // A save follows the folder above if it's renamed, but those looks didn't. So this comes last.
  if identity_of(@output.above) != seen.identity_above {
    fail @refusal("the folder above it has been renamed since the merge began")
  }

  listed?.size
}

fn Sighting.is_folder_at(self, path: Path) -> Bool {
  @held is some(folder)
    and folder.stat() is some(before)
    and io.stat_no_follow(path) is some(now)
    and now.is_same_file(before)
}

fn OldFolder.refusal(self, reason: Str) -> InTheWay {
  InTheWay { message: "{@output.path}: it can't be replaced, as {reason}" }
}

fn identity_of(folder: Path) -> Identity? {
  place = try Place.find(folder)
  stat = try io.stat(folder)
  Identity { place, device: stat.device, inode: stat.inode }
}

// Returns none if the file has gone.
fn fingerprint(folder: Path, entry: io.Entry) -> Fingerprint? {
  details = try file_details.metadata("{folder}/{entry.name}", follow: false)
  Fingerprint { stat: entry.stat, changed: details.changed }
}

// Returns none if nothing is there, and fails unless it's a folder of tables and nothing else.
// The tables aren't opened, so they may be damaged.
fn list_tables(folder: Path) -> List<io.Entry>? fails InTheWay | io.Error {
  claim if succeeds and result is some(tables) {
    any io.list(listed) returned entries {
      identical(listed, folder)
        and identical(tables, entries)
        and every entry in entries { is_table(entry) }
    }
  }

  found = try io.stat_no_follow(folder)
  if found.kind is not :folder {
    what = if found.kind is :link { "it's a link" } else { "it isn't a folder" }
    fail InTheWay { message: "{folder}: {what}, so it can't be replaced" }
  }

  entries = io.list(folder)
  if first_stray(entries) is some(name) {
    fail InTheWay {
      message: "{folder}: it can't be replaced, as {name} isn't a plain file named DIGITS.sst",
    }
  }

  entries
}

// A listing is sorted as text, which isn't byte order for a name that isn't UTF-8.
fn first_stray(entries: [io.Entry]) -> Text? {
  claim (result is none) == every entry in entries { is_table(entry) }

  strays =
    entries.filter(entry => entry.stat.kind is not :file or numbering.digits_of(entry.name) is none)
  strays.min_by(entry => system.raw_name_bytes(entry.name))?.name
}

spec fn is_table(entry: io.Entry) -> Bool {
  name = entry.name.bytes
  entry.stat.kind is :file
    and name.size > 4
    and name.ends_with(".sst")
    and every byte in name[..name.size - 4] { '0' <= byte <= '9' }
}
