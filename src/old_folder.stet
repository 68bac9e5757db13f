// Decides whether a merge may replace what's already at its output.
import io
import system
import ./numbering
import ./store { Store }

pub data InTheWay { message: Text }

// Returns false if nothing is there to replace, and fails unless all that's there may go. The
// inputs come with their names as they were typed.
pub fn should_replace(folder: Path, inputs: [(Path, Text)], within: Store?) -> Bool
    fails InTheWay | io.Error {
  claim if succeeds and result { count_tables(folder) returned some(_) }
  claim if succeeds and result {
    every input in inputs { store.is_in(input.0, folder) returned false }
  }

  if count_tables(folder) is none { return false }
  for (path, name) in inputs {
    if store.is_in(path, folder) {
      fail InTheWay { message: "{folder}: it can't be replaced, as it holds the input {name}" }
    }
  }

  // The merge counts on the tables that it leaves out to stay in the store.
  if within is some(found) {
    for member in found.left_out {
      if store.is_in(member.path(), folder) {
        fail InTheWay {
          message: "{folder}: it can't be replaced, as it holds the store's table {member.name}",
        }
      }
    }
  }

  true
}

// Returns none if nothing is there, and fails unless it's a folder of tables and nothing else.
// The tables aren't opened, so they may be damaged.
pub fn count_tables(folder: Path) -> Size? fails InTheWay | io.Error {
  claim if succeeds and result is some(count) {
    any io.list(listed) returned entries {
      identical(listed, folder)
        and count == entries.size
        and every entry in entries { is_table(entry) }
    }
  }

  found = try io.stat_no_follow(folder)
  if found.kind is not :folder {
    what = if found.kind is :link { "it's a link" } else { "it isn't a folder" }
    fail InTheWay { message: "{folder}: {what}, so it can't be replaced" }
  }

  entries = io.list(folder)
  if first_stray(entries) is some(name) {
    fail InTheWay {
      message: "{folder}: it can't be replaced, as {name} isn't a plain file named DIGITS.sst",
    }
  }

  entries.size
}

// A listing is sorted as text, which isn't byte order for a name that isn't UTF-8.
fn first_stray(entries: [io.Entry]) -> Text? {
  claim (result is none) == every entry in entries { is_table(entry) }

  strays =
    entries.filter(entry => entry.stat.kind is not :file or numbering.digits_of(entry.name) is none)
  strays.min_by(entry => system.raw_name_bytes(entry.name))?.name
}

spec fn is_table(entry: io.Entry) -> Bool {
  name = entry.name.bytes
  entry.stat.kind is :file
    and name.size > 4
    and name.ends_with(".sst")
    and every byte in name[..name.size - 4] { '0' <= byte <= '9' }
}
