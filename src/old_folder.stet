// Decides whether a merge may replace what's already at its output.
import io
import system
import ./numbering
import ./store { Store }

pub data InTheWay { message: Text }

// Returns false if nothing is there to replace, and fails unless all that's there may go. The
// inputs come with their names as they were typed.
pub fn should_replace(folder: Path, inputs: [(Path, Text)], within: Store?) -> Bool
    fails InTheWay | io.Error {
  if count_tables(folder) is none { return false }
  for (path, name) in inputs {
    if store.is_in(path, folder) {
      fail InTheWay { message: "{folder}: it can't be replaced, as it holds the input {name}" }
    }
  }

  // The merge counts on the tables that it leaves out to stay in the store.
  if within is some(found) {
    for member in found.left_out {
      if store.is_in(member.path(), folder) {
        fail InTheWay {
          message: "{folder}: it can't be replaced, as it holds the store's table {member.name}",
        }
      }
    }
  }

  true
}

// Returns none if nothing is there, and fails unless it's a folder of tables and nothing else.
// The tables aren't opened, so they may be damaged.
pub fn count_tables(folder: Path) -> Size? fails InTheWay | io.Error {
  found = try io.stat_no_follow(folder)
  if found.kind is not :folder {
    what = if found.kind is :link { "it's a link" } else { "it isn't a folder" }
    fail InTheWay { message: "{folder}: {what}, so it can't be replaced" }
  }

  entries = io.list(folder)
  if first_stray(entries) is some(name) {
    fail InTheWay {
      message: "{folder}: it can't be replaced, as {name} isn't a plain file named DIGITS.sst",
    }
  }

  entries.size
}

// A listing is sorted as text, which isn't byte order for a name that isn't UTF-8.
fn first_stray(entries: [io.Entry]) -> Text? {
  strays =
    entries.filter(entry => entry.stat.kind is not :file or numbering.digits_of(entry.name) is none)
  strays.min_by(entry => system.raw_name_bytes(entry.name))?.name
}
