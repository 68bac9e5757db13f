// Saves a table or a folder, and words what a failed save left. The last sync comes after the
// output has its name, so a failure doesn't mean that it isn't there.
import error
import file_trees { TreeWriter }
import io
import system

// A save that failed. If its output may have taken the name all the same, the message says so.
pub data Unfinished { message: Text }

// What a save puts at its output.
pub table Product | contents: Str    | done: Str {
  table           | "the new table"  | "The new table is in place"
  folder          | "the new tables" | "The new folder is in place"
  replacement     | "the new tables" | "The new folder is in place. The old folder was replaced"
}

pub fn Product.in_place(self, problem: Str, caveat: Str) -> Unfinished {
  Unfinished { message: "{problem}. {@done}, but {caveat}" }
}

pub fn Product.unsynced(self, problem: Str) -> Unfinished {
  @in_place(problem, "that may not survive a power cut")
}

pub fn Product.cant_tell(self, problem: Str, path: Path) -> Unfinished {
  Unfinished { message: "{problem}, and sst can't tell whether {path} now holds {@contents}" }
}

pub fn save_table(path: Path, bytes: [u8]) fails Unfinished | io.Error {
  before = io.stat_no_follow(path)
  io.save_new_private(path, bytes) catch e {
    if e.reason is :exists { fail e }
    is_in_place = has_gained(path, before, bytes) catch _ {
      fail Product.table.cant_tell(e.unquoted(), path)
    }

    if is_in_place { fail Product.table.unsynced(e.unquoted()) }
    fail e
  }
}

// Whether a file with just these bytes has come to `path`, which had `before`.
fn has_gained(path: Path, before: io.Stat?, bytes: [u8]) -> Bool {
  now = io.stat_no_follow(path) else return false
  now != before and now.kind is :file and now.size == bytes.size and io.read(path) == bytes
}

// Has `fill` write a hidden folder, and then syncs that and gives it its name. Returns what `fill`
// did, and the failure of those last steps if there was one, since only the caller can then find
// out whether the folder is in place.
pub fn save_folder<T: Owned, E>(
  path: Path,
  replaces: Bool,
  fill: fn(edit TreeWriter) -> T fails E | error.Error,
) -> (T, Text?) fails E | error.Error {
  options = system.TreeOptions {
    max_total_bytes: Size.largest(),
    max_buffer_bytes: Size.largest(),
    max_entries: Size.largest(),
    mode: 0o666,  // The folder gets the usual permissions, but each table is added as private.
    replace_target: replaces,
  }

  // The library's call that returns a value needs the right to edit the whole folder above.
  var filled: T? = none
  file_trees.save_tree_with(path, options, (edit tree) => {
    tree.add_folder("")  // Even a folder with no tables takes an old one's place.
    filled = fill(edit tree)
  }) catch error.Error(problem) {
    return (filled else fail problem, problem.operator_message())
  }

  (filled else panic("the library only saves a folder that it has had filled"), none)
}
