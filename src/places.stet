// Says where a file really is, however its name is spelled. This is the only module that may make
// a path out of text, and a Place can only come from a path that the program already has.
import file_trees
import io
import system

// An absolute path with no links. Two spellings of a file have one place, but a hard link has
// another.
pub type Place { text: Text }

// Fails if nothing is there.
pub fn Place.of(path: Path) -> Place fails io.Error { Place { text: io.real_path(path) } }

// Returns none if nothing is there, as for a file that's open but has no name left.
pub fn Place.find(path: Path) -> Place? fails io.Error {
  Place.of(path) catch io.Error { reason: :missing, .. } { return none }
}

pub fn Place.path(self) -> Path { system.any_path(@text) }

// The path of something that's listed in this folder. If that's a link, it may lead anywhere.
pub fn Place.entry(self, name: Str) -> Path { system.any_path("{@text.trim_suffix("/")}/{name}") }

// Whether this is, or is inside, what a killed save left behind.
pub fn Place.is_leftover(self) -> Bool {
  @text.split('/').any(name => file_trees.is_unfinished(name))
}

// Whether a file is directly in a folder, even if a link leads to it or the folder is mounted
// twice. A file that has no name left is in none.
pub fn is_in(file: Path, folder: Path) -> Bool fails io.Error {
  place = Place.find(file) else return false
  io.is_same_file(system.any_path("{place.text.cut_last('/').0}/"), folder)
}
