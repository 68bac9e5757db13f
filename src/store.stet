// Finds the tables of a store, which is a folder with tables at any depth.
import file_details
import file_trees
import io
import system
import ./numbering { Numbering }
import ./places { Place }
import ./tables { Table, Unreadable }

// A file or folder in a store. `name` is what the user is shown.
pub data Member { name: Text, place: Place, is_folder: Bool = false }

// A name may pass through more links than the system will follow at once, so this goes by place.
pub fn Member.path(self) -> Path { @place.path() }

pub fn Member.open(self) -> Table fails Unreadable {
  file = io.open(@path()) catch e { fail unreadable(@name, e.reason) }
  Table.of_file(io.File.of(file.into_handle(), @name), @name)
}

pub type Store {
  pub readonly left_out: List<Member>,  // The tables that aren't inputs, in byte order of name.
  pub readonly numbering: Numbering,    // It avoids every name in the store.
}

// The folder and each of the inputs come with their names as they were typed.
pub fn Store.find(folder: Path, name: Str, inputs: [(Path, Text)]) -> Store fails Unreadable {
  var numbering = Numbering()
  var tables = tables_below(locate(folder, name), edit numbering)
  places = Set.of(tables.map(each => each.place))
  var input_places = Set<Place>()
  for (path, input) in inputs {
    found = Place.find(path) catch e { fail unreadable(input, e.reason) }
    if found is some(place) and places.has(place) {
      input_places.add(place)
    } else {
      fail Unreadable { message: "{input}: it isn't one of the tables of the store {name}" }
    }
  }

  tables.retain(each => not input_places.has(each.place))
  Store { left_out: tables, numbering }
}

// Goes through the names in byte order, so whatever is reached twice has the first of its names.
fn tables_below(take top: Member, edit numbering: Numbering) -> List<Member> {
  if not top.is_folder { fail unreadable(top.name, :not_folder) }
  var tables = List<Member>(), seen = Set<Place>(), pending: List<Member> = [top]
  while pending.pop() is some(member) {
    if seen.has(member.place) or member.place.is_leftover() { continue }
    seen.add(member.place)
    if member.is_folder {
      pending += members_of(member, edit numbering).reversed()
    } else {
      tables.push(member)
    }
  }

  tables
}

// Returns the tables and folders that are directly in a folder.
fn members_of(folder: Member, edit numbering: Numbering) -> List<Member> {
  names = io.list_names(folder.path()) catch e { fail unreadable(folder.name, e.reason) }
  var members = List<Member>()
  for name in names {
    if file_trees.is_unfinished(name) { continue }
    numbering.avoid(name)
    member = locate(folder.place.entry(name), join(folder.name, name))
    if member.is_folder or name.ends_with(".sst") { members.push(member) }
  }

  // A folder sorts as the names inside it do, so a/1.sst comes after a.sst.
  members.sorted_by(member => {
    system.raw_name_bytes(if member.is_folder { join(member.name, "") } else { member.name })
  })
}

fn join(folder: Str, name: Str) -> Text {
  var start = folder
  while start.strip_suffix("/") is some(shorter) { start = shorter }
  "{start}/{name}"
}

fn locate(path: Path, name: Str) -> Member fails Unreadable {
  {
    place = Place.of(path)
    stat = io.stat(place.path()) else fail io.error(path, :missing)
    Member { name, place, is_folder: stat.kind is :folder }
  } catch e {
    if e.reason is :missing | :not_folder | :invalid and is_link(path) {
      fail Unreadable { message: "{name}: it's a link that leads nowhere" }
    }

    fail unreadable(name, e.reason)
  }
}

// This only chooses the words of a failure, so it doesn't matter if it can't tell.
fn is_link(path: Path) -> Bool {
  (file_details.metadata(path, follow: false)?.kind is some(:link)) catch _ { false }
}

fn unreadable(name: Str, reason: system.FsError) -> Unreadable {
  Unreadable { message: io.Error { path: name, reason }.unquoted() }
}
