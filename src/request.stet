// Opens the files that a command names, and makes the plan that compact and explain both follow.
import cli
import ./entries { Key, Version }
import ./omitted { KeyRange, Omitted }
import ./places { Place }
import ./plan { Plan }
import ./snapshots { Snapshots }
import ./store { Store }
import ./tables { Table, Unreadable }

// What the user has said about a merge.
pub data Request {
  files: List<cli.File>,
  snapshots: List<Version>,
  omitted: List<KeyRange>,
  store: cli.File?,
}

// An explanation may be of only one key.
pub type Purpose = merging | explaining(only: Key?)

pub fn Request.plan(self, purpose: Purpose) -> Plan {
  var planned = Plan(@files.map(open_table), Snapshots(@snapshots), Omitted(@omitted))
  if purpose is :merging {
    for file in @files { refuse_leftover(file) }
  }

  if @store is some(folder) {
    only = if purpose is :explaining(some(key)) { some(key[..]) } else { none }
    planned.look_in(Store.find(folder.path(), folder.text(), @inputs()), only)
  }

  planned
}

// Each input's path, and its name as it was typed.
pub fn Request.inputs(self) -> List<(Path, Text)> {
  @files.map(file => (file.path(), Text(file.text())))
}

pub fn open_table(file: cli.File) -> Table { Table.open(file.path(), file.text()) }

// Saving removes what a killed save of the same name left behind, so an input mustn't be part of
// that. Names can be spelled in several ways, so this refuses the leftovers of any save.
pub fn refuse_leftover(file: cli.File) fails Unreadable {
  found = Place.find(file.path()) catch e { fail Unreadable { message: e.unquoted() } }
  if found is some(place) and place.is_leftover() {
    message = "{file.text()}: it was left by an unfinished merge or pack, so move it first"
    fail Unreadable { message }
  }
}
