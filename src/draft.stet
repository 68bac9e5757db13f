// Keeps track of a merge's own folder, while it's hidden and once it has its name. The library
// saves whatever is in that folder, and doesn't notice if another program has taken a table.
import fnv
import io
import system
import ./output { Output }
import ./saving { Product, Unfinished }

// Both folders are held open, so they're still known after a rename, and keep their inodes.
pub type Draft {
  output: Output,
  name: Text,
  parent: io.Folder,
  folder: io.Folder,
  identity: io.Stat,
  tables: List<(Text, Size)> = [],
}

// Opens the hidden folder of the save to `output` that's under way.
pub fn Draft.open(output: Output) -> Draft fails io.Error {
  path = output.path
  name = system.decode_file_name((path.name() else fail io.error(path, :invalid)).bytes)
  {
    parent = io.Folder.open_to_read(output.above)
    folder = open_hidden(parent, name) else fail io.error(path, :missing)
    identity = folder.stat() else fail io.error(path, :missing)
    Draft { output, name, parent, folder, identity }
  } catch e {
    fail io.error(path, e.reason)
  }
}

// The library doesn't give out this folder, so it's found by how the library names it.
fn open_hidden(parent: io.Folder, name: Str) -> io.Folder? {
  private_name = try private_name_for(parent, name)
  var private = parent.subfolder(private_name)

  // A killed save's folder stays if it has been copied or opened up, and the next goes inside it.
  while private.exists(private_name) { private = private.subfolder(private_name) }
  entries = private.list()
  private.subfolder((try entries.first_where(entry => entry.stat.kind is :folder)).name)
}

// A name that would be too long is replaced by two hashes, of which the first is enough.
fn private_name_for(parent: io.Folder, name: Str) -> Text? {
  plain = ".partial-tree-of-{name}"
  if system.raw_name_bytes(plain).size <= 255 { return plain }
  prefix = ".partial-tree-{fnv.hash_64(system.raw_name_bytes(name))}-"
  names = parent.list_names()
  try names.first_where(each => each.starts_with(prefix))
}

// Notes a table that has been written, and that the report will list.
pub fn Draft.expect_table(edit self, name: Str, size: Size) { @tables.push((Text(name), size)) }

// Fails unless the hidden folder still has every table.
pub fn Draft.check_hidden(self) fails Unfinished | io.Error {
  if @first_loss() is some(loss) { fail Unfinished { message: "{@output.path}: {loss}" } }
}

// A table can also go during the last syncs, when it's too late to keep the folder from appearing.
pub fn Draft.check_saved(self, product: Product) fails Unfinished {
  // The name is looked at last, since a merge that replaces the folder also removes its tables.
  (loss, holder) = (@first_loss(), @holder()) catch e {
    fail product.in_place(
      io.error(@output.path, e.reason).unquoted(),
      "the new tables couldn't be checked",
    )
  }

  if holder is :another {
    problem = loss else "the new tables aren't there"
    fail Unfinished {
      message: "{@output.path}: {problem}, as another folder has taken this one's place",
    }
  }

  problem = "{@output.path}: {loss else return}"
  if holder is :nothing { fail Unfinished { message: problem } }
  fail product.in_place(problem, "the result is incomplete and mustn't be used")
}

// A save can fail after the folder has its name, so this adds to `problem` what's there now.
pub fn Draft.fail_with(self, problem: Str, product: Product) fails Unfinished {
  holder = @holder() catch _ { fail product.cant_tell(problem, @output.path) }
  if holder is not :this_one { fail Unfinished { message: problem } }
  @check_saved(product)
  fail product.unsynced(problem)
}

// What has the output's name.
type Holder = this_one | another | nothing

fn Draft.holder(self) -> Holder {
  found = @parent.stat(@name) else return :nothing
  if found.is_same_file(@identity) { :this_one } else { :another }
}

fn Draft.first_loss(self) -> Text? {
  for (name, size) in @tables {
    found = @folder.stat(name) else return "the new table {name} has gone missing"
    if found.kind is not :file or found.size != size { return "the new table {name} was changed" }
  }

  none
}
