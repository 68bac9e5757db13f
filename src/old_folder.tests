import file_details
import system { FakeDisk }
import ./fake_files { add_files, link, named }

with Fs, Disk, FileInfo, FileControl = FakeDisk.new()

fn look(path: Path, above: Path = ".") -> OldFolder {
  OldFolder.look(Output { path, above, may_replace: true })
}

fn look_twice(folder: Path) -> Size? { look(folder).look_again() }

fn should_replace(folder: Path, inputs: [(Path, Text)], within: Store?) -> Bool {
  look(folder).should_replace(inputs, within)
}

fn expect_stray(name: Str) {
  message = "m: it can't be replaced, as {name} isn't a plain file named DIGITS.sst"
  expect look_twice("m") fails InTheWay { message }
}

test "a folder's tables are counted, whatever they hold and however long their numbers" {
  expect look_twice("m") is none
  io.make_folders("m")
  expect look_twice("m") == 0
  add_files(["m/0.sst", "m/000001.sst", "m/{"9".repeat(60)}.sst"])
  expect look_twice("m") == 3
}

test "a file or a link isn't a folder of tables, wherever the link leads" {
  add_files(["file", "m/1.sst"])
  link("link", each("m", "file", "gone"))
  expect look_twice("file") fails InTheWay {
    message: "file: it isn't a folder, so it can't be replaced",
  }

  expect look_twice("link") fails InTheWay { message: "link: it's a link, so it can't be replaced" }
}

test "a file of any other name is in the way" {
  name = each("notes.txt", ".hidden", ".sst", ".7.sst", "7", "7.SST", "7.sst~", "-7.sst", "٧.sst")
  add_files(["m/1.sst", "m/{name}"])
  expect_stray(name)
}

test "a folder or a link is in the way, even with a table's name" {
  add_files(["m/1.sst", "far.sst"])
  if each(true, false) {
    io.make_folders("m/2.sst")
  } else {
    link("m/2.sst", each("1.sst", "../far.sst", "gone"))
  }

  expect_stray("2.sst")
}

test "of several things in the way, the first in byte order is named" {
  not_utf8 = system.decode_file_name([0x80])
  names: List<Text> = [".z", "10.sst.bak", "9", "Z", "a", not_utf8, "é"]
  first = each(0..7)
  add_files(["m/0.sst"])
  for name in names[first..] { io.save("m/{name}", "") }
  expect_stray(names[first])
}

test "a folder that can't be listed isn't taken for a missing or empty one" {
  add_files(["m/notes.txt"])
  file_details.chmod("m", 0o300)
  expect look_twice("m") fails io.Error { reason: :denied, .. }
}

test "a folder that holds an input can't be replaced, however either is spelled" {
  add_files(["t", "a/m/1.sst"])
  link("alias", "a/m/1.sst")
  link("up", "a")
  input = each("a/m/1.sst", "./a/m/../m//1.sst", "/here/a/m/1.sst", "alias", "up/m/1.sst")
  folder = each("a/m", "/here/a/m", "up/m")
  expect should_replace(system.any_path(folder), named(["t", input]), none) fails InTheWay {
    message: "{folder}: it can't be replaced, as it holds the input {input}",
  }
}

test "an input beside the folder isn't in it, and nor is a hard link" {
  add_files(["m/1.sst", "m2/1.sst", "1.sst"])
  file_details.make_hard_link("m/1.sst", "hard.sst")
  inputs = named(["m2/1.sst", "m/../1.sst", "hard.sst"])
  expect should_replace("m", inputs, none)
  expect not should_replace("new", inputs, none)
}

test "a folder that holds one of the store's tables can't be replaced, even outside the store" {
  add_files(["s/1.sst", "s/L1/2.sst", "far/3.sst", "farther/4.sst", "m/5.sst"])
  io.make_folders("s/empty")
  link("s/L2", "../far")
  link("s/linked.sst", "../farther/4.sst")
  inputs = named(["s/1.sst"])
  found = Store.find("s", "s", inputs)
  (folder, name) = each(("s/L1", "s/L1/2.sst"), ("far", "s/L2/3.sst"), ("farther", "s/linked.sst"))
  message = "{folder}: it can't be replaced, as it holds the store's table {name}"
  expect should_replace(system.any_path(folder), inputs, found) fails InTheWay { message }
  expect should_replace("m", inputs, found) and should_replace("s/empty", inputs, found)
}

test "an old table that's rewritten is noticed, even if its size and times are put back" {
  Fs.files["m/1.sst"] = "old".bytes
  before = file_details.metadata("m/1.sst", follow: false) else panic("it was just written")
  seen = look("m")
  Fs.time += 1_000_000_000
  io.open_to_write("m/1.sst").write_at(0, "new")
  file_details.set_times("m/1.sst", before.modified, before.accessed)
  expect seen.look_again() fails InTheWay {
    message: "m: it can't be replaced, as 1.sst has come or changed since the merge began",
  }
}

test "old tables may be read or removed during the merge, and so may their folder" {
  add_files(["m/1.sst", "m/2.sst"])
  seen = look("m")
  Fs.time += 1_000_000_000
  _ = io.read("m/1.sst")
  io.remove("m/2.sst")
  expect seen.look_again() == 1
  io.remove_tree("m")
  expect seen.look_again() is none
  io.make_folders("m")
  expect seen.look_again() fails InTheWay {
    message: "m: it can't be replaced, as it has appeared since the merge began",
  }
}

test "a renamed folder above is noticed, even with no old folder or a link in its place" {
  add_files([each("up/m/1.sst", "up/other")])
  seen = look("up/m", "up")
  io.rename("up", "moved")
  if each(true, false) { link("up", "moved") }
  expect seen.look_again() fails InTheWay {
    message: "up/m: it can't be replaced, as the folder above it has been renamed since the merge began",
  }
}

test "without --replace, nothing is replaced, and nothing is in the way" {
  add_files([each("m/1.sst", "m/notes.txt", "m")])
  seen = OldFolder.look(Output { path: "m", above: ".", may_replace: false })
  expect not seen.should_replace([], none) and seen.look_again() is none
}

test "what the first look found in the way is reported, even if it has gone since" {
  add_files(["m/notes.txt"])
  seen = look("m")
  io.remove("m/notes.txt")
  expect seen.should_replace([], none) fails InTheWay {
    message: "m: it can't be replaced, as notes.txt isn't a plain file named DIGITS.sst",
  }
}
