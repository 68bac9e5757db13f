import file_details
import system { FakeDisk }

with Fs, Disk, FileInfo, FileControl = FakeDisk.new()

fn add_files(paths: [Str]) {
  for path in paths { Fs.files[path] = [] }
}

fn link(at: Str, target: Str) {
  file_details.make_symlink(system.any_path(target), system.any_path(at))
}

fn expect_stray(name: Str) {
  message = "m: it can't be replaced, as {name} isn't a plain file named DIGITS.sst"
  expect count_tables("m") fails InTheWay { message }
}

test "a folder's tables are counted, whatever they hold and however long their numbers" {
  expect count_tables("m") is none
  io.make_folders("m")
  expect count_tables("m") == 0
  add_files(["m/0.sst", "m/000001.sst", "m/{"9".repeat(60)}.sst"])
  expect count_tables("m") == 3
}

test "a file or a link isn't a folder of tables, wherever the link leads" {
  add_files(["file", "m/1.sst"])
  link("link", each("m", "file", "gone"))
  expect count_tables("file") fails InTheWay {
    message: "file: it isn't a folder, so it can't be replaced",
  }

  expect count_tables("link") fails InTheWay {
    message: "link: it's a link, so it can't be replaced",
  }
}

test "a file of any other name is in the way" {
  name = each("notes.txt", ".hidden", ".sst", ".7.sst", "7", "7.SST", "7.sst~", "-7.sst", "٧.sst")
  add_files(["m/1.sst", "m/{name}"])
  expect_stray(name)
}

test "a folder or a link is in the way, even with a table's name" {
  add_files(["m/1.sst", "far.sst"])
  if each(true, false) {
    io.make_folders("m/2.sst")
  } else {
    link("m/2.sst", each("1.sst", "../far.sst", "gone"))
  }

  expect_stray("2.sst")
}

test "of several things in the way, the first in byte order is named" {
  not_utf8 = system.decode_file_name([0x80])
  names: List<Text> = [".z", "10.sst.bak", "9", "Z", "a", not_utf8, "é"]
  first = each(0..7)
  add_files(["m/0.sst"])
  for name in names[first..] { io.save("m/{name}", "") }
  expect_stray(names[first])
}

test "a folder that can't be listed isn't taken for a missing or empty one" {
  add_files(["m/notes.txt"])
  file_details.chmod("m", 0o300)
  expect count_tables("m") fails io.Error { reason: :denied, .. }
}
