import system { FakeDisk }
import ./fake_files { add_files, link, named }

with Fs, Disk, FileInfo, FileControl = FakeDisk.new()

fn find(folder: Str, inputs: [Str] = []) -> Store {
  Store.find(system.any_path(folder), folder, named(inputs))
}

fn left_out(folder: Str, inputs: [Str] = []) -> List<Text> {
  find(folder, inputs).left_out.map(each => each.name)
}

fn expect_refusal(message: Str, folder: Str, inputs: [Str] = []) {
  expect find(folder, inputs) fails Unreadable { message }
}

test "the tables are the .sst files at any depth, in byte order of their names" {
  add_files(["s/a/1.sst", "s/a.sst", "s/a0.sst", "s/B/c.sst/2.sst", "s/.h.sst", "s/x", "s/y.sst~"])
  expect left_out(each("s", "s/", "s//"))
    == ["s/.h.sst", "s/B/c.sst/2.sst", "s/a.sst", "s/a/1.sst", "s/a0.sst"]
  expect left_out("./s/B/../a") == ["./s/B/../a/1.sst"]
}

test "links are followed, and what's reached twice has the first of its names" {
  add_files(["s/m/1.sst", "far/2.sst", "far/data"])
  link("s/far", "../far")
  link("s/a", "m")
  link("s/m/up", "..")
  link("s/2.sst", "../far/2.sst")
  link("s/3.sst", "../far/data")
  link("s/0", "m/1.sst")
  expect left_out("s") == ["s/2.sst", "s/3.sst", "s/a/1.sst"]
}

test "a long chain of folders, each linked twice, is walked once" {
  for level in 0..=60 { add_files(["{level}/t.sst"]) }
  for level in 0..60 {
    for name in ["a", "b"] { link("{level}/{name}", "../{level + 1}") }
  }

  expect left_out("0").size == 61
}

test "an input is known however it's spelled, but a hard link is another table" {
  add_files(["s/a/1.sst", "s/2.sst"])
  link("alias", "s/a/1.sst")
  link("s/twin.sst", "a/1.sst")
  file_details.make_hard_link("s/a/1.sst", "s/hard.sst")
  input = each("s/a/1.sst", "./s/a/../a//1.sst", "/here/s/a/1.sst", "alias", "s/twin.sst")
  expect left_out("s", [input, "s/a/1.sst"]) == ["s/2.sst", "s/hard.sst"]
}

test "an input has to be one of the store's tables" {
  add_files(["s/1.sst", "s/notes", "s2/1.sst", "s/.partial-tree-of-m/1.sst"])
  file_details.make_hard_link("s/1.sst", "hard.sst")
  input = each("s/notes", "s2/1.sst", "hard.sst", "s/.partial-tree-of-m/1.sst", "s/gone.sst")
  expect_refusal("{input}: it isn't one of the tables of the store s", "s", ["s/1.sst", input])
}

test "what a killed run left isn't a table, even by way of a link" {
  add_files(["s/1.sst", "s/.partial-tree-of-m/.partial-tree-1/9.sst"])
  link("s/.partial-tree-of-m/broken", "nowhere")
  link("s/salvaged.sst", ".partial-tree-of-m/.partial-tree-1/9.sst")
  link("s/folder", ".partial-tree-of-m")
  expect left_out("s") == ["s/1.sst"]
  var numbering = copy find("s").numbering
  expect numbering.next_name() == "000002.sst"
}

test "the numbering avoids the names of inputs, second links and folders" {
  add_files(["s/1.sst", "s/a/b/7.sst"])
  match each(0..3) {
    0 => add_files(["s/a/41.sst"])
    1 => link("s/a/41.sst", "../1.sst")
    else => add_files(["s/41.sst/notes"])
  }

  var numbering = copy find("s", ["s/1.sst"]).numbering
  expect numbering.next_name() == "000042.sst"
}

test "a store has to be a folder that can be listed to the bottom" {
  add_files(["s/1.sst", "s/a/2.sst"])
  expect_refusal("gone: no such file or folder", "gone")
  expect_refusal("s/1.sst: it isn't a folder", "s/1.sst")
  file_details.chmod("s/a", 0o300)
  expect_refusal("s/a: access is denied", "s")
}

test "a link that leads nowhere is refused, whatever it's called" {
  add_files(["s/a/1.sst"])
  name = each("2.sst", "LOCK")
  link("s/a/{name}", each("gone", "1.sst/inner", name))
  expect_refusal("s/a/{name}: it's a link that leads nowhere", "s")
}
