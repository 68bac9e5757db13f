fn name_after(names: [Str]) -> Text {
  var numbering = Numbering()
  for name in names { numbering.avoid(name) }
  numbering.next_name()
}

test "names go on from the highest number, with at least six digits" {
  expect name_after([]) == "000001.sst"
  expect name_after(["41.sst"]) == "000042.sst"
  expect name_after(["9.sst", "0000000041.sst", "000007.sst"]) == "000042.sst"
  expect name_after(["999999.sst"]) == "1000000.sst"
  expect name_after(["{"9".repeat(60)}.sst", "5.sst"]) == "1{"0".repeat(60)}.sst"
}

test "only names of the form DIGITS.sst count" {
  name = each(".sst", "7", "7.log", "7.sst.bak", "7.SST", "a7.sst", "+7.sst", "7_0.sst", "٧.sst")
  expect name_after([name]) == "000001.sst"
}

test "no new name is taken, or given twice" (numbers: List<u64>) {
  var numbering = Numbering(), taken = Set<Text>()
  for number in numbers {
    name = "{"{number}".pad_start(6, '0')}.sst"
    taken.add(name)
    numbering.avoid(name)
  }

  for _ in 0..20 {
    name = numbering.next_name()
    expect not taken.has(name)
    taken.add(name)
  }
}
