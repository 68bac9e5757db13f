import ./entries { latest }

fn put(version: Version) -> Event { Event { version, is_deletion: false } }
fn delete(version: Version) -> Event { Event { version, is_deletion: true } }

test "a value stays only if a snapshot or the latest state reads it" {
  expect judge([put(1), put(3), put(5), put(7)], Snapshots([3, 4]), false)
    == [:replaced, :read_by(3), :replaced, :read_by(latest)]
}

test "a deletion stays only while it hides a value that's kept" {
  timeline = [put(1), delete(3), delete(5)]
  expect judge(timeline, Snapshots([]), false) == [:replaced, :replaced, :hides_nothing]
  expect judge(timeline, Snapshots([2]), false) == [:read_by(2), :replaced, :hides_value(0)]
  expect judge(timeline, Snapshots([2, 3]), false) == [:read_by(2), :hides_value(0), :hides_nothing]
}

test "every deletion stays over an omitted file, but a dead value doesn't" {
  expect judge([put(1), delete(3), put(5), delete(7)], Snapshots([]), true)
    == [:replaced, :over_omitted, :replaced, :over_omitted]
}

test "ties, the ends of the range of versions, and no events" {
  expect judge([delete(4), put(4)], Snapshots([4]), false) == [:replaced, :read_by(4)]
  expect judge([put(0), put(latest)], Snapshots([0]), false) == [:read_by(0), :read_by(latest)]
  expect judge([], Snapshots([1]), true) == []
}
