type Small = u8 where it <= 7

test "it agrees with a search of every range deletion" (
  drawn: List<(Small, Small, Small)>,
  retained: List<Small>,
  keys: List<Small>,
) {
  ranges = drawn
    .map(((a, b, version)) => RangeDeletion { start: [min(a, b)], end: [max(a, b) + 1], version })
    .sorted()
  snapshots = Snapshots(retained.map(version => Version(version)))
  var coverage = Coverage(ranges)
  for key in keys.sorted() {
    coverage.advance_to([key])
    for version in u64(0)..=7 {
      newer = ranges.filter(range => range.covers([key]) and range.version > version)
      hider = coverage.hider_of(version, snapshots).map(position => ranges[position])
      if newer.map(range => range.version).min() is some(oldest) {
        reader = retained.filter(snapshot => snapshot >= oldest).min() else 7
        expect hider
          == newer.filter(range => range.version <= reader).sorted_by(r => r.version).last()
      } else {
        expect hider is none
      }
    }
  }
}
