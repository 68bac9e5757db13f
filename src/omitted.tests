type Letter = u8 where 'a' <= it <= 'h'

test "it agrees with a search of every range" (ends: List<(Letter, Letter)>) {
  given = ends.map(((a, b)) => KeyRange { first: [min(a, b)], last: [max(a, b)] })
  omitted = Omitted(given)
  for start in u8('a')..='h' {
    key: Key = [start]
    expect (omitted.holding(key) is not none)
      == given.any(range => range.first <= key <= range.last)
    for end in start + 1..='i' {
      deletion = RangeDeletion { start: key, end: [end], version: 1 }
      expect (omitted.beneath(deletion) is not none)
        == given.any(range => range.first[0] < end and start <= range.last[0])
    }
  }
}
