fn span(start: Int, end: Int) -> Span { Span { start, end } }

test "spans that only touch have no overlap, and don't meet" {
  expect [9, 10, 11].map(start => span(0, 10).overlap(span(start, 20))) == [1, 0, -1]
  expect [9, 10, 11].map(start => span(0, 10).meets(span(start, 20))) == [true, false, false]
}

test "spans mostly coincide if over half of the shorter is in the longer, in either order" {
  (long, short) = (span(0, 100), span(94, 104))
  expect short.is_mostly_in(long) and not long.is_mostly_in(short)
  expect mostly_coincide(long, short) and mostly_coincide(short, long)
  expect not mostly_coincide(long, span(95, 105))
}

test "a span has a middle that's at its start, but not one that's at its end" {
  expect span(5, 6).has_middle_of(span(0, 10)) and not span(0, 5).has_middle_of(span(0, 10))
}

test "a timeline leaves out no span that meets another or ends at its start" (
  drawn: List<(u8, u8)>,
  start: u8,
  size: u8,
) {
  all = drawn.sorted().map(each => span(each.0, Int(each.0) + each.1))
  wanted = span(start, Int(start) + size + 1)
  (from, to) = Timeline(all).near(wanted)
  for at, other in all {
    if other.meets(wanted) or other.end == start { expect from <= at < to }
  }
}
