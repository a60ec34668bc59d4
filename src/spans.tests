fn span(start: Int, end: Int) -> Span { Span { start, end } }

test "spans that only touch have no overlap, and don't meet" {
  expect [9, 10, 11].map(start => span(0, 10).overlap(span(start, 20))) == [1, 0, -1]
  expect [9, 10, 11].map(start => span(0, 10).meets(span(start, 20))) == [true, false, false]
}

test "spans mostly coincide if over half of the shorter is in the longer, in either order" {
  (long, short) = (span(0, 100), span(94, 104))
  expect short.is_mostly_in(long) and not long.is_mostly_in(short)
  expect mostly_coincide(long, short) and mostly_coincide(short, long)
  expect not mostly_coincide(long, span(95, 105))
}

test "a span has a middle that's at its start, but not one that's at its end" {
  expect span(5, 6).has_middle_of(span(0, 10)) and not span(0, 5).has_middle_of(span(0, 10))
}
