fn play(track: Size, origin: Int, start: Size, end: Size) -> Play {
  Play { track, origin, full_end: origin + 9000, start, end, votes: 1 }
}

test "overlapping parts of one play become one" {
  expect without_doubles([play(0, 0, 3000, 9000), play(0, 0, 0, 5000)])
    == [Play { ..play(0, 0, 0, 9000), votes: 2 }]
}

test "another track, a replay and a part after a break stay apart" {
  first = play(1, 0, 0, 5000)
  other = each(play(0, 0, 3000, 9000), play(1, 2500, 2500, 9000), play(1, 0, 6000, 9000))
  expect without_doubles([other, first]) == [first, other]
}

test "of two plays of a track that mostly coincide, the stronger stays" {
  (first, second) = (play(0, 0, 0, 9000), play(0, 4000, 4000, 13_000))
  expect without_doubles([Play { ..first, votes: 5 }, second]) == [Play { ..first, votes: 5 }]
  expect without_doubles([first, Play { ..second, votes: 5 }]) == [Play { ..second, votes: 5 }]
}

test "a play that takes another's place is compared with the one before that" {
  (first, second) = (play(0, 0, 0, 9000), play(0, 6000, 6000, 15_000))
  inside = Play { ..play(0, 3000, 7000, 9000), votes: 5 }
  expect without_doubles([Play { ..first, votes: 9 }, second, inside])
    == [Play { ..first, votes: 9 }]
}

test "the parts of one play become one, even with an echo between them" {
  echo = play(0, 2000, 4000, 6000)
  second = Play { ..play(0, 0, each(4500, 5000), 9000), votes: 5 }
  expect without_doubles([play(0, 0, 0, 5000), echo, second])
    == [Play { ..play(0, 0, 0, 9000), votes: 6 }]
}
