const names: List<Text> = ["a", "b, c"]

test "a plan may be in any order, and have other columns" {
  expect parse("note,track,time\r\nx,\"b, c\",0:00:02\r\n\r\ny,a, 0:00:01.5\r\n", names)
    == [Item { track: 0, time: 12_000 }, Item { track: 1, time: 16_000 }]
  expect parse("time,track\n", names).is_empty()
}

test "a mistake is reported with its line" {
  expect parse("", names) fails BadPlan { line: 1, message: "there's no \"time\" column" }
  expect parse("time,song\n", names) fails BadPlan {
    line: 1,
    message: "there's no \"track\" column",
  }

  expect parse("time,track\nnoon,a\n", names) fails BadPlan {
    line: 2,
    message: "\"noon\" isn't a time such as 25:03:00",
  }

  expect parse("time,track\n0:00:00,a\n0:00:00,z\n", names) fails BadPlan {
    line: 3,
    message: "\"z\" isn't in the library",
  }

  expect parse("time,track\n0:00:00\n", names) fails BadPlan { line: 2, .. }
}
