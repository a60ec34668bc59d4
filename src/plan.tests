const names: List<Text> = ["a", "b, c"]

test "a plan may be in any order, and have other columns" {
  expect parse("note,track,time\r\nx,\"b, c\",0:00:02\r\n\r\ny,a, 0:00:01.5\r\n", names)
    == [Item { wanted: :track(0), time: 12_000 }, Item { wanted: :track(1), time: 16_000 }]
  expect parse("time,track\n", names).is_empty()
}

test "a mistake is reported with its line" {
  expect parse("", names) fails BadPlan { line: 1, message: "there's no \"time\" column" }
  expect parse("time,song\n", names) fails BadPlan {
    line: 1,
    message: "there's no \"track\" column",
  }

  expect parse("time,track\nnoon,a\n", names) fails BadPlan {
    line: 2,
    message: "\"noon\" isn't a time such as 25:03:00",
  }

  expect parse("time,track\n0:00:00,a\n0:00:00,z\n", names) fails BadPlan {
    line: 3,
    message: "\"z\" isn't in the library",
  }

  expect parse("time,track\n0:00:00\n", names) fails BadPlan { line: 2, .. }
}

fn read_as(name: Str) -> Wanted {
  parse("time,track\n0:00:00,{name}\n", ["jingle-1", "jingle-2", "né", "x*", "x*y", "xz"])[0].wanted
}

test "a star at the end stands for the rest of a name, or for nothing" {
  prefix = each("jingle-", "jingle-1", "né", "x*", "")
  expect read_as("{prefix}*") == :starred(prefix)
}

test "a track's own name means that track, star or no star" {
  expect read_as("x*") == :track(3) and read_as("x*y") == :track(4)
}

test "a starred item that fits no track is refused, and a star elsewhere is just a character" {
  name = each("promo-*", "Jingle-*", "ingle-*", "jingle-12*", "*-1", "j*1", "j**", "**", "j* ", "")
  expect read_as(name) fails BadPlan(bad)
    and bad == BadPlan { line: 2, message: "\"{name}\" isn't in the library" }
}
