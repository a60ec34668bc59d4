import math { tau }

fn range_of(text: Str) -> Text? { Range.read(text).map(range => format(range.most)) }

test range_of {
  "0"                       => "0.00"
  "2.5"                     => "2.50"
  ".25"                     => "0.25"
  "04.000"                  => "4.00"
  "3.999999999999999999999" => "4.00"
  "4.000000000000000000001" => none
  "5"                       => none
  "99999999999999999999"    => none
  "-1"                      => none
  "-0"                      => none
  "+1"                      => none
  "1e0"                     => none
  "nan"                     => none
  "2%"                      => none
  "2."                      => none
  "1.2.3"                   => none
  " 2"                      => none
  "."                       => none
  ""                        => none
}

expect format(from_hundredths(200)) == "2.00"
expect format(from_hundredths(-150)) == "-1.50"
expect format(from_hundredths(-1)) == "-0.01"
expect format(from_hundredths(-1) / 3) == "0.00"

test "a tone that's played at any pace is the same tone, sooner or later" (pace: Pace, start: i32) {
  turn = tau * each(110.0, 3400.0) / 8000.0
  heard = pace.play(start, Int(start) + 100, (from, to) => {
    List.filled_by(to - from, n => F32((turn * F64(from + n)).sin()))
  })

  expect heard.size == 100
  for n, sample in heard {
    place = (F64(start + n) * F64(one + pace.speed) + F64(pace.phase)) / F64(one)
    expect F64(sample).is_near((turn * place).sin(), 0.02)
  }
}
