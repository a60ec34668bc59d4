// Times in a recording, as people write them: H:MM:SS.mmm from its start. Hours go past 24.
import ./wav { sample_rate }

const samples_per_ms = sample_rate / 1000

pub fn samples_in(duration: Duration) -> Int { duration.ms() * samples_per_ms }

// Rounds down to a millisecond.
pub fn format(sample: Size) -> Text {
  ms = sample / samples_per_ms
  (minutes, seconds) = (ms / 60_000 % 60, ms / 1000 % 60)
  "{ms / 3_600_000}:{minutes.zero_pad(2)}:{seconds.zero_pad(2)}.{(ms % 1000).zero_pad(3)}"
}

// Returns the sample at a time. The fraction is optional, and has up to three digits.
pub fn parse(text: Str) -> Size? {
  (whole, fraction) = text.cut('.')
  digits = fraction else "0"
  [hours, minutes, seconds] = whole.split(':').list() else return none
  if digits.is_empty() or digits.size > 3 { return none }

  all_minutes = 60 * i128(try hours.parse_digits(10)) + try parse_sixtieths(minutes)
  all_seconds = 60 * all_minutes + try parse_sixtieths(seconds)
  ms = 1000 * all_seconds + try digits.pad_end(3, '0').parse_digits(10)
  Size.of(ms * samples_per_ms)
}

fn parse_sixtieths(text: Str) -> Int? {
  if text.size == 2 { text.parse_digits_max(10, 59) } else { none }
}

test parse {
  "0:00:00"                   => 0
  "167:59:59.5"               => 4_838_396_000
  "0:00:01.025"               => 8200
  "0:60:00"                   => none
  "0:0:00"                    => none
  "1:00"                      => none
  "-1:00:00"                  => none
  "0:00:00."                  => none
  "0:00:00.1234"              => none
  "9223372036854775807:00:00" => none
}

expect format(4_838_396_007) == "167:59:59.500"

test "a time reads back, to the millisecond" (sample: Size) {
  expect parse(format(sample)) == sample - sample % 8
}
