import ./helpers { second }

// Each character is a note, and they come ten to the second. A dot is one that's missing.
fn is_real(notes: Str, patience: Int = 15 * second) -> Bool {
  all = List.filled_by(notes.size, n => Note { at: n * second / 10, is_missing: notes[n] == '.' })
  are_enough(all, patience)
}

fn there(count: Size) -> Text { "x".repeat(count) }
fn gap(count: Size) -> Text { ".".repeat(count) }

test "a play may lack one note in twelve, and no more" {
  expect is_real("{there(11)}.".repeat(20))
  expect not is_real("{there(10)}.".repeat(20))
}

test "one gap doesn't count, even if what fills it has some of the pitches" {
  expect is_real(there(20) + each("..", ".x").repeat(40) + there(20))
  expect not is_real(there(30) + gap(10) + there(30) + gap(10) + there(30))
}

test "a gap counts against a play if it's longer than a talk-over, or leaves under two seconds" {
  expect not is_real(there(20) + gap(80) + there(20), 7 * second)
  expect not is_real(there(8) + gap(20) + there(8))
}

test "eighty notes in a row show a play, however many gaps it has" {
  streak = each(79, 80)
  expect is_real(there(streak) + (gap(100) + there(20)).repeat(3)) == (streak == 80)
}

test "a play with no notes to go by isn't refused" { expect is_real("") }

test "a bin's magnitude is that of its own pitch, at any phase" {
  phase = each(0.0, 1.0, 2.5)
  tone = List.filled_by(frame_size, n => {
    i16(
      (1000.0 * (tau * 40.0 * F64(n) / F64(frame_size) + phase).sin()).to_int_clamped(-1000, 1000)
    )
  })

  expect magnitude(tone, 40).is_near(1000.0 * F64(hop), 500.0)
  expect magnitude(tone, 43) < 500.0
}
