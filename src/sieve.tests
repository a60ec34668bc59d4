import random
import ./helpers { pack }

// A track with a pair in every fourth frame. Its pitches come again after `period` of those, and
// each may be a frame late.
fn tune(edit rng: random.Rng, track: Size, period: Int) -> List<(Int, u16)> {
  List.filled_by(400, n => (4 * n + rng.below(2), u16(1000 * track + n % period)))
}

fn section_of(track: Size, notes: [(Int, u16)]) -> Section {
  var windows = List.filled(25, List<Pair>())
  for (frame, pitches) in notes { windows[frame / 64].push(pack(pitches, 40, frame % 64)) }

  sections.of(track, windows)[0]
}

test "a section gets through with its threshold of votes, wherever they are" (
  seed: Int,
  threshold: Threshold,
) {
  var rng = random.new(seed), scratch = Scratch()
  period = rng.between(2, 300)
  tunes = List.filled_by(2, track => tune(edit rng, track, period))
  all = List.filled_by(2, track => section_of(track, tunes[track]))
  made = Sieve(all, all.map(folding.fold), [mesh, threshold])
  for position in -60..1596 by 7 {
    notes = tunes[1].filter(note => 0 <= note.0 - position < 63)
    heard = List.filled_by(threshold, n => {
      (frame, pitches) = notes[n % notes.size]
      pack(pitches, rng.between(36, 43), frame - position + rng.below(2))
    })

    expect made.suspects(heard, none, edit scratch) == [1]
    expect made.suspects(heard, 0, edit scratch) == [1]
    expect made.suspects(heard, 1, edit scratch).is_empty()
  }

  expect scratch.tally.all(cell => cell == 0)
}

test "too few votes don't get through, and more than a cell can count do" {
  all = [section_of(0, [(70, 5)])]
  var scratch = Scratch()
  made = Sieve(all, all.map(folding.fold), [20])
  for count in [0, 19, 20, 256, 512] {
    expect made.suspects(List.filled(count, pack(5, 40, 3)), none, edit scratch).is_empty()
      == (count < 20)
  }
}

test "many copies of a track all get through" {
  all = List.filled_by(each(3, 200), track => section_of(track, [(7 * track, 5)]))
  var scratch = Scratch()
  made = Sieve(all, all.map(folding.fold), List.filled(all.size, mesh))
  expect made.suspects(List.filled(mesh, pack(5, 40, 3)), none, edit scratch).size == all.size
}

// A piece that's folded as far back as it can go lies next to the section before its own.
test "leaving out the section that's on air loses no vote of its neighbor's" {
  phrase = List.filled_by(8, n => (4 * n, u16(n)))
  notes = phrase + [(256, u16(99))] + phrase.map(note => (note.0 + 448, note.1))
  all = List.filled_by(2, track => section_of(track, notes))
  made = Sieve(all, all.map(folding.fold), [mesh, mesh])
  var scratch = Scratch()
  for frame in 0..64 {
    expect made.suspects(List.filled(mesh, pack(99, 40, frame)), 0, edit scratch) == [1]
  }
}
