import random
import ./helpers { jingle, pack, peaks_of, second }

// A pair as it's drawn, before it's put in a window.
data Note { frame: Int, pitches: u16, gap: Size }

fn windows_of(notes: [Note], frames: Size) -> List<List<Pair>> {
  var out = List.filled(frames.ceil_div(64), List<Pair>())
  for note in notes {
    out[note.frame / 64].push(pack(note.pitches, note.gap, note.frame % 64))
  }

  out
}

// A song whose phrases come again, a frame early or late. It has `voices` pairs in every fourth
// frame, so its quorum is from 16 to 50. With few `kinds` of pitches, chance votes are many.
fn any_song(edit rng: random.Rng, frames: Size, kinds: Int) -> List<Note> {
  (voices, length) = (rng.between(1, 5), rng.between(10, 150))
  phrases = List.filled_by(3, _ => List.filled_by(length * voices, n => {
    (u16(8 * rng.below(kinds) + n % voices), rng.between(40, 47))
  }))

  var notes = List<Note>()
  for start in 0..frames / 4 by length {
    for n, (pitches, gap) in phrases[rng.below(3)] {
      frame = 4 * (start + n / voices) + rng.below(2)
      if frame < frames { notes.push(Note { frame, pitches, gap }) }
    }
  }

  notes
}

// Returns `count` pairs that vote for one candidate, with the window at frame `position` of a song.
// They favor the window's edges, where a piece or a section may end.
fn votes_for(edit rng: random.Rng, song: [Note], position: Int, count: Int) -> List<Pair> {
  near = song.filter(note => -1 <= note.frame - position < 64)
  if near.is_empty() { return [] }
  List.filled_by(count, _ => {
    note = near[[0, near.size - 1, rng.below(near.size), rng.below(near.size)][rng.below(4)]]
    frame = (note.frame - position + rng.below(2)).clamp(0, 63)
    pack(note.pitches, note.gap + rng.between(-1, 1), frame)
  })
}

// Expects the window to have all that matters of a count of every section.
fn open_and_compare(edit counter: Counter, index: Index, heard: [Pair]) -> Size {
  var tally = Tally(), all = List<Sighting>()
  for section in index.sections { tally.count(section, heard, 7, edit all) }
  winner = all.max_by(each => each.votes) else return 0
  seeds = all.filter(each => {
    2 * each.votes >= index.tracks[each.candidate.track].quorum()
      and not each.is_outvoted_by(winner)
  })

  window = counter.open(index, 7, heard.list())
  expect window.sightings.filter(each => index.is_seed(each)) == seeds
  if winner.votes >= 24 { expect window.winner == winner }
  seeds.size
}

test "a window has every seed and its winner, even with no vote to spare" (seed: Int) {
  var rng = random.new(seed), counter = Counter()
  kinds = [40, 400, 8000][rng.below(3)]

  // The last track has two sections.
  lengths =
    List.filled_by(rng.between(1, 8), _ => rng.between(70, 3000)) + [rng.between(16_300, 17_000)]
  songs = lengths.map(frames => any_song(edit rng, frames, kinds))
  index =
    Index(List.filled_by(songs.size, n => Print(n, lengths[n], windows_of(songs[n], lengths[n]))))
  var seeds = 0
  for _ in 0..60 {
    var heard = List.filled_by(
      rng.below(2) * rng.below(300),
      _ => pack(u16(rng.below(8 * kinds)), 44, rng.below(64)),
    )
    for _ in 0..rng.between(1, 3) {
      n = rng.below(songs.size)
      edges = [-40, lengths[n] - 20, 256 * rng.below(lengths[n] / 256 + 1) - 64, 16_256]
      position = if rng.chance(0.5) {
        rng.below(lengths[n])
      } else {
        edges[rng.below(4)] + rng.between(-2, 2)
      }

      count = [index.seed_votes[n], index.seed_votes[n], 24, 300][rng.below(4)]
      heard.append(votes_for(edit rng, songs[n], position, count))
    }

    seeds += open_and_compare(edit counter, index, heard)
  }

  expect seeds > 0
}

fn pairs_in(samples: [i16], source: pairs.Source) -> List<List<Pair>> {
  frames = samples.size.ceil_div(256)
  pairs.by_window(peaks_of(samples, 0, frames), 0, frames, source)
}

// Folding would lose a vote otherwise.
test "a track never has one key in two frames that vote together" {
  // A tone that stops and starts makes peaks of one pitch as near together as they can be.
  period = each(0, 256, 384, 512, 640, 768)
  samples = if period == 0 {
    jingle(1, 10 * second)
  } else {
    List.filled_by(4 * second, i => if i % period < period / 2 {
      [i16(0), 9000, 0, -9000][i % 4]
    } else {
      i16(0)
    })
  }

  section = sections.of(0, pairs_in(samples, :track))[0]
  for key in 1..section.starts.size {
    frames = section.frames[section.starts[key - 1]..section.starts[key]].sorted()
    for at in 1..frames.size { expect frames[at] - frames[at - 1] >= 3 }
  }
}
