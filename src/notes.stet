// A song in a track's key and tempo plays some of its notes at the right times by chance. Those win
// votes, and match the waveform too. But it lacks the other notes, and a real play has them all,
// since noise or a voice only adds sound. So this listens for each of the track's notes.
import cores
import math { tau }
import ./libraries { Library }
import ./peaks
import ./plays { Play }
import ./quorums
import ./spectrum { hop }
import ./wav { Audio, sample_rate }
import ./waveform { faintest_gain }

// Drops the plays that are just other songs with some of their tracks' notes.
pub fn without_strangers(all: [Play], air: Audio, library: Library, patience: Int) -> List<Play> {
  claim if succeeds {
    every play in result { all.has(play) }
  }

  is_real = cores.map(all, play => {
    not is_in_doubt(play) or are_there(play, air, library.as_aired(play), patience)
  })

  List.filled_by(all.size, at => at).filter(at => is_real[at]).map(at => all[at])
}

// Chance doesn't give three quorums and six more votes for each second, so a play that has those
// needs no closer look.
fn is_in_doubt(play: Play) -> Bool {
  play.votes < 3 * quorums.quorum + 6 * (play.end - play.start) / sample_rate
}

// Says whether a play has its track's notes. It may have a gap of up to `patience` samples. `track`
// has to be at the play's pace.
fn are_there(play: Play, air: Audio, track: Audio, patience: Int) -> Bool {
  are_enough(heard(play, air, track), patience)
}

// One of a track's peaks, which was due at sample `at` of the recording.
data Note { at: Int, is_missing: Bool }

// A real play may seem to lack one note in this many.
const notes_per_loss = 12

// Chance doesn't give this many in a row, so they show a real play however many gaps it has.
const sure_streak = 80

// With less than this beside a gap, there's too little to go by.
const shortest_rest = 2 * sample_rate

fn are_enough(all: [Note], patience: Int) -> Bool {
  if all.split_where(note => note.is_missing).any(streak => streak.size >= sure_streak) {
    return true
  }

  (from, to) = gap_in(all)
  gap = time_for(all[from..to])
  is_gap = gap <= patience and time_for(all) - gap >= shortest_rest
  rest = if is_gap { all[..from].list() + all[to..].list() } else { all.list() }
  notes_per_loss * rest.count(note => note.is_missing) <= rest.size
}

fn time_for(all: [Note]) -> Int {
  if all.is_empty() { 0 } else { all[all.size - 1].at - all[0].at }
}

// Returns the stretch of notes that's most like a gap, from one up to another. Whatever fills a gap
// has some of the pitches too, so it's enough that over two in five are missing.
fn gap_in(all: [Note]) -> (Size, Size) {
  var gap: (Size, Size) = (0, 0), best = 0, from: Size = 0, total = 0
  for at, note in all {
    total += if note.is_missing { 3 } else { -2 }
    if total <= 0 { (from, total) = (at + 1, 0) }
    if total > best { (gap, best) = ((from, at + 1), total) }
  }

  gap
}

// At a note, the air has `gain` times as much of its pitch as the track has.
data Level { at: Int, bin: Int, gain: F64 }

// A peak that's this many times weaker than the strongest may be just a file's hiss.
const faintest: F32 = 30.0

fn heard(play: Play, air: Audio, track: Audio) -> List<Note> {
  found = peaks.of(track, (play.start - play.origin) / hop, (play.end - play.origin) / hop)
  strongest = found.max_by(peak => peak.strength) else return []
  drift = play.full_end - play.origin - track.size
  levels = found.filter(peak => faintest * peak.strength >= strongest.strength).map(peak => {
    (from, bin) = (peak.frame * hop, Int(peak.bin))
    at = play.origin + from + drift * from / track.size
    known = magnitude(track.read(from, from + frame_size), bin)
    Level { at, bin, gain: magnitude(air.read(at, at + frame_size), bin) / (known + 1.0) }
  })

  usual = Map.of(Set.of(levels.map(each => each.bin)).keys(), bin => (bin, usual_gain(bin, levels)))
  levels.map(each => Note { at: each.at, is_missing: each.gain < faintest_gain * usual[each.bin] })
}

// A filter or an echo gives each pitch its own gain. So a note is compared with the louder of those
// that are within a tenth of its pitch. An echo's notches are narrower than that, so a pitch that's
// played often is held to no more than its own loudest.
fn usual_gain(bin: Int, all: [Level]) -> F64 {
  near = all.filter(each => 10 * (each.bin - bin).abs() <= bin).sorted_by(each => each.gain)
  (usual, same) = (near[5 * near.size / 6].gain, near.filter(each => each.bin == bin))
  if same.size >= 4 { min(usual, same[same.size - 1].gain) } else { usual }
}

const frame_size = 2 * hop
const cosines: List<F64> = List.filled_by(frame_size, n => (tau * F64(n) / F64(frame_size)).cos())

// Returns one bin of a frame's spectrum.
fn magnitude(frame: [i16], bin: Int) -> F64 {
  var re = 0.0, im = 0.0
  for n, sample in frame {
    tapered = F64(sample) * (1.0 - cosines[n])
    re += tapered * cosines[n * bin % frame_size]
    im += tapered * cosines[(n * bin + frame_size / 4) % frame_size]
  }

  (re * re + im * im).sqrt()
}
