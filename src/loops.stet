// A loop is a track that's one turn over and over, to the sample. If its turns go on for longer
// than it does, neither votes nor waveform can show where one play ends and the next starts. So
// while they go on in step with no break, its plays are laid end to end from where the first
// starts. `riffs` does less for more kinds of track, and says why both are needed.
import cores
import ./counting
import ./drift { View }
import ./index { Index }
import ./libraries { Library }
import ./pairs { window_frames }
import ./plays { Chosen, Play, are_loggable }
import ./quorums { Track }
import ./runs
import ./spans { Span }
import ./spectrum { hop }
import ./speeds
import ./votes { Sighting }
import ./wav { Audio, sample_rate }
import ./waveform

// A shorter repeat than this is just a tone's.
pub const shortest_turn = sample_rate / 8

// The size of each loop's turn, by its track's number.
pub type Turns = Map<Size, Size>

// Returns the turn of each loop that has one of these runs.
pub fn turns_among(chosen: [Chosen], library: Library) -> Turns {
  numbers = Set.of(chosen.map(run => run.clearest.candidate.track)).keys()
  found = cores.map(numbers, n => turn_of(library.audio(n)).map(turn => (n, turn)))
  Map.of_pairs(found.filter_map(each => each))
}

// Returns the size of a track's turn, if it has two or more. The second may lack only the silence
// that was left off as padding.
fn turn_of(track: Audio) -> Size? {
  // Few tracks' openings ever come again, so it's quickest to look for that, a piece at a time.
  (opening, longest) = (track.read(0, min(sample_rate, track.size / 4)), 3 * track.size / 4)
  for from in shortest_turn..longest by piece_size {
    size = min(piece_size, longest - from)
    samples = track.read(from, from + size + opening.size)
    var at = 0
    while samples[at..size].find(opening[0]) is some(skipped) {
      at += skipped
      if samples[at..at + opening.size] == opening and is_turn(from + at, track) {
        return from + at
      }

      at += 1
    }
  }

  none
}

const piece_size = 8 * sample_rate

fn is_turn(turn: Size, track: Audio) -> Bool {
  rest = track.size - turn
  for piece in reverse 0..rest.ceil_div(piece_size) {
    (start, end) = (piece * piece_size, min((piece + 1) * piece_size, rest))
    if track.read(start, end) != track.read(start + turn, end + turn) { return false }
  }

  track.read(min(rest, turn), turn).all(wav.is_silent)
}

// Lays the plays of each loop that has `turns`, and keeps the other plays as they are.
pub fn with_plays_laid(
  all: [Play],
  turns: Turns,
  air: Audio,
  library: Library,
  known: Index,
  max_gap: Size,
) -> List<Play> {
  proved require all.is_sorted_by(play => play.start)
  proved require are_loggable(all, air.size)
  claim if succeeds { are_loggable(result, air.size) }

  by_loop = cores.map(turns.keys(), number => {
    (track, turn) = (library.audio(number), turns[number])
    Loop { number, tracks: known.tracks, track, turn, air, patience: max_gap * hop }.plays(
      all,
      (first, end) => counting.sightings(known, air, first, end, max_gap),
    )
  })

  prove every each in by_loop { are_loggable(each, air.size) }

  var out = all.filter(play => not turns.has(play.track))
  for each in by_loop { out.extend(each) }
  out
}

// The track with this `number` in a library of `tracks`, and the recording that it aired in. It may
// be lost under a voice for `patience` samples.
data Loop {
  number: Size,
  tracks: [Track],
  track: read Audio,
  turn: Size,
  air: read Audio,
  patience: Size,
} where turn > 0

const window_size = hop * window_frames

// Returns a loop's plays as they should be, given `all` the plays in order of their starts. `count`
// has to give the sightings in the windows from one up to another.
fn Loop.plays<E>(self, all: [Play], count: fn(Size, Size) -> List<Sighting> fails E) -> List<Play> {
  proved require are_loggable(all, @air.size)
  claim if succeeds { are_loggable(result, @air.size) }

  // Plays at another pace stay as they were measured.
  own = all.filter(play => @is_own(play))
  found = @bridged(@stretches(own, all.filter(play => not @is_own(play)), count))

  // Only clean turns can be counted. A play that goes on under a voice stays as it was measured.
  talked_over = own.filter(play => @goes_on(play, found))
  clean = found.filter(each => not talked_over.any(play => each.reaches_into(play)))
  var out =
    all.filter(play => play.track == @number and not (@is_own(play) and is_replaced(play, clean)))
  for at, stretch in clean {
    invariant are_loggable(out, @air.size)

    // A cut's edge can stray into the turns after it, but a whole play may fade into them.
    next = clean.get(at + 1)?.start() else @air.size
    is_fading = @is_whole(stretch) and stretch.end() - next >= sample_rate / 10
    limit = if is_fading { @air.size } else { min(next, @air.size) }
    speed = own.first_where(each => stretch.reaches_into(each))?.speed else 0
    for play in @lay(stretch, limit) {
      if own.first_where(each => has_same_place(each, play)) is some(same) {
        out.push(same)
      } else if @votes_for(play, count) is some(votes) {
        out.push(Play { ..play, votes, speed })
      }
    }
  }

  out
}

fn Loop.is_own(self, play: Play) -> Bool { play.track == @number and play.pace == speeds.own_pace }

fn has_same_place(a: Play, b: Play) -> Bool {
  a.span() == b.span() and a.origin == b.origin and a.full_end == b.full_end
}

// Turns that air clean and in step, at this `gain`. Places along them count from a turn that starts
// at sample `zero` of the recording. They go `from` one place `to` another, and the first play's
// origin is at `first`. `lags` has how far they'd drifted by each place.
data Stretch { zero: Int, first: Int, from: Int, to: Int, gain: F64, lags: List<(Int, Int)> }

fn Stretch.lag_at(self, place: Int) -> Int {
  @lags[max(@lags.partition_point(each => each.0 <= place) - 1, 0)].1
}

fn Stretch.aired_at(self, place: Int) -> Int { @zero + place + @lag_at(place) }
fn Stretch.start(self) -> Int { @aired_at(@from) }
fn Stretch.end(self) -> Int { @aired_at(@to) }
fn Stretch.span(self) -> Span { Span { start: @start(), end: @end() } }

// An edge may be off by this much.
const slack = sample_rate / 4

fn Stretch.reaches_into(self, play: Play) -> Bool { @span().overlap(play.span()) > slack }

// Says whether a measured play is just another account of the turns in some stretches.
fn is_replaced(play: Play, all: [Stretch]) -> Bool {
  met = all.filter(each => each.reaches_into(play))
  met.size > 1 or met.any(each => 2 * each.span().overlap(play.span()) >= play.span().size())
}

// Plays are a whole number of turns apart, even if padding was left off the track's last one.
fn Loop.stride(self) -> Size { @track.size.round_up(@turn) }

// Lays plays end to end along a stretch, up to sample `limit`. They have no votes yet.
fn Loop.lay(self, stretch: Stretch, limit: Int) -> List<Play> {
  // These plays never overlap.
  claim every j in 0..result.size {
    every i in 0..j { result[i].end <= result[j].start }
  }

  claim every play in result { play.end <= limit }

  var out = List<Play>(), free = 0
  for place in stretch.first..stretch.to by @stride() {
    invariant every each in out { each.end <= free }

    (origin, full_end) = (stretch.aired_at(place), stretch.aired_at(place + @track.size))
    start = max(stretch.aired_at(max(place, stretch.from)), free)
    end = min(stretch.aired_at(min(place + @track.size, stretch.to)), limit)
    if start < end {
      out.push(Play { track: @number, origin, full_end, start, end, votes: 0 })
      free = end
    }
  }

  out
}

// Counts the votes for a play that was laid, at whichever turn lines up best with the frames.
// Returns none if they'd be too few for any other play.
fn Loop.votes_for<E>(self, play: Play, count: fn(Size, Size) -> List<Sighting> fails E) -> Size? {
  claim if succeeds and result is some(votes) {
    votes >= if play.start == play.origin and play.end == play.full_end { 12 } else { 50 }
  }

  sightings = count(play.start / window_size, play.end.ceil_div(window_size)).filter(each => {
    each.candidate.track == @number and play.start <= each.middle() < play.end
  })

  quorate = runs.of(sightings, play.end / hop).filter(run => quorums.has_quorum(run, @tracks))
  best = try quorate.max_by(run => run.votes())
  proof quorums.quorum_is_in_total(best, @tracks)
  is_whole = play.start == play.origin and play.end == play.full_end
  if is_whole or best.votes() >= plays.votes_for_a_part { best.votes() } else { none }
}

// Joins the stretches on either side of a talk-over. Unless the loop is heard under it, a gap is a
// break if it's long, or if the turns on one side make whole plays by themselves.
fn Loop.bridged(self, all: [Stretch]) -> List<Stretch> {
  var out = List<Stretch>()
  for next in all {
    if edit out.last() is some(last) and @comes_back(last, next) {
      (gap, origin) = (next.start() - last.end(), last.end() - last.to)
      if @is_heard(origin, last.end(), next.start(), last.gain)
          or (gap <= @patience and not @is_whole(last) and not @is_whole(next)) {
        shift = (last.to + gap - next.from + @turn / 2).floor_div(@turn) * @turn
        lags = next.lags.map(((place, lag)) => (place + shift, lag + next.zero - last.zero - shift))
        last.lags = last.lags.filter(each => each.0 < lags[0].0) + lags
        last.to = next.to + shift
        continue
      }
    }

    out.push(next)
  }

  out
}

// Says whether a play goes on past a stretch's edge, under a voice. It doesn't if it just strays
// into other turns, or if the stretch makes whole plays by itself.
fn Loop.goes_on(self, play: Play, all: [Stretch]) -> Bool {
  [only] = all.filter(each => each.reaches_into(play)) else return false
  not @is_whole(only)
    and @is_in_step(play, only)
    and (@is_heard(play.origin, play.start, only.start(), only.gain)
      or @is_heard(play.origin, only.end(), play.end, only.gain))
}

fn Loop.is_whole(self, stretch: Stretch) -> Bool {
  over = (stretch.to - stretch.first - @track.size).floor_mod(@stride())
  stretch.from == stretch.first and over <= @stride() - @track.size + slack
}

fn Loop.is_in_step(self, play: Play, stretch: Stretch) -> Bool {
  place = play.origin - stretch.zero
  @is_whole_turns(place - stretch.lag_at(place), drift.allowance(@track.size))
}

// Turns that come back after a gap may have drifted. To allow for a slip too would join some that
// are only in step by chance.
fn Loop.comes_back(self, earlier: Stretch, later: Stretch) -> Bool {
  gap = later.start() - earlier.end()
  @is_whole_turns(gap - later.from + earlier.to, drift.most_drifted(gap.abs()) + 2)
}

fn Loop.is_whole_turns(self, size: Int, error: Int) -> Bool {
  (size + error).floor_mod(@turn) <= 2 * error
}

// Says whether the loop is on air for some samples, even under a voice, in step with `origin`.
fn Loop.is_heard(self, origin: Int, start: Int, end: Int, gain: F64) -> Bool {
  if end - start <= slack { return false }

  known = @track.read_looped(@turn, start - origin, end - origin)
  waveform.level(@air.read(start, end), known) / gain > waveform.faintest_gain
}

// Returns the stretches near a loop's `own` plays, in order. The votes are counted again, since the
// runs of one stretch can use up those of the next.
fn Loop.stretches<E>(
  self,
  own: [Play],
  others: [Play],
  count: fn(Size, Size) -> List<Sighting> fails E,
) -> List<Stretch> {
  var out = List<Stretch>(), window = 0
  for play in own {
    window = max(window, (play.origin - @track.size) / window_size)
    while window * window_size < min(play.full_end + @track.size, @air.size) {
      sightings = count(window, window + 1).filter(each => each.candidate.track == @number)
      if sightings.max_by(each => each.votes) is some(best) {
        for at in [window * window_size, window * window_size + window_size / 2] {
          is_known = out.last() is some(last) and last.end() > at + slack
          if not is_known
              and @stretch_at(at, best.candidate.origin * hop + hop / 2, others) is some(found) {
            out.push(found)
          }
        }
      }

      window = max(window + 1, (out.last()?.end() else 0) / window_size)
    }
  }

  out
}

// Returns the stretch that's on air for the second from sample `at`, if it's about in step with a
// play from `origin`.
fn Loop.stretch_at(self, at: Size, origin: Int, others: [Play]) -> Stretch? {
  // Another track may start or end with the same turns, and those are its own.
  var earliest = 0, latest = @air.size
  for other in others {
    if other.start < at + sample_rate and at < other.end { return none }
    if other.end == other.full_end and other.end <= at { earliest = max(earliest, other.end) }
    if other.start == other.origin and other.start > at { latest = min(latest, other.start) }
  }

  start = at - origin
  view = View { air: @air, track: @track, turn: @turn, origin, start, toward: :tail }
  on = try drift.clear_run(view, latest - at)
  behind = View { ..view, origin: origin + on.lags[0], start: start + sample_rate, toward: :head }
  back = try drift.clear_run(behind, at + sample_rate - earliest)
  var lags = List<(Int, Int)>()
  for n, lag in reverse back.lags { lags.push((start - n * sample_rate, on.lags[0] - lag)) }
  for n, lag in on.lags[1..] { lags.push((start + (n + 1) * sample_rate, lag)) }

  // As in any play, an edge that's too faint to be missed isn't a cut.
  (from, to) = (start + sample_rate - back.size, start + on.size)
  faint = F64(slack) * on.fitted.power
  turn_start = from - from.floor_mod(@turn)
  (lost, extra) = (@sound_in(turn_start, from), @sound_in(from, turn_start + @turn))
  first = if extra < lost and extra <= faint { turn_start + @turn } else { turn_start }
  last_end = to - 1 - (to - 1 - first).floor_mod(@stride()) + @track.size
  ends_whole = to < last_end <= to + 5 * sample_rate and @sound_in(to, last_end) <= faint
  Stretch {
    zero: origin,
    first,
    from: if min(lost, extra) <= faint { first } else { from },
    to: if ends_whole { last_end } else { to },
    gain: on.fitted.gain,
    lags,
  }
}

fn Loop.sound_in(self, from: Int, to: Int) -> F64 {
  F64(@track.read_looped(@turn, from, to).sum(each => Int(each) * each))
}
