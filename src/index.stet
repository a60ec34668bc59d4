// Says which candidates a window of the recording has, while counting as few votes as it can.
//
// Most sightings are chance, and make no difference to the log. The only ones that can are a
// window's winner by a landslide, and those in a run that has a quorum. A quorum is in two windows,
// so one of them has half of it, and that sighting is a *seed*. The sieve finds the sections with
// winners and seeds at once. Any other section is only counted if a run is followed into the
// window.
import ./folding { Folded }
import ./pairs { Pair, window_frames }
import ./quorums { Track }
import ./runs { Run }
import ./sections { Section }
import ./sieve { Sieve }
import ./votes { Candidate, Sighting, Tally }

// The fingerprints of a track.
pub type Print { pub readonly track: Track, sections: List<Section>, folded: List<Folded> }

// `windows` has the pairs of each window of the track that has this `number`.
pub fn Print.new(number: Size, frames: Size, take windows: List<List<Pair>>) -> Print {
  track = Track { frames, pairs: windows.sum(window => window.size) }
  parts = sections.of(number, windows)
  Print { track, folded: parts.map(folding.fold), sections: parts }
}

// `first_sections` says where each track's sections begin, and `seed_votes` how many votes its
// seeds have.
pub type Index {
  pub readonly tracks: List<Track>,
  seed_votes: List<Int>,
  first_sections: List<Size>,
  sections: List<Section>,
  sieve: Sieve,
}
  claim @seed_votes.size == @tracks.size
  claim every n, track in @tracks { 2 * @seed_votes[n] <= quorums.votes_needed(track) + 1 }

// If `is_keen`, a short track's seeds need fewer votes. That changes no play, but gives more leads.
pub fn Index.new(take prints: List<Print>, is_keen: Bool = false) -> Index {
  tracks = prints.map(print => print.track)
  var all = List<Section>(), folded = List<Folded>(), first_sections: List<Size> = [0]
  for print in take prints {
    all.append(print.sections)
    folded.append(print.folded)
    first_sections.push(all.size)
  }

  seed_votes =
    tracks.map(track => track.quorum().ceil_div(if is_keen and track.is_short() { 3 } else { 2 }))
  thresholds = all.map(section => threshold(seed_votes[section.track]))
  Index { sieve: Sieve(all, folded, thresholds), tracks, seed_votes, first_sections, sections: all }
}

// How many votes it takes for a sighting to be a seed, or else to win by a landslide.
fn threshold(seed_votes: Int) -> sieve.Threshold {
  sieve.Threshold(min(seed_votes, votes.fewest_for_a_landslide))
}

// So to follow only the seeds leaves out no run that could be a play.
pub proof fn a_quorum_has_a_seed(run: Run, index: Index) {
  require quorums.is_quorate(run, index.tracks)
  claim run.sightings.any(each => index.is_seed(each))
}

pub fn Index.is_seed(self, sighting: Sighting) -> Bool {
  sighting.votes >= @seed_votes[sighting.candidate.track]
}

// Returns the section that has a candidate's votes in a window, unless its track isn't on by then
// or is over.
pub fn Index.section_of(self, candidate: Candidate, window: Size) -> Size? {
  for n in @first_sections[candidate.track]..@first_sections[candidate.track + 1] {
    if @sections[n].counts(window * window_frames - candidate.origin) { return n }
  }

  none
}

// `sightings` has those that aren't outvoted, of the sections that have been `counted`. They go
// by track, with the latest origin first.
pub type Window {
  pub readonly number: Size,
  heard: List<Pair>,
  counted: List<Size>,
  winner: Sighting?,
  pub readonly sightings: List<Sighting> = [],
}
  claim every each in @sightings { each.window == @number }

// What a thread needs to count windows. `on_air` is a guess that saves time and changes no answer.
pub type Counter {
  scratch: sieve.Scratch = sieve.Scratch(),
  tally: Tally = Tally(),
  found: List<Sighting> = [],
  on_air: Size? = none,
}

pub fn Counter.new() -> Counter { Counter {} }

// Returns a window with all of its seeds.
pub fn Counter.open(edit self, index: Index, number: Size, take heard: List<Pair>) -> Window {
  claim result.number == number

  var counted = index.sieve.suspects(heard, @on_air, edit @scratch)
  if @on_air is some(section) {
    counted.insert(counted.partition_point(n => n < section), section)
  }

  // A tie goes by the order of the sections.
  @found.clear()
  for section in counted {
    @tally.count(index.sections[section], heard, number, edit @found)
  }

  var window = Window { number, heard, counted, winner: @found.max_by(each => each.votes) }
  window.sightings = window.not_outvoted(edit @found)
  @on_air = if window.winner is some(winner) and 2 * winner.votes >= sieve.mesh {
    index.section_of(winner.candidate, number)
  } else {
    none
  }

  window
}

simd fn Window.not_outvoted(self, edit found: List<Sighting>) -> List<Sighting> {
  if @winner is some(winner) { found.retain(each => not each.is_outvoted_by(winner)) }
  found.list()
}

// Takes a sighting's votes, so that it's no longer a seed.
pub fn Window.take_sighting(edit self, at: Size) -> Sighting {
  claim result == (old @sightings)[at] and @number == old @number

  replace(edit @sightings[at], Sighting { ..@sightings[at], votes: 0 })
}

// Returns where a candidate's sighting is, or would be.
pub fn Window.position_of(self, candidate: Candidate) -> Size {
  @sightings.partition_point(each => {
    Candidate { track, origin } = each.candidate
    (track < candidate.track) | ((track == candidate.track) & (origin > candidate.origin))
  })
}

// Adds a section's sightings to a window, unless it has them.
pub fn Counter.include(edit self, index: Index, section: Size, edit window: Window) {
  claim window.number == old window.number

  if window.counted.has(section) { return }

  window.counted.push(section)
  @found.clear()
  @tally.count(index.sections[section], window.heard, window.number, edit @found)
  limit = threshold(index.seed_votes[index.sections[section].track])
  if @found.any(each => each.votes >= limit) { panic("the sieve missed a strong sighting") }

  more = window.not_outvoted(edit @found)
  if more.first() is some(first) {
    at = window.position_of(first.candidate)
    window.sightings.replace_range(at, at, more)
  }
}
