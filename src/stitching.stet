// Joins the chunks' partial runs as they come, and chooses among them as soon as later chunks can't
// change them. So it only holds the sightings since the last long break in the music.
import ./choice
import ./plays { Chosen }
import ./quorums { Track }
import ./runs { Run }

// The chunks so far reach to frame `end`. `waiting` has the partial runs that may still affect each
// other or a later one, and `kept` is how many the last look at them left. The rest are `settled`,
// and their winners are `chosen`, along with the runners-up and the spares.
pub type Stitcher {
  pub readonly tracks: List<Track>,
  max_gap: Size,
  longest: Size,
  end: Size = 0,
  waiting: List<Run> = [],
  kept: Size = 0,
  settled: ProofOnly<List<Run>> = proof_only([]),
  chosen: List<Chosen> = [],
}
  // A settled run is too far from any that's waiting, or still to come, to join it or compete with
  // it.
  claim every run in @settled { is_clear_of(run, horizon(@end, @longest), @max_gap) }
  claim every run in @settled {
    every part in @waiting { is_clear_of(run, part.first(), @max_gap) }
  }
  claim every each in @chosen { has_its_votes(each, @tracks) }

pub fn Stitcher.new(take tracks: List<Track>, max_gap: Size) -> Stitcher {
  Stitcher { longest: tracks.max_by(track => track.frames)?.frames else 0, tracks, max_gap }
}

// A run from a chunk after frame `end` may reach back, but no further than its track is long.
fn horizon(end: Size, longest: Size) -> Int { end - longest - 1 }

spec fn is_clear_of(run: Run, frame: Int, max_gap: Int) -> Bool {
  frame - run.last() > max_gap and frame - run.last() > choice.independent_frames
}

pub spec fn has_its_votes(run: Chosen, tracks: [Track]) -> Bool {
  tracks.get(run.clearest.candidate.track) is some(track)
    and run.votes >= quorums.votes_needed(track)
}

// Takes the partial runs of the next chunk, which ends at frame `end`.
pub fn Stitcher.add(edit self, take parts: List<Run>, end: Size) {
  require end >= @end, parts.all(part => part.first() >= horizon(@end, @longest))

  // No partial run is lost or taken twice.
  claim is_permutation(@settled + @waiting, old @settled + old @waiting + old parts)

  @waiting.append(parts)
  @end = end

  // If the music never stops, this keeps the same runs from being sorted again for every chunk.
  if @waiting.size <= 2 * @kept { return }

  batch = take_settled(edit @waiting, horizon(end, @longest), @max_gap)
  @kept = @waiting.size
  @settled = proof_only(@settled + batch)
  @chosen.append(choose(batch, @tracks, @max_gap))
}

// Removes the runs before the last long silence that's short of frame `limit`.
fn take_settled(edit waiting: List<Run>, limit: Int, max_gap: Size) -> List<Run> {
  claim is_permutation(result + waiting, old waiting)
  claim every run in result { is_clear_of(run, limit, max_gap) }
  claim every run in result {
    every part in waiting { is_clear_of(run, part.first(), max_gap) }
  }

  apart = max(max_gap, choice.independent_frames)
  waiting.sort_by_int(part => part.first())
  var settled = 0, last = 0
  for at, part in waiting {
    invariant settled <= at and every run in waiting[..at] { run.last() <= last }

    // The parts are in order of their starts, so to be clear of the next is to be clear of them
    // all.
    invariant every run in waiting[..settled] {
      is_clear_of(run, limit, max_gap)
        and (settled == waiting.size or is_clear_of(run, waiting[settled].first(), max_gap))
    }

    last = max(last, part.last())
    if last + apart < min(waiting.get(at + 1)?.first() else limit, limit) { settled = at + 1 }
  }

  rest = waiting.split_off(settled)
  replace(edit waiting, rest)
}

fn choose(take parts: List<Run>, tracks: [Track], max_gap: Size) -> List<Chosen> {
  claim every each in result { has_its_votes(each, tracks) }

  all = runs.join(parts, max_gap)
  winners = choice.winners(all, tracks, max_gap)
  runners_up = choice.runners_up(all, winners, tracks)
  (other_parts, repeats) = choice.spares(all, winners, tracks)
  prove every run in winners + runners_up + other_parts + repeats {
    tracks.get(run.candidate().track) is some(track)
      and runs.vote_total(run) >= quorums.votes_needed(track)
  } by {
    quorums.quorum_is_in_total(run, tracks)
  }

  winners.map(run => Chosen.of(run, :winner))
    + runners_up.map(run => Chosen.of(run, :runner_up))
    + other_parts.map(run => Chosen.of(run, :other_part))
    + repeats.map(run => Chosen.of(run, :repeat))
}

// Returns the runs that are winners, runners-up or spares, by track and then by origin.
pub fn Stitcher.finish(take self) -> List<Chosen> {
  claim every each in result { has_its_votes(each, old @tracks) }

  all = @chosen + choose(@waiting, @tracks, @max_gap)
  all.sorted_by(run => (run.clearest.candidate, run.first))
}
