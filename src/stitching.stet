// Joins the chunks' partial runs as they come, and chooses the plays as soon as later chunks can't
// change them. So a week's sightings are never all in memory.
import ./choice { Track }
import ./plays { Chosen }
import ./runs { Run }

// `waiting` has the partial runs that may still affect each other or a later one. `kept` is how
// many the last look at them left.
pub type Stitcher {
  tracks: List<Track>,
  max_gap: Size,
  longest: Size,
  waiting: List<Run> = [],
  kept: Size = 0,
  chosen: List<Chosen> = [],
}

pub fn Stitcher.new(take tracks: List<Track>, max_gap: Size) -> Stitcher {
  Stitcher { longest: tracks.max_by(track => track.frames)?.frames else 0, tracks, max_gap }
}

// Takes the partial runs of the next chunk, which ends at frame `end`.
pub fn Stitcher.add(edit self, take parts: List<Run>, end: Size) {
  @waiting.append(parts)

  // If the music never stops, this keeps the same runs from being sorted again for every chunk.
  if @waiting.size <= 2 * @kept { return }

  // A later chunk's run may reach back, but no further than its track is long.
  (horizon, apart) = (end - @longest - 1, max(@max_gap, choice.independent_frames))
  @waiting.sort_by_int(part => part.first())
  var settled = 0, last = 0
  for at, part in @waiting {
    last = max(last, part.last())
    if last + apart < min(@waiting.get(at + 1)?.first() else horizon, horizon) { settled = at + 1 }
  }

  rest = @waiting.split_off(settled)
  @choose()
  (@kept, @waiting) = (rest.size, rest)
}

fn Stitcher.choose(edit self) {
  whole = runs.join(@waiting.take(), @max_gap)
  @chosen.append(choice.plays(whole, @tracks, @max_gap).map(Chosen.of))
}

// Returns the runs that are plays, by track and then by origin.
pub fn Stitcher.finish(take self) -> List<Chosen> {
  @choose()
  @chosen.sorted_by(run => (run.clearest.candidate, run.first))
}
