// Finds a library's tracks in a recording, on all cores.
//
// Threads only share out the tracks, the chunks and the plays. Each of those is worked out from the
// audio alone and the results are put together in order, so the thread count can't change them.
import cores
import ./alike
import ./choice
import ./counting
import ./index { Index }
import ./libraries { Library }
import ./loops { Turns }
import ./notes
import ./overlaps
import ./pairs { window_frames }
import ./parts
import ./plays { Chosen, Play, are_loggable }
import ./quorums
import ./riffs
import ./shortlist
import ./spectrum { hop }
import ./speeds { Range }
import ./versions { Version }
import ./wav { Audio }

// The lengths are in samples. A chunk is rounded up to whole windows. With no `range`, speeds
// aren't measured.
pub data Settings { chunk: Size, talk_over: Size, range: Range? = none } where chunk > 0

// A talk-over can spoil the votes of a whole window on each side of it.
fn Settings.max_gap(self) -> Size { @talk_over.ceil_div(hop) + 2 * window_frames }

// Returns the plays in order of their starts. They can't depend on the time or on chance.
pub fn find_plays(library: Library, air: Audio, settings: Settings) -> List<Play>
    uses files, tasks {
  claim if succeeds {
    result.is_sorted_by(play => play.start) and plays.has_no_double(result)
  }

  claim if succeeds { are_loggable(result, air.size) }

  wide = if settings.range is some(range) and range.most > 0 { settings.range } else { none }
  known = Index(counting.fingerprints(library), is_keen: wide is not none)
  if wide is some(range) {
    others = counting.find_versions(library, known, air, range, settings.max_gap())
    found = plays_among(library, known, others, air, settings)
    if found.any(play => play.pace != speeds.own_pace) { return found }
  }

  // Other speeds can take votes from a track and then come to nothing, so this starts afresh.
  plays_among(library, known, [], air, Settings {
    ..settings,
    range: settings.range.map(_ => Range { most: 0 }),
  })
}

// Finds the plays of a library's tracks and of some `others`, which are numbered after them.
fn plays_among(
  library: Library,
  known: Index,
  others: [Version],
  air: Audio,
  settings: Settings,
) -> List<Play> {
  claim if succeeds {
    result.is_sorted_by(play => play.start) and plays.has_no_double(result)
  }

  claim if succeeds { are_loggable(result, air.size) }

  max_gap = settings.max_gap()
  every_run = counting.chosen_runs(library, known, others, air, settings.chunk, max_gap)
  turns = loops.turns_among(every_run, library)
  var chosen = shortlist.winners_and_runners_up(every_run, turns)
  var spares = shortlist.spares(every_run, known.tracks, turns)
  if settings.range is some(range) {
    (chosen, spares) = (timed(chosen, library, air, range), timed(spares, library, air, range))
  }

  patience = max_gap * hop
  found = measure_all(chosen.filter(run => run.role is :winner), library, air, patience)
    .sorted_by(play => play.start)
  rivals = measure_all(chosen.filter(run => run.role is :runner_up), library, air, patience)
  all = found + alike.overlooked(rivals, found, air, library)
  kept = alike.without_copies(all, air, library)
  settled =
    parts.with_parts_settled(kept, measure_all(spares, library, air, patience), turns, air, library)

  // A spare can show that another track's play was only a copy.
  real = plays.in_order(
    alike.without_copies(notes.without_strangers(settled, air, library, patience), air, library)
  )

  // Moving a cut or a loop's plays can change their order.
  trimmed = plays.in_order(overlaps.with_cuts_placed(real, air, library))
  placed = plays.in_order(riffs.with_plays_moved(trimmed, air, library))
  plays.in_order(loops.with_plays_laid(placed, turns, air, library, known, max_gap))
}

// Returns the runs with their speeds, by track and then by origin.
fn timed(chosen: [Chosen], library: Library, air: Audio, range: Range) -> List<Chosen> {
  proved require plays.have_votes(chosen)
  claim if succeeds { plays.have_votes(result) }

  all = cores.map(chosen, run => {
    run.timed(air, library.audio(run.clearest.candidate.track), range.most > 0)
  })

  versions.one_for_each_airing(all.sorted_by(run => (run.clearest.candidate, run.first)))
}

fn measure_all(chosen: [Chosen], library: Library, air: Audio, patience: Int) -> List<Play> {
  proved require plays.have_votes(chosen)
  claim if succeeds { are_loggable(result, air.size) }

  measured = cores.map(List.filled_by(chosen.size, at => at), at => {
    run = chosen[at]
    track = library.audio(run.clearest.candidate.track).at(run.pace)
    plays.measure(run, chosen.get(at + 1), air, track, patience)
  })

  prove every each in measured {
    if each is some(play) { play.is_loggable(air.size) }
  }

  measured.filter_map(play => play)
}
