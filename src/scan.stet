// Finds a library's tracks in a recording, on all cores. This has the order of the steps, and each
// step's rule is in its own module.
//
// 1. Fingerprints. `spectrum` and `peaks` find where pitches start, `pairs` pairs those peaks, and
//    `sections` indexes each track's pairs.
// 2. Votes. `counting` gives the recording's chunks to threads. In each two-second *window*,
//    matches vote for a *candidate*, which is a track and a starting time. Nearly all votes are
//    chance, so `sieve` and `folding` first name the tracks that may have enough, and `votes`
//    counts just those. `index` says why that leaves out nothing that matters.
// 3. Runs. A candidate's votes in one window are a *sighting*, and a *seed* if they're half of what
//    `quorums` asks of a play. `chunks` follows each seed through the windows around it, and `runs`
//    joins those partial runs across chunks and talk-overs. `choice` picks the winners, runners-up
//    and spares. `stitching` does both as the chunks come.
// 4. Plays. For each run that `shortlist` keeps, `plays` and `waveform` compare samples to place it
//    exactly, and `drift` follows the recorder's clock out to its ends. `what_aired` and
//    `with_edges_placed`, below, then settle what votes can't.
//
// With a range of speeds, `leads` first looks for tracks at each of a ladder of them. `timing` or
// `onsets` finds a lead's exact speed, and `versions` lets the track compete for votes as it sounds
// at that speed. Each chosen run is then timed again, and compared with its track as it aired.
//
// Threads only share out the tracks, the chunks and the plays. Each of those is worked out from the
// audio alone and the results are put together in order, so the thread count can't change them.
import cores
import ./alike
import ./counting
import ./index { Index }
import ./libraries { Library }
import ./loops { Turns }
import ./notes
import ./overlaps
import ./pairs { window_frames }
import ./parts
import ./plays { Chosen, Play, are_loggable }
import ./quorums { Track }
import ./riffs
import ./shortlist
import ./spectrum { hop }
import ./speeds { Range }
import ./versions { Version }
import ./wav { Audio }

// The lengths are in samples. A chunk is rounded up to whole windows. With no `range`, speeds
// aren't measured.
pub data Settings { chunk: Size, talk_over: Size, range: Range? = none } where chunk > 0

// A talk-over can spoil the votes of a whole window on each side of it.
fn Settings.max_gap(self) -> Size { @talk_over.ceil_div(hop) + 2 * window_frames }

// For how many samples a track may be lost under a voice.
fn Settings.patience(self) -> Int { @max_gap() * hop }

// Returns the plays in order of their starts, for `log` and `pairing` to check against the plan.
// They can't depend on the time or on chance.
pub fn find_plays(library: Library, air: Audio, settings: Settings) -> List<Play>
    uses files, tasks {
  claim if succeeds {
    result.is_sorted_by(play => play.start) and plays.has_no_double(result)
  }

  claim if succeeds { are_loggable(result, air.size) }

  wide = if settings.range is some(range) and range.most > 0 { settings.range } else { none }
  known = Index(counting.fingerprints(library), is_keen: wide is not none)
  if wide is some(range) {
    others = counting.find_versions(library, known, air, range, settings.max_gap())
    found = plays_among(library, known, others, air, settings)
    if found.any(play => play.pace != speeds.own_pace) { return found }
  }

  // Other speeds can take votes from a track and then come to nothing, so this starts afresh.
  plays_among(library, known, [], air, Settings {
    ..settings,
    range: settings.range.map(_ => Range { most: 0 }),
  })
}

// Finds the plays of a library's tracks and of some `others`, which are numbered after them.
fn plays_among(
  library: Library,
  known: Index,
  others: [Version],
  air: Audio,
  settings: Settings,
) -> List<Play> {
  claim if succeeds {
    result.is_sorted_by(play => play.start) and plays.has_no_double(result)
  }

  claim if succeeds { are_loggable(result, air.size) }

  max_gap = settings.max_gap()
  chosen = counting.chosen_runs(library, known, others, air, settings.chunk, max_gap)
  turns = loops.turns_among(chosen, library)
  measured = measure(chosen, known.tracks, turns, air, library, settings)
  aired = what_aired(measured, turns, air, library, settings.patience())
  with_edges_placed(aired, turns, air, library, known, max_gap)
}

// The plays that the shortlisted runs would be, if each had aired.
data Measured { winners: List<Play>, runners_up: List<Play>, spares: List<Play> }

spec fn Measured.is_loggable(self, size: Int) -> Bool {
  are_loggable(@winners, size) and are_loggable(@runners_up, size) and are_loggable(@spares, size)
}

fn measure(
  chosen: [Chosen],
  tracks: [Track],
  turns: Turns,
  air: Audio,
  library: Library,
  settings: Settings,
) -> Measured {
  proved require plays.have_votes(chosen)
  claim if succeeds { result.is_loggable(air.size) }

  // A runner-up may be a winner's own airing at another speed, so those two are timed together.
  rivals = timed(shortlist.winners_and_runners_up(chosen, turns), air, library, settings.range)
  spares = timed(shortlist.spares(chosen, tracks, turns), air, library, settings.range)
  patience = settings.patience()
  Measured {
    winners: as_plays(rivals.filter(run => run.role is :winner), air, library, patience),
    runners_up: as_plays(rivals.filter(run => run.role is :runner_up), air, library, patience),
    spares: as_plays(spares, air, library, patience),
  }
}

// Decides which plays really aired, and returns them in any order.
fn what_aired(
  measured: Measured,
  turns: Turns,
  air: Audio,
  library: Library,
  patience: Int,
) -> List<Play> {
  proved require measured.is_loggable(air.size)
  claim if succeeds { are_loggable(result, air.size) }

  // A runner-up has to be among the plays before the winner that it beats can go as its copy.
  var found = measured.winners.sorted_by(play => play.start)
  found.append(alike.overlooked(measured.runners_up, found, air, library))

  // Parts aren't compared where another track is on, so copies have to go before they're settled.
  found = alike.without_copies(found, air, library)
  found = parts.with_parts_settled(found, measured.spares, turns, air, library)

  // Only now does each part have its own edges, between which its notes have to be.
  found = notes.without_strangers(found, air, library, patience)

  // A spare that became a play can show that another track's play was only a copy.
  alike.without_copies(found, air, library)
}

// Places the edges that depend on the plays around them. Each step needs those in order and logged
// once, and by moving them it can undo both. So doubles are removed before each, and at the end.
fn with_edges_placed(
  aired: [Play],
  turns: Turns,
  air: Audio,
  library: Library,
  known: Index,
  max_gap: Size,
) -> List<Play> {
  proved require are_loggable(aired, air.size)
  claim if succeeds {
    result.is_sorted_by(play => play.start) and plays.has_no_double(result)
  }

  claim if succeeds { are_loggable(result, air.size) }

  var found = plays.without_doubles(aired.list())
  found = plays.without_doubles(overlaps.with_cuts_placed(found, air, library))
  found = plays.without_doubles(riffs.with_plays_moved(found, air, library))

  // A loop's turns stop at the edges of other tracks' plays, so it comes after those have moved.
  plays.without_doubles(loops.with_plays_laid(found, turns, air, library, known, max_gap))
}

// Gives the runs their speeds, if those are measured. They go by track and then by origin.
fn timed(chosen: [Chosen], air: Audio, library: Library, range: Range?) -> List<Chosen> {
  proved require plays.have_votes(chosen)
  claim if succeeds { plays.have_votes(result) }

  most = range?.most else return chosen.list()
  all = cores.map(chosen, run => {
    run.timed(air, library.audio(run.clearest.candidate.track), most > 0)
  })

  versions.one_for_each_airing(all.sorted_by(run => (run.clearest.candidate, run.first)))
}

// Places each run to the sample, and leaves out those that are too doubtful.
fn as_plays(chosen: [Chosen], air: Audio, library: Library, patience: Int) -> List<Play> {
  proved require plays.have_votes(chosen)
  claim if succeeds { are_loggable(result, air.size) }

  measured = cores.map(List.filled_by(chosen.size, at => at), at => {
    run = chosen[at]
    track = library.audio(run.clearest.candidate.track).at(run.pace)
    plays.measure(run, chosen.get(at + 1), air, track, patience)
  })

  prove every each in measured {
    if each is some(play) { play.is_loggable(air.size) }
  }

  measured.filter_map(play => play)
}
