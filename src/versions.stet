// A *version* is a track as it sounds at one speed. It's listened for only around where a lead
// showed it, and there its votes are counted and compete just as another track's do.
import ./leads { Lead }
import ./pairs { Pair, window_frames }
import ./plays { Chosen }
import ./quorums { Track }
import ./runs { Run }
import ./sections { Section }
import ./spans { Span }
import ./spectrum { hop }
import ./speeds { Pace, Range, one }
import ./timing { Timing }
import ./votes { Candidate, Sighting, Tally }
import ./wav { Audio }

// It had leads from sample `start` of the recording up to `end`. Its `pace` has the phase that
// lines its frames up with the recording's, so that it loses no votes to luck.
pub data Version { track: Size, pace: Pace, start: Int, end: Int }

pub fn Version.as_track(self, tracks: [Track]) -> Track {
  Track { ..tracks[@track], frames: @pace.time_for(tracks[@track].frames) }
}

// Returns the windows in which it's listened for, from one up to another, in a recording that has
// `total`. A run may go on faintly after a `gap` of some frames.
pub fn Version.windows(self, gap: Size, total: Size) -> (Size, Size) {
  (first, last) = ((@start / hop - gap) / window_frames, (@end / hop + gap) / window_frames)
  (max(first - 1, 0), min(last + 2, total))
}

// Gives each version's runs to its track, and returns all the runs by track and then by origin. The
// versions are numbered from `first`, after the tracks.
pub fn given_to_tracks(chosen: [Chosen], all: [Version], first: Size) -> List<Chosen> {
  claim every run in result { chosen.any(each => each.votes == run.votes) }

  given = chosen.map(run => {
    version = all.get(run.clearest.candidate.track - first) else return run
    (candidate, speed) =
      (Candidate { ..run.clearest.candidate, track: version.track }, version.pace.speed)
    Chosen {
      ..run,
      clearest: Sighting { ..run.clearest, candidate },
      is_fitted: true,
      speed,
      pace: Pace { speed },
    }
  })

  given.sorted_by(run => (run.clearest.candidate, run.first))
}

// An airing can get a run at each speed that it nearly fits. Of those, this keeps the one with
// the most votes, except that a winner beats any other. Spares are sifted by a call of their own,
// so they only compete with each other. The runs go by track and then by origin.
pub fn one_for_each_airing(all: [Chosen]) -> List<Chosen> {
  claim every run in result { all.has(run) }

  if all.all(run => run.pace == speeds.own_pace) { return all.list() }

  numbers = List.filled_by(all.size, at => at)
  kept = numbers.filter(at => {
    Candidate { track, origin } = all[at].clearest.candidate
    from =
      all.partition_point(each => each.clearest.candidate < Candidate { track, origin: origin - 2 })
    to = all.partition_point(
      each => each.clearest.candidate <= Candidate { track, origin: origin + 2 }
    )
    not numbers[from..to].any(
      n => all[at].frames().is_mostly_in(all[n].frames()) and rank(all, n) > rank(all, at)
    )
  })

  kept.map(at => all[at])
}

fn rank(all: [Chosen], at: Size) -> (Bool, Int, Int) {
  (all[at].role is :winner, all[at].votes, at)
}

fn in_step_with_frames(found: Timing) -> Pace {
  Pace { ..found.pace, phase: Int(found.place_at((found.origin + hop / 2).floor_div(hop) * hop)) }
}

// Times the leads, strongest first, and returns the versions that the waveform bears out. `open`
// has to give a track's audio.
pub fn from_leads<E>(
  take all: List<Lead>,
  air: Audio,
  range: Range,
  open: fn(Size) -> Audio fails E,
) -> List<Version> {
  var out = List<Version>(), own = List<Version>()
  for number, group in all.group_by(lead => lead.track) {
    track = open(number)
    var left = group.sorted_by(lead => lead.votes)
    while left.pop() is some(lead) {
      found = timing.find(air, track, lead.timing, lead.middle(), leads.doubt) else {
        left.retain(
          each => not (lead.span().has_middle_of(each.span()) and is_on(each, lead.timing))
        )
        continue
      }

      // A lead for the same moments as one of these is just an echo.
      same = left.filter(each => is_on(each, found.timing)) + [lead]
      left.retain(each => not same.any(other => other.span().has_middle_of(each.span())))

      (start, end) = (
        same.map(each => each.start).min() else lead.start,
        same.map(each => each.end).max() else lead.end,
      )
      is_likely = found.is_lasting or found.share >= 0.6 or lead.votes >= quorums.quorum
      if is_likely and found.is_within(range.most) {
        version = Version { track: number, pace: in_step_with_frames(found.timing), start, end }
        if found.is_within(0) { own.push(version) } else { out.push(version) }
      }
    }
  }

  // A track at its own speed needs no version, unless it has to keep up with that of its copy.
  rivals = own.filter(
    a => out.any(b => a.span().has_middle_of(b.span()) and b.span().has_middle_of(a.span()))
  )
  out + rivals
}

fn Version.span(self) -> Span { Span { start: @start, end: @end } }

fn is_on(lead: Lead, line: Timing) -> Bool {
  (lead.timing.place_at(lead.middle()) - line.place_at(lead.middle())).abs() <= 2 * hop * one
}

// Makes one of the versions of a track that are within `gap` samples of each other, and whose
// speeds are too alike for votes to tell. Each play of a short track keeps its own, for the sake of
// its phase. Returns them in order of their starts.
pub fn merged(take all: List<Version>, tracks: [Track], gap: Int) -> List<Version> {
  all.sort_by(each => each.start)
  var out = List<Version>(), recent = Map<Size, List<Size>>()
  for next in all {
    track = tracks[next.track]
    edit near = recent.get_or_insert(next.track, [])
    near.retain(at => out[at].end + (if track.is_short() { 0 } else { gap }) > next.start)
    if near.first_where(
      at => 4 * (out[at].pace.speed - next.pace.speed).abs() * track.frames <= one
    ) is some(at) {
      out[at].end = max(out[at].end, next.end)
    } else {
      near.push(out.size)
      out.push(next)
    }
  }

  out
}

// Returns the runs of one track's sections in the windows that are `heard` from number `first` on.
pub fn runs_in(heard: [List<Pair>], first: Size, known: [Section], max_gap: Size) -> List<Run> {
  var tally = Tally(), all = List<Sighting>()
  for n, window in heard {
    var found = List<Sighting>()
    for section in known { tally.count(section, window, first + n, edit found) }
    winner = found.max_by(each => each.votes) else continue
    all.append(found.filter(each => not each.is_outvoted_by(winner)))
  }

  runs.of(all, max_gap)
}
