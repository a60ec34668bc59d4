// Finds which tracks may be on air at which speeds. The recording's peaks are moved to where they'd
// be if it were slowed down or sped up, by each of a ladder of speeds, and matched as usual.
//
// That only gives *leads*. It's the votes at a lead's exact speed that can make it a play.
import ./index { Counter, Index }
import ./pairs { window_frames }
import ./peaks { Peak }
import ./spans { Span }
import ./spectrum { hop }
import ./speeds { Pace, Range, one }
import ./timing { Timing }
import ./votes { Sighting }

// Halfway between two rungs, even the highest pitch is off by under a third of a bin.
const rung = one / 400

// The strongest of a play's leads may be a couple of rungs off.
pub const doubt = 5 * rung / 2

// A track has `votes` from sample `start` of the recording up to `end`, at about this `timing`.
pub data Lead { track: Size, timing: Timing, start: Int, end: Int, votes: Size }

pub fn Lead.span(self) -> Span { Span { start: @start, end: @end } }
pub fn Lead.middle(self) -> Int { @span().middle() }

// How many frames of peaks it takes after the last that's searched.
pub const reach = 9 * (window_frames + pairs.reach) / 8

// Returns the leads from frame `first` up to `end`. Some may be a little after that.
pub fn find(library: Index, heard: [Peak], first: Int, end: Int, range: Range) -> List<Lead> {
  (in_order, rungs) = (heard.sorted_by(peak => peak.tick), range.most.ceil_div(rung))
  var out = List<Lead>(), counter = Counter()
  for step in -rungs..=rungs {
    // A play that falls badly on one rung's frames or windows falls well on those of the next.
    early = step.abs() % 2 * (window_frames + 1) * hop / 2
    clock = Timing { origin: first * hop - early, pace: Pace { speed: step * rung } }
    frames = clock.pace.played_in(end * hop - clock.origin).ceil_div(hop).round_up(window_frames)
    moved = in_order.filter_map(peak => clock.in_track(peak))
    for number, window in take pairs.by_window(moved, 0, frames, :recording) {
      for each in counter.open(library, number, window).sightings {
        if library.is_seed(each) { out.push(Lead.of(each, clock)) }
      }
    }
  }

  out
}

fn Lead.of(sighting: Sighting, clock: Timing) -> Lead {
  (from, to) = (sighting.first() * hop, (sighting.last() + 1) * hop)
  (start, end) = (clock.origin + clock.pace.time_for(from), clock.origin + clock.pace.time_for(to))
  place = i128(from - sighting.candidate.origin * hop - hop / 2) * one
  timing = Timing.through(start, place, clock.pace.speed)
  Lead { track: sighting.candidate.track, timing, start, end, votes: sighting.votes }
}
