// Works out which play was meant by which item of the plan.
//
// To give each item the nearest play, or the first that's near enough, can report a miss and an
// extra play where the station only ran late, or blame the wrong play. So this finds the best
// pairing of all: the most pairs, then the most whole plays, and then the least distance in time.
import ./plan { Item }
import ./plays { Play }

data Score { pairs: Int = 0, whole: Int = 0, closeness: i128 = 0 }
Score is Ordered

// The last pair of a pairing, with the score of it all. Link 0 is the empty pairing.
data Link { item: Size, play: Size, previous: Size, score: Score }

// Returns the position of each play's item, or none for an extra play. Both lists are in order of
// time, and a play may start up to `tolerance` samples from its item's time.
pub fn best(items: [Item], all: [Play], tolerance: Size) -> List<Size?> {
  var item_of = List<Size?>.filled(all.size, none)
  plays_of = positions(all.size).group_by(at => all[at].track)
  for track, planned in positions(items.size).group_by(at => items[at].track) {
    aired = plays_of.get(track) else continue
    times = planned.map(at => items[at].time)
    for (item, play) in best_for_track(times, aired.map(at => all[at]), tolerance) {
      item_of[aired[play]] = planned[item]
    }
  }

  item_of
}

fn positions(count: Size) -> List<Size> { List.filled_by(count, at => at) }

// Pairs never need to cross, so this extends the best pairings one item at a time. `best_of[n]` is
// the best so far that uses only the first n plays.
fn best_for_track(times: [Size], aired: [Play], tolerance: Size) -> List<(Size, Size)> {
  var links: List<Link> = [Link { item: 0, play: 0, previous: 0, score: Score {} }]
  var best_of: List<Size> = [0]
  for item, time in times {
    low = aired.partition_point(play => play.start < time - tolerance)
    high = aired.partition_point(play => play.start <= time + tolerance)
    best_of.grow_to(high + 1, best_of[best_of.size - 1])

    // Going backward, this only extends pairings that don't have the item yet.
    for play in reverse low..high {
      score = links[best_of[play]].score.with_pair(time, aired[play])
      if score > links[best_of[play + 1]].score {
        links.push(Link { item, play, previous: best_of[play], score })
        best_of[play + 1] = links.size - 1
      }
    }

    for n in low..high {
      if links[best_of[n]].score > links[best_of[n + 1]].score { best_of[n + 1] = best_of[n] }
    }
  }

  var pairs = List<(Size, Size)>(), at = best_of[best_of.size - 1]
  while at != 0 {
    pairs.push((links[at].item, links[at].play))
    at = links[at].previous
  }

  pairs
}

fn Score.with_pair(self, time: Size, play: Play) -> Score {
  Score {
    pairs: @pairs + 1,
    whole: @whole + Int(not play.is_shortened()),
    closeness: @closeness - (play.start - time).abs(),
  }
}
