// Songs repeat themselves, and each repeat of a chorus would draw the same chance votes again. So
// for the sieve, a section's repeats are laid over each other, and pairs that then coincide are
// kept once.
//
// A section is moved in pieces, which overlap by a window. So all of a candidate's votes in a
// window move together, and still agree afterward. That holds wherever the pieces go, and a poor
// choice only costs time.
import ./pairs { window_frames }
import ./sections { Section }

const piece_frames = 256

// A repeat's peaks can fall in the next frame, so places this near each other count as one. That
// loses no vote, since peaks of one pitch are too far apart to vote for the same candidate.
pub const slack = 1

// Places start this far up, so that neither a move nor a vote takes one out of its section's room.
pub const margin = piece_frames + 2 * window_frames

// `starts` says where the `places` of each of a section's keys begin.
pub data Folded { starts: List<u16>, places: List<u16> }

pub fn fold(section: Section) -> Folded {
  moves = choose_moves(section)
  var starts = List.filled(section.starts.size, u16(0)), size = 0
  var places = List.filled(2 * section.frames.size, u16(0))
  var taken_by = List.filled(margin + section.size + slack, u16(0))
  for key in 1..section.starts.size {
    for frame in section.frames[section.starts[key - 1]..section.starts[key]] {
      for piece in max(Int(frame) - window_frames, 0) / piece_frames..=Int(frame) / piece_frames {
        place = margin + Int(frame) + moves[piece]
        if taken_by[place] == key { continue }

        for near in -slack..=slack { taken_by[place + near] = u16(key) }
        places[size] = u16(place)
        size += 1
      }
    }

    starts[key] = u16(size)
  }

  Folded { starts, places: copy places[..size] }
}

// A piece is taken for a repeat if one in this many of its pairs agree on how far back it's from.
const repeat_share = 8

// Returns how far to move each piece. Each pair votes for the distance back to its key's first use.
fn choose_moves(section: Section) -> List<Int> {
  (pieces, width) = (section.size.ceil_div(piece_frames), section.size)
  var tallies = List.filled(pieces * width, u8(0)), sizes = List.filled(pieces, 0)
  for key in 1..section.starts.size {
    frames = section.frames[section.starts[key - 1]..section.starts[key]]
    for frame in frames {
      piece = max(Int(frame) - window_frames / 2, 0) / piece_frames
      edit tally = tallies[piece * width + (Int(frame) - frames[0]).abs()]
      tally = tally.saturating_add(1)
      sizes[piece] += 1
    }
  }

  var moves = List.filled(pieces, 0)
  for piece in 1..pieces {
    middle = piece * piece_frames + piece_frames / 2
    (distance, votes) =
      best_distance(tallies.chunk(piece, width).first_items(middle + piece_frames / 2))
    if votes * repeat_share < sizes[piece] { continue }

    move = moves[max(middle - distance, 0) / piece_frames] - distance
    if move < -(piece + 1) * piece_frames { continue }

    // Pieces that move alike have their shared window only once.
    moves[piece] = if (move - moves[piece - 1]).abs() <= slack { moves[piece - 1] } else { move }
  }

  moves
}

// Returns a distance and its votes, which include half of its neighbors'.
simd fn best_distance(tally: [u8]) -> (Int, Int) {
  require tally.size <= sections.most_frames

  var best: u32 = 0
  for at in 2..tally.size - 1 {
    votes = u32(tally[at - 1]) + 2 * u32(tally[at]) + u32(tally[at + 1])
    best = max(best, (votes << 16) | u32(at))
  }

  (best & 0xffff, best >> 17)
}
