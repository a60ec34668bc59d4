// Songs repeat themselves, and each repeat of a chorus would draw the same chance votes again. So
// for the sieve, a section's repeats are laid over each other, and pairs that then coincide are
// kept once.
//
// A section is moved in pieces, which overlap by a window. So all of a candidate's votes in a
// window move together, and still agree afterward. That holds wherever the pieces go, and a poor
// choice only costs time.
import ./pairs { window_frames }
import ./sections { Section }

const piece_frames = 256

// A repeat's peaks can fall in the next frame, so places this near each other count as one. That
// loses no vote, since peaks of one pitch are too far apart to vote for the same candidate.
pub const slack = 1

// Places start this far up, so that neither a move nor a vote takes one out of its section's room.
pub const margin = piece_frames + 2 * window_frames

// `kept` has two bits for each of a section's pairs. They say whether it's kept where the piece
// before its own `moves` it, and where its own does. `counts` has how many are kept before each
// group of keys.
pub type Folded {
  moves: List<Int>,
  kept: List<u8>,
  pub readonly counts: [u16; sections.groups + 1],
}

pub fn fold(section: Section) -> Folded {
  moves = choose_moves(section)
  var kept = List.filled(section.frames.size / 4, u8(0)), counts = [u16(0); sections.groups + 1]
  var taken_by = List.filled(margin + section.size + slack, u16(0)), count = 0
  for group in 0..sections.groups {
    for key in section.group_starts[group]..section.group_starts[group + 1] {
      for at in Int(section.starts[key])..Int(section.starts[key + 1]) {
        frame = Int(section.frames[at])
        is_shared = (frame >= piece_frames) & (frame % piece_frames < window_frames)
        for own in Int(not is_shared)..2 {
          place = place_of(moves, frame, own)
          if taken_by[place] == key + 1 { continue }

          for near in -slack..=slack { taken_by[place + near] = key + 1 }
          kept[at / 4] |= u8(1) << (2 * (at % 4) + own)
          count += 1
        }
      }
    }

    counts[group + 1] = u16(count)
  }

  Folded { moves, kept, counts }
}

fn place_of(moves: [Int], frame: Int, own: Int) -> Int {
  margin + frame + moves[frame / piece_frames - 1 + own]
}

// Visits the places that are kept of one group's keys.
pub inline fn Folded.for_each_place(self, section: Section, group: Size, visit: fn(u16, Int)) {
  for key in section.group_starts[group]..section.group_starts[group + 1] {
    end = 2 * Int(section.starts[key + 1])
    for from in 2 * Int(section.starts[key])..end by 56 {
      var bits = (@kept.load_le64(from / 8) >> (from % 8)) & ((u64(1) << min(end - from, 56)) - 1)
      while bits != 0 {
        bit = from + bits.trailing_zeros()
        visit(section.keys[key], place_of(@moves, section.frames[bit / 2], bit % 2))
        bits &= bits - 1
      }
    }
  }
}

// A piece is taken for a repeat if one in this many of its pairs agree on how far back it's from.
const repeat_share = 8

// Returns how far to move each piece. Each pair votes for the distance back to its key's first use.
fn choose_moves(section: Section) -> List<Int> {
  // A piece only moves back, and stays in the margin with a window to spare.
  claim every piece, move in result {
    move <= 0 and margin + piece * piece_frames + move >= 2 * window_frames
  }

  (pieces, width) = (section.size.ceil_div(piece_frames), section.size)
  var tallies = List.filled(pieces * width, u8(0)), sizes = List.filled(pieces, 0)
  for key in 1..section.starts.size {
    frames = section.frames[section.starts[key - 1]..section.starts[key]]
    for frame in frames {
      piece = max(Int(frame) - window_frames / 2, 0) / piece_frames
      edit tally = tallies[piece * width + (Int(frame) - frames[0]).abs()]
      tally = tally.saturating_add(1)
      sizes[piece] += 1
    }
  }

  var moves = List.filled(pieces, 0)
  for piece in 1..pieces {
    middle = piece * piece_frames + piece_frames / 2
    (distance, votes) =
      best_distance(tallies.chunk(piece, width).first_items(middle + piece_frames / 2))
    if votes * repeat_share < sizes[piece] { continue }

    move = moves[max(middle - distance, 0) / piece_frames] - distance
    if move < -(piece + 1) * piece_frames { continue }

    // Pieces that move alike have their shared window only once.
    moves[piece] = if (move - moves[piece - 1]).abs() <= slack { moves[piece - 1] } else { move }
  }

  moves
}

// Returns a distance and its votes, which include half of its neighbors'.
simd fn best_distance(tally: [u8]) -> (Int, Int) {
  require tally.size <= sections.most_frames

  var best: u32 = 0
  for at in 2..tally.size - 1 {
    votes = u32(tally[at - 1]) + 2 * u32(tally[at]) + u32(tally[at + 1])
    best = max(best, (votes << 16) | u32(at))
  }

  (best & 0xffff, best >> 17)
}
