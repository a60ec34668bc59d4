// Finds the best pairing of items with plays, whichever plays each item could take.
//
// This is the Hungarian method. Each play has a price, and each item holds the play whose gain is
// furthest above its price, or none if that's no profit. A play that nobody holds costs nothing.
// While that's so, no pairing gains more in all.
import random

// What a pair is worth, besides being one. The first field matters most.
pub data Merit { whole: Int, closeness: i128 }

// More pairs always gain more. `order` settles what the merits leave open.
data Gain { pairs: Int = 0, whole: Int = 0, closeness: i128 = 0, order: i128 = 0 }
Gain is Ordered

fn Gain.plus(self, other: Gain) -> Gain {
  Gain {
    pairs: @pairs + other.pairs,
    whole: @whole + other.whole,
    closeness: @closeness + other.closeness,
    order: @order + other.order,
  }
}

fn Gain.minus(self, other: Gain) -> Gain {
  Gain {
    pairs: @pairs - other.pairs,
    whole: @whole - other.whole,
    closeness: @closeness - other.closeness,
    order: @order - other.order,
  }
}

// `item` could move to `play`, if the items that make way for the new one gave up `loss` in all.
data Move { loss: Gain, item: Size, play: Size }

type Market { play_of: List<Size?>, item_of: List<Size?>, prices: List<Gain> }

// Returns the pairs, as (item, play). `choices` has the plays that each item could take, of
// `count`. In a tie, pairs don't cross, and an earlier item or a later play is preferred.
pub fn best(
  choices: [List<Size>],
  count: Size,
  merit: fn(Size, Size) -> Merit,
) -> List<(Size, Size)> {
  claim is_matching(result, choices)
  claim every other: List<(Size, Size)> {
    if is_matching(other, choices) { other.size <= result.size }
  }

  var market = Market {
    play_of: List.filled(choices.size, none),
    item_of: List.filled(count, none),
    prices: List.filled(count, Gain {}),
  }

  // In order of time, each item would shift a long chain of those before it, if they've many
  // choices. Scattered, most find a free play nearby.
  var newcomers: List<Size> = List.filled_by(choices.size, item => item), rng = random.new(0)
  rng.shuffle(edit newcomers)

  var moves = List<Move?>.filled(count, none)
  for newcomer in newcomers {
    market.add(newcomer, choices, edit moves, (item, play) => {
      Merit { whole, closeness } = merit(item, play)
      apart = i128(item + count - play)
      Gain { pairs: 1, whole, closeness, order: -apart * apart }
    })
  }

  // A play is scarce if it takes a whole pair to get it.
  is_scarce = market.prices.map(price => price.pairs > 0)
  checked_pairs(market.play_of, market.item_of, is_scarce, choices)
    else panic("the search didn't find the most pairs")
}

// Each pair is an item and one of its choices, and no two share either.
pub spec fn is_matching(pairs: [(Size, Size)], choices: [List<Size>]) -> Bool {
  (every pair in pairs { pair.0 < choices.size and choices[pair.0].has(pair.1) })
    and every j in 0..pairs.size {
      every i in 0..j { pairs[i].0 != pairs[j].0 and pairs[i].1 != pairs[j].1 }
    }
}

// Returns the pairs, if `is_scarce` shows that there can't be more. Every scarce play has to be
// held, and an item that could take any other play has to hold such a one.
fn checked_pairs(
  play_of: [Size?],
  item_of: [Size?],
  is_scarce: [Bool],
  choices: [List<Size>],
) -> List<(Size, Size)>? {
  claim if result is some(pairs) {
    is_matching(pairs, choices) and every other: List<(Size, Size)> {
      if is_matching(other, choices) { other.size <= pairs.size }
    }
  }

  var pairs = List<(Size, Size)>()
  for item, plays in choices {
    invariant every pair in pairs {
      pair.0 < item and pair.1 < item_of.size and item_of[pair.1] == pair.0
    }

    if play_of[item] is some(play) {
      if item_of[play] != item or not plays.has(play) { return none }
      pairs.push((item, play))
      if not is_scarce[play] { continue }
    }

    if not plays.all(play => is_scarce[play]) { return none }
  }

  for play, scarce in is_scarce {
    if scarce
        and not (item_of[play] is some(item) and item < choices.size and play_of[item] == play) {
      return none
    }
  }

  prove every other: List<(Size, Size)> {
    if is_matching(other, choices) { other.size <= pairs.size }
  } by {
    none_has_more(other, pairs, play_of, is_scarce, choices)
  }

  pairs
}

spec fn is_served(held: Size?, plays: [Size], is_scarce: [Bool]) -> Bool {
  (held is some(play) and is_scarce.get(play) == false)
    or every play in plays { is_scarce.get(play) == true }
}

// Each pair of `other` uses up a different one of `pairs`: that with its play if the play is
// scarce, and otherwise that with its item.
proof fn none_has_more(
  other: [(Size, Size)],
  pairs: [(Size, Size)],
  play_of: [Size?],
  is_scarce: [Bool],
  choices: [List<Size>],
) {
  require is_matching(other, choices) and is_matching(pairs, choices)
  require every n in 0..choices.size {
    n < play_of.size
      and is_served(play_of[n], choices[n], is_scarce)
      and if play_of[n] is some(play) { pairs.has((n, play)) }
  }

  require every n in 0..is_scarce.size {
    if is_scarce[n] {
      any pair in pairs { pair.1 == n }
    }
  }

  claim other.size <= pairs.size

  used =
    other.map(pair => if is_scarce.get(pair.1) == true { pair.1 } else { play_of[pair.0] else 0 })
  pigeonhole(used, play => play, pairs.map(pair => pair.1))
}

// Makes room for one more item, by the chain of moves that loses least. The chain ends at a play
// that nobody holds, or with an item that goes without. `moves` is scratch space for the best move
// to each play, and is left empty.
fn Market.add(
  edit self,
  newcomer: Size,
  choices: [List<Size>],
  edit moves: [Move?],
  gain: fn(Size, Size) -> Gain,
) {
  var queue = Heap<Move>(), reached = List<Size>()
  var least = Gain {}, last = newcomer, free: Size? = none

  // `item` has to make way, and the chain would lose `without` if it got no other play.
  var item = newcomer, without = Gain {}
  loop {
    if without < least { (least, last, free) = (without, item, none) }
    for play in choices[item] {
      loss = without.plus(@prices[play]).minus(gain(item, play))
      if loss >= least or (moves[play] is some(known) and loss >= known.loss) { continue }
      if @item_of[play] is none {
        (least, last, free) = (loss, item, play)
      } else {
        if moves[play] is none { reached.push(play) }
        moves[play] = Move { loss, item, play }
        queue.push(Move { loss, item, play }, (a, b) => a.loss < b.loss)
      }
    }

    next = pop_current(edit queue, moves) else break
    if next.loss >= least { break }
    item = @item_of[next.play] else panic("only a play that's held is queued")
    without = next.loss.plus(gain(item, next.play)).minus(@prices[next.play])
  }

  loop {
    if free is some(play) { @item_of[play] = last }
    left = replace(edit @play_of[last], free) else break
    (last, free) = (moves[left]?.item else panic("the chain came by this play"), left)
  }

  for play in reached {
    if moves[play].take() is some(move) and move.loss < least {
      @prices[play] = @prices[play].plus(least).minus(move.loss)
    }
  }
}

// Skips the moves that have been bettered since they were queued.
fn pop_current(edit queue: Heap<Move>, moves: [Move?]) -> Move? {
  loop {
    move = try queue.pop((a, b) => a.loss < b.loss)
    if moves[move.play] == move { return move }
  }
}
