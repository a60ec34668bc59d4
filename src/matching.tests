fn alike(choices: [List<Size>], count: Size) -> List<(Size, Size)> {
  best(choices, count, (_, _) => Merit { whole: 0, closeness: 0 })
}

test "items make way for one that has no other choice" {
  expect alike([[0, 1], [1, 2], [2, 3], [3]], 4) == [(0, 0), (1, 1), (2, 2), (3, 3)]
  expect alike([[0, 1], [1, 2], [2, 3], [0]], 4) == [(0, 1), (1, 2), (2, 3), (3, 0)]
}

test "in a tie, pairs don't cross, and go to the earlier item and the later play" {
  expect alike([[0, 1, 2], [0, 1, 2], [0, 1, 2]], 3) == [(0, 0), (1, 1), (2, 2)]
  expect alike([[0], [0]], 1) == [(0, 0)]
  expect alike([[0, 1]], 2) == [(0, 1)]
}

test "there may be nothing to pair" {
  expect alike([], 2).is_empty() and alike([[], []], 0).is_empty()
}

data Cell { is_choice: Bool, is_whole: Bool, distance: u8 }

fn Cell.merit(self) -> Merit {
  Merit { whole: Int(@is_whole), closeness: -Int(@distance % 8) }
}

// Tries every way to give the rows their own columns, and returns the best (pairs, whole,
// closeness).
fn plain_best(rows: [[Cell; 5]], taken: [Int]) -> (Int, Int, i128) {
  row = rows.first() else return (0, 0, 0)
  var top = plain_best(rows[1..], taken)
  for play, cell in row {
    if cell.is_choice and not taken.has(play) {
      rest = plain_best(rows[1..], taken.list() + [play])
      top = max(top, (rest.0 + 1, rest.1 + cell.merit().whole, rest.2 + cell.merit().closeness))
    }
  }

  top
}

type Rows = List<[Cell; 5]> where it.size <= 7

test "no pairing gains more" (rows: Rows) {
  plays: List<Size> = [0, 1, 2, 3, 4]
  choices = rows.map(row => plays.filter(play => row[play].is_choice))
  pairs = best(choices, 5, (item, play) => rows[item][play].merit())
  cells = pairs.map(((item, play)) => rows[item][play])
  expect cells.all(cell => cell.is_choice)
  expect Set.of(pairs.map(pair => pair.0)).size == pairs.size
  expect Set.of(pairs.map(pair => pair.1)).size == pairs.size
  expect (
    pairs.size,
    cells.sum(cell => cell.merit().whole),
    cells.sum(cell => cell.merit().closeness),
  ) == plain_best(rows, [])
}

test "the check passes the most pairs, and refuses fewer, a shared play and one that's no choice" {
  choices: List<List<Size>> = [[0, 1], [0]]
  is_scarce = [each(false, true), each(false, true)]
  expect checked_pairs([1, 0], [1, 0], [true, true], choices) == [(0, 1), (1, 0)]
  expect checked_pairs([0, none], [0, none], is_scarce, choices) is none
  expect checked_pairs([0, 0], [0, none], is_scarce, choices) is none
  expect checked_pairs([0, 1], [0, 1], is_scarce, choices) is none
}
