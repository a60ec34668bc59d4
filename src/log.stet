// The play log: what aired, how that differs from the plan, and the stretches in which nothing was
// recognized.
import csv
import ./pairing
import ./plan { Item }
import ./plays { Play }
import ./speeds
import ./timecode
import ./wav { sample_rate }

// A gap between plays that's shorter than this is just a pause, and gets no row.
const shortest_unknown = sample_rate / 2

pub data Stretch { start: Int, end: Int }

pub type Row =
  | aired(Play)  // There's no plan to check it against.
  | planned(Play, Item)
  | extra(Play)
  | missed(Item)
  | unrecorded(Item)  // It was planned for after the recording ends.
  | unknown(Stretch)

// Returns the stretches of a recording in which no play is on air. The plays are in order of their
// starts, and may overlap.
fn gaps(all: [Play], size: Size) -> List<Stretch> {
  require all.is_sorted_by(play => play.start), all.all(play => play.end <= size)

  // No moment is both in a play and in a gap, and every moment is in one or the other.
  claim every gap in result {
    every play in all { play.end <= gap.start or gap.end <= play.start }
  }

  claim every at in 0..size {
    all.any(play => play.start <= at < play.end) or result.any(gap => gap.start <= at < gap.end)
  }

  // A gap reaches from one play to the next, so a long one is never split into pauses.
  claim every gap in result {
    (gap.start == 0 or all.any(play => play.end == gap.start))
      and (gap.end == size or all.any(play => play.start == gap.end))
  }

  var out = List<Stretch>(), covered = 0
  for play in all {
    if play.start > covered { out.push(Stretch { start: covered, end: play.start }) }
    covered = max(covered, play.end)
  }

  if size > covered { out.push(Stretch { start: covered, end: size }) }
  out
}

// A play is either extra, or stands for an item that allows its track at about the same time.
spec fn is_checked(row: Row, names: [Text], tolerance: Int) -> Bool {
  match row {
    :aired(_) => false
    :planned(play, item) => item.time - tolerance <= play.start <= item.time + tolerance
      and match item.wanted {
        :track(track) => play.track == track
        :starred(prefix) => play.track < names.size and names[play.track].starts_with(prefix)
      }
    else => true
  }
}

// An item with no play is missed if it was due before the recording's end, and otherwise
// unrecorded.
spec fn is_judged(row: Row, size: Int) -> Bool {
  match row {
    :missed(item) => item.time < size
    :unrecorded(item) => item.time >= size
    else => true
  }
}

// No item is reported absent while a play that fits it is reported extra.
spec fn has_no_false_alarm(log: [Row], names: [Text], tolerance: Int) -> Bool {
  every one in log {
    every other in log {
      if one is :extra(play) and other is :missed(item) | :unrecorded(item) {
        not pairing.fits(item, play, names, tolerance)
      }
    }
  }
}

// Returns a row for each play, and one for each item that has no play. `proposed` has the position
// of each play's item.
fn against_plan(
  all: [Play],
  items: [Item],
  proposed: [Size?],
  names: [Text],
  tolerance: Size,
  size: Size,
) -> List<Row> {
  require proposed.size == all.size

  // Each play has one row, and each item is in as many rows as the plan has it.
  claim every play: Play {
    result.count(row => row.play() == play) == all.count(each => each == play)
  }

  claim every item: Item {
    result.count(row => row.item() == item) == items.count(each => each == item)
  }

  claim every row in result {
    is_checked(row, names, tolerance) and is_judged(row, size) and row is not :unknown(_)
  }

  claim result.count(row => row is :planned(_, _)) == pairing.paired(proposed)
  claim if pairing.leaves_no_pair(proposed, items, all, names, tolerance) {
    has_no_false_alarm(result, names, tolerance)
  }

  var out = List<Row>(), waiting = List<Item?>()
  for item in items { waiting.push(item) }
  for at, play in all {
    invariant every one: Play {
      out.count(row => row.play() == one) == all[..at].count(each => each == one)
    }

    invariant out.count(row => row is :planned(_, _)) == pairing.paired(proposed[..at])
    invariant every n, left in waiting {
      if left is some(item) { item == items[n] and not proposed[..at].has(n) }
    }

    invariant every row in out {
      row is :planned(_, _)
        or (row is :extra(one) and any n in 0..at { all[n] == one and proposed[n] is none })
    }

    if proposed[at] is some(number) {
      item = waiting[number].take() else panic("two plays were paired with one item")
      if not item.wanted.allows(play.track, names) or (item.time - play.start).abs() > tolerance {
        panic("a play was paired with an item that it doesn't fit")
      }

      out.push(:planned(play, item))
    } else {
      out.push(:extra(play))
    }
  }

  for at, left in waiting {
    invariant every item: Item {
      out.count(row => row.item() == item) + waiting[at..].count(each => each == item)
        == items.count(each => each == item)
    }

    invariant every row in out {
      if row is :missed(item) | :unrecorded(item) { waiting.has(item) }
    }

    if left is some(item) {
      out.push(if item.time < size { :missed(item) } else { :unrecorded(item) })
    }
  }

  out
}

fn unchecked(all: [Play]) -> List<Row> {
  claim every play: Play {
    result.count(row => row.play() == play) == all.count(each => each == play)
  }

  claim every row in result { row is :aired(_) }

  all.map(play => Row.aired(play))
}

// Returns the log of a recording of `size` samples, in order of time. The plays and the plan's
// items have to be in that order too. `names` has the name of each track.
pub fn rows(
  all: [Play],
  planned: List<Item>?,
  names: [Text],
  tolerance: Size,
  size: Size,
) -> List<Row> {
  proved require all.is_sorted_by(play => play.start)
  proved require if planned is some(items) { items.is_sorted_by(item => item.time) }

  // The log has each play once, and each of the plan's items once.
  claim every play: Play {
    result.count(row => row.play() == play) == all.count(each => each == play)
  }

  claim if planned is some(items) {
    every item: Item {
      result.count(row => row.item() == item) == items.count(each => each == item)
    }
  }

  claim if planned is not none {
    every row in result { is_checked(row, names, tolerance) and is_judged(row, size) }
  }

  // No other way of pairing the plays with the items would leave fewer without a partner.
  claim if planned is some(items) {
    every other: List<Size?> {
      if pairing.is_assignment(other, items, all, names, tolerance) {
        pairing.paired(other) <= result.count(row => row is :planned(_, _))
      }
    }
  }

  claim has_no_false_alarm(result, names, tolerance)

  // Without a plan, nothing is marked extra or missed.
  claim if planned is none {
    every row in result { row is :aired(_) | :unknown(_) }
  }

  claim result.is_sorted_by(row => row.time())

  // Each gap of half a second is marked unknown, and no shorter one or moment of a play is.
  claim every gap in gaps(all, size) {
    if gap.end - gap.start >= 4000 { result.has(:unknown(gap)) }
  }

  claim every row in result {
    if row is :unknown(gap) {
      gap.end - gap.start >= 4000
        and every play in all { play.end <= gap.start or gap.end <= play.start }
    }
  }

  var out = if planned is some(items) {
    against_plan(all, items, pairing.best(items, all, names, tolerance), names, tolerance, size)
  } else {
    unchecked(all)
  }

  between = gaps(all, size)
  for at, gap in between {
    invariant every done in between[..at] {
      if done.end - done.start >= shortest_unknown { out.has(:unknown(done)) }
    }

    if gap.end - gap.start >= shortest_unknown { out.push(:unknown(gap)) }
  }

  out.sorted_by(row => row.time())
}

fn Row.play(self) -> Play? {
  match self {
    :aired(play) | :planned(play, _) | :extra(play) => play
    :missed(_) | :unrecorded(_) | :unknown(_) => none
  }
}

fn Row.item(self) -> Item? {
  match self {
    :planned(_, item) | :missed(item) | :unrecorded(item) => item
    :aired(_) | :extra(_) | :unknown(_) => none
  }
}

fn Row.time(self) -> Int {
  // A row goes by when it aired, or else by when it was planned.
  claim if @play() is some(play) {
    result == play.start
  } else if @item() is some(item) {
    result == item.time
  } else {
    self is :unknown(stretch) and result == stretch.start
  }

  match self {
    :aired(play) | :planned(play, _) | :extra(play) => play.start
    :missed(item) | :unrecorded(item) => item.time
    :unknown(stretch) => stretch.start
  }
}

type Status = ok | shortened | extra | extra_shortened | missed | unrecorded | unknown

fn Row.status(self) -> Status {
  // A play is marked shortened just when it lasts at least a tenth of a second less than its track.
  claim if @play() is some(play) {
    (result is :shortened | :extra_shortened)
      == (play.end - play.start + 800 <= play.full_end - play.origin)
  }

  claim (result is :extra | :extra_shortened) == (self is :extra(_))
  claim (result == :missed) == (self is :missed(_))
  claim (result == :unrecorded) == (self is :unrecorded(_))
  claim (result == :unknown) == (self is :unknown(_))

  match self {
    :aired(play) | :planned(play, _) => if play.is_shortened() { :shortened } else { :ok }
    :extra(play) => if play.is_shortened() { :extra_shortened } else { :extra }
    :missed(_) => :missed
    :unrecorded(_) => :unrecorded
    :unknown(_) => :unknown
  }
}

// A row as it's printed.
data Line {
  status: Text,
  track: Text? = none,
  start_sample: Int? = none,
  end_sample: Int? = none,
  time: Text? = none,
  planned: Text? = none,
  length: Text? = none,
  cut: Text? = none,
  votes: Int? = none,
  speed: Text? = none,
}

// The last is only printed if speeds were measured.
const columns: List<Text> = [
  "status", "track", "start_sample", "end_sample", "time", "planned", "length", "cut", "votes",
  "speed",
]

Line is csv.Csv

fn Line.set_span(edit self, start: Size, end: Size) {
  (@start_sample, @end_sample) = (start, end)
  (@time, @length) = (timecode.format(start), timecode.format(end - start))
}

fn Row.line(self, names: [Text]) -> Line {
  claim result.status == @status().name

  // A play's line has its track and its samples, and an unknown stretch's has no track.
  claim if @play() is some(play) {
    result.track == names[play.track]
      and result.start_sample == play.start
      and result.end_sample == play.end
  } else if @item() is some(item) {
    result.start_sample is none and match item.wanted {
      :track(track) => result.track == names[track]
      :starred(prefix) => result.track == prefix + "*"
    }
  } else {
    self is :unknown(stretch)
      and result.track is none
      and result.start_sample == stretch.start
      and result.end_sample == stretch.end
  }

  // Only a play has a speed.
  claim (result.speed is none) == (@play() is none)

  var line = Line { status: @status().name }
  if self is :unknown(stretch) { line.set_span(stretch.start, stretch.end) }
  if @item() is some(item) {
    (line.track, line.planned) = (item.wanted.written(names), timecode.format(item.time))
  }

  if @play() is some(play) {
    line.set_span(play.start, play.end)
    (line.track, line.votes) = (names[play.track], play.votes)
    if play.is_shortened() { line.cut = timecode.format(play.pace.played_in(play.cut())) }
    line.speed = speeds.format(play.speed)
  }

  line
}

// `names` has the name of each track.
pub fn to_csv(log: [Row], names: [Text], has_speeds: Bool = false) -> Text {
  var writer = csv.Writer.for_programs(',', :lf)
  header = if has_speeds { columns[..] } else { columns[..columns.size - 1] }
  writer.write_row(header)
  writer.use_header(header)
  for row in log {
    var line = row.line(names)
    if not has_speeds { line.speed = none }
    writer.write_record(line) catch _ { panic("every cell is a text or a number") }
  }

  writer.take_text()
}
