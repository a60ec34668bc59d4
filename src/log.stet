// The play log: what aired, how that differs from the plan, and the stretches in which nothing was
// recognized.
import csv
import ./pairing
import ./plan { Item }
import ./plays { Play }
import ./timecode
import ./wav { sample_rate }

// A gap between plays that's shorter than this is just a pause, and gets no row.
const shortest_unknown = sample_rate / 2

pub data Stretch { start: Int, end: Int }

pub type Row =
  | aired(Play)  // There's no plan to check it against.
  | planned(Play, Item)
  | extra(Play)
  | missed(Item)
  | unrecorded(Item)  // It was planned for after the recording ends.
  | unknown(Stretch)

// Returns the stretches of a recording in which no play is on air. The plays are in order of their
// starts, and may overlap.
fn gaps(all: [Play], size: Size) -> List<Stretch> {
  var out = List<Stretch>(), covered = 0
  for play in all {
    if play.start > covered { out.push(Stretch { start: covered, end: play.start }) }
    covered = max(covered, play.end)
  }

  if size > covered { out.push(Stretch { start: covered, end: size }) }
  out
}

// Returns a row for each play, and one for each item that has no play. `proposed` has the position
// of each play's item.
fn against_plan(
  all: [Play],
  items: [Item],
  proposed: [Size?],
  tolerance: Size,
  size: Size,
) -> List<Row> {
  require proposed.size == all.size

  var out = List<Row>(), is_paired = List.filled(items.size, false)
  for at, play in all {
    if proposed[at] is some(number) {
      item = items[number]
      fits = item.track == play.track and (item.time - play.start).abs() <= tolerance
      if is_paired[number] or not fits { panic("a play was paired with the wrong item") }
      is_paired[number] = true
      out.push(:planned(play, item))
    } else {
      out.push(:extra(play))
    }
  }

  for number, item in items {
    if not is_paired[number] {
      out.push(if item.time < size { :missed(item) } else { :unrecorded(item) })
    }
  }

  out
}

// Returns the log of a recording of `size` samples, in order of time. The plays and the plan's
// items have to be in that order too.
pub fn rows(all: [Play], planned: List<Item>?, tolerance: Size, size: Size) -> List<Row> {
  var out = if planned is some(items) {
    against_plan(all, items, pairing.best(items, all, tolerance), tolerance, size)
  } else {
    all.map(play => Row.aired(play))
  }

  for gap in gaps(all, size) {
    if gap.end - gap.start >= shortest_unknown { out.push(:unknown(gap)) }
  }

  out.sorted_by(row => row.time())
}

fn Row.play(self) -> Play? {
  match self {
    :aired(play) | :planned(play, _) | :extra(play) => play
    :missed(_) | :unrecorded(_) | :unknown(_) => none
  }
}

fn Row.item(self) -> Item? {
  match self {
    :planned(_, item) | :missed(item) | :unrecorded(item) => item
    :aired(_) | :extra(_) | :unknown(_) => none
  }
}

fn Row.time(self) -> Int {
  match self {
    :aired(play) | :planned(play, _) | :extra(play) => play.start
    :missed(item) | :unrecorded(item) => item.time
    :unknown(stretch) => stretch.start
  }
}

type Status = ok | shortened | extra | extra_shortened | missed | unrecorded | unknown

fn Row.status(self) -> Status {
  match self {
    :aired(play) | :planned(play, _) => if play.is_shortened() { :shortened } else { :ok }
    :extra(play) => if play.is_shortened() { :extra_shortened } else { :extra }
    :missed(_) => :missed
    :unrecorded(_) => :unrecorded
    :unknown(_) => :unknown
  }
}

// A row as it's printed.
data Line {
  status: Text,
  track: Text? = none,
  start_sample: Int? = none,
  end_sample: Int? = none,
  time: Text? = none,
  planned: Text? = none,
  length: Text? = none,
  cut: Text? = none,
  votes: Int? = none,
}

Line is csv.Csv

fn Line.set_span(edit self, start: Size, end: Size) {
  (@start_sample, @end_sample) = (start, end)
  (@time, @length) = (timecode.format(start), timecode.format(end - start))
}

fn Row.line(self, names: [Text]) -> Line {
  var line = Line { status: @status().name }
  if self is :unknown(stretch) { line.set_span(stretch.start, stretch.end) }
  if @item() is some(item) {
    (line.track, line.planned) = (names[item.track], timecode.format(item.time))
  }

  if @play() is some(play) {
    line.set_span(play.start, play.end)
    (line.track, line.votes) = (names[play.track], play.votes)
    if play.is_shortened() { line.cut = timecode.format(play.cut()) }
  }

  line
}

// `names` has the name of each track.
pub fn to_csv(log: [Row], names: [Text]) -> Text {
  var writer = csv.Writer.for_programs(',', :lf)
  writer.write_header<Line>()
  for row in log {
    writer.write_record(row.line(names)) catch _ { panic("every cell is a text or a number") }
  }

  writer.take_text()
}
