// The play log: what aired, and the stretches in which nothing was recognized.
import csv
import ./plays { Play }
import ./timecode
import ./wav { sample_rate }

// A gap between plays that's shorter than this is just a pause, and gets no row.
const shortest_unknown = sample_rate / 2

pub data Stretch { start: Int, end: Int }

pub type Row = aired(Play) | unknown(Stretch)

// Returns the stretches of a recording in which no play is on air. The plays are in order of their
// starts, and may overlap.
fn gaps(all: [Play], size: Size) -> List<Stretch> {
  var out = List<Stretch>(), covered = 0
  for play in all {
    if play.start > covered { out.push(Stretch { start: covered, end: play.start }) }
    covered = max(covered, play.end)
  }

  if size > covered { out.push(Stretch { start: covered, end: size }) }
  out
}

// Returns the log of a recording of `size` samples, in order of time.
pub fn rows(all: [Play], size: Size) -> List<Row> {
  var out = all.map(play => Row.aired(play))
  for gap in gaps(all, size) {
    if gap.end - gap.start >= shortest_unknown { out.push(:unknown(gap)) }
  }

  out.sorted_by(row => row.time())
}

fn Row.time(self) -> Int {
  match self {
    :aired(play) => play.start
    :unknown(stretch) => stretch.start
  }
}

type Status = ok | shortened | unknown

fn Row.status(self) -> Status {
  match self {
    :aired(play) => if play.cut() > 0 { :shortened } else { :ok }
    :unknown(_) => :unknown
  }
}

// A row as it's printed.
data Line {
  status: Text,
  track: Text? = none,
  start_sample: Int? = none,
  end_sample: Int? = none,
  time: Text? = none,
  length: Text? = none,
  cut: Text? = none,
  votes: Int? = none,
}

Line is csv.Csv

fn Line.spanning(self, start: Size, end: Size) -> Line {
  (time, length) = (timecode.format(start), timecode.format(end - start))
  Line { ..self, start_sample: start, end_sample: end, time, length }
}

fn Row.line(self, names: [Text]) -> Line {
  status = @status().name
  match self {
    :aired(play) => {
      cut = if play.cut() > 0 { timecode.format(play.cut()) } else { none }
      Line { status, track: names[play.track], cut, votes: play.votes }.spanning(
        play.start, play.end,
      )
    }
    :unknown(stretch) => Line { status }.spanning(stretch.start, stretch.end)
  }
}

// `names` has the name of each track.
pub fn to_csv(log: [Row], names: [Text]) -> Text {
  var writer = csv.Writer.for_programs(',', :lf)
  writer.write_header<Line>()
  for row in log {
    writer.write_record(row.line(names)) catch _ { panic("every cell is a text or a number") }
  }

  writer.take_text()
}
