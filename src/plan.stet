// The scheduler's plan: a CSV file with a time and a track in each row.
import csv
import ./timecode

// One track, or any whose name has this prefix.
pub type Wanted = track(Size) | starred(Text)

// `names` has the name of each track, here and below.
pub fn Wanted.allows(self, track: Size, names: [Text]) -> Bool {
  match self {
    :track(named) => named == track
    :starred(prefix) => names[track].starts_with(prefix)
  }
}

// Returns it as the plan has it.
pub fn Wanted.written(self, names: [Text]) -> Text {
  match self {
    :track(track) => names[track]
    :starred(prefix) => "{prefix}*"
  }
}

// A play is meant to start at sample `time`.
pub data Item { wanted: Wanted, time: Size }

pub data BadPlan { line: Size, message: Text }

// Returns the items in order of time.
pub fn parse(text: Str, names: [Text]) -> List<Item> {
  proved require are_distinct(names)
  claim if succeeds { result.is_sorted_by(item => item.time) }

  items = read_items(text, names) catch csv.ParseError(e) {
    fail BadPlan { line: e.line, message: "{e.kind.message()}" }
  }

  items.sorted_by(item => item.time)
}

// A plan and a log call tracks by name, so a name has to mean one track.
pub spec fn are_distinct(names: [Text]) -> Bool {
  every j in 0..names.size {
    every i in 0..j { names[i] != names[j] }
  }
}

fn read_items(text: Str, names: [Text]) -> List<Item> {
  var tracks = Map<Text, Size>()
  for track, name in names { tracks[name] = track }

  var reader = csv.named_reader(text, ','), items = List<Item>()
  (time_column, track_column) = (column(reader, "time"), column(reader, "track"))
  while reader.next() {
    (line, written, name) = (reader.line, reader.row[time_column], reader.row[track_column])
    time = timecode.parse(written.trim())
      else fail BadPlan { line, message: "\"{written}\" isn't a time such as 25:03:00" }

    // Such an item could never be found, so to call it missed would be a guess.
    wanted = wanted_by(name, tracks, names)
      else fail BadPlan { line, message: "\"{name}\" isn't in the library" }
    items.push(Item { wanted, time })
  }

  items
}

// A track's own name means just that track, even if it ends in a star.
fn wanted_by(name: Str, tracks: Map<Text, Size>, names: [Text]) -> Wanted? {
  if tracks.get(name) is some(track) { return :track(track) }
  prefix = try name.strip_suffix("*")
  if names.any(each => each.starts_with(prefix)) { :starred(prefix) } else { none }
}

fn column(reader: csv.Reader, name: Str) -> Size {
  reader.names.find(name) else fail BadPlan { line: 1, message: "there's no \"{name}\" column" }
}
