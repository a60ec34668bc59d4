// The scheduler's plan: a CSV file with a time and a track in each row.
import csv
import ./timecode

// A track is meant to start at sample `time`.
pub data Item { track: Size, time: Size }

pub data BadPlan { line: Size, message: Text }

// Returns the items in order of time. `names` has the name of each track in the library.
pub fn parse(text: Str, names: [Text]) -> List<Item> {
  proved require are_distinct(names)
  claim if succeeds { result.is_sorted_by(item => item.time) }

  items = read_items(text, names) catch csv.ParseError(e) {
    fail BadPlan { line: e.line, message: "{e.kind.message()}" }
  }

  items.sorted_by(item => item.time)
}

// A plan and a log call tracks by name, so a name has to mean one track.
pub spec fn are_distinct(names: [Text]) -> Bool {
  every j in 0..names.size {
    every i in 0..j { names[i] != names[j] }
  }
}

fn read_items(text: Str, names: [Text]) -> List<Item> {
  var tracks = Map<Text, Size>()
  for track, name in names { tracks[name] = track }

  var reader = csv.named_reader(text, ','), items = List<Item>()
  (time_column, track_column) = (column(reader, "time"), column(reader, "track"))
  while reader.next() {
    (line, written, name) = (reader.line, reader.row[time_column], reader.row[track_column])
    time = timecode.parse(written.trim())
      else fail BadPlan { line, message: "\"{written}\" isn't a time such as 25:03:00" }

    // Such an item could never be found, so to call it missed would be a guess.
    track = tracks.get(name) else fail BadPlan { line, message: "\"{name}\" isn't in the library" }
    items.push(Item { track, time })
  }

  items
}

fn column(reader: csv.Reader, name: Str) -> Size {
  reader.names.find(name) else fail BadPlan { line: 1, message: "there's no \"{name}\" column" }
}
