// Fingerprints a library and counts a recording's votes, on all cores.
import cores
import ./chunks { Chunk }
import ./index { Index, Print }
import ./leads
import ./libraries { Library }
import ./pairs { Pair, reach, window_frames }
import ./peaks
import ./plays { Chosen }
import ./quorums { Track }
import ./runs { Run }
import ./sections
import ./spectrum { hop }
import ./speeds { Range }
import ./stitching { Stitcher }
import ./versions { Version }
import ./votes { Sighting }
import ./wav { Audio }

fn frames_in(audio: Audio) -> Size { audio.size.ceil_div(hop) }
fn windows_in(audio: Audio) -> Size { frames_in(audio).ceil_div(window_frames) }

fn track_pairs(track: Audio) -> List<List<Pair>> {
  frames = frames_in(track)
  pairs.by_window(peaks.of(track, 0, frames), 0, frames, :track)
}

// Returns the pairs of a recording's windows, from one up to another.
fn air_pairs(air: Audio, from: Size, to: Size) -> List<List<Pair>> {
  (first, end) = (from * window_frames, min(to * window_frames, frames_in(air)))
  pairs.by_window(peaks.of(air, first, end + reach), first, end, :recording)
}

fn fingerprint(number: Size, track: Audio) -> Print {
  Print(number, frames_in(track), track_pairs(track))
}

// Of identical files, the first by name gets the plays, so the others have no fingerprints.
pub fn fingerprints(library: Library) -> List<Print> {
  numbers = List.filled_by(library.size(), n => n)
  var prints = cores.map(numbers, n => fingerprint(n, library.audio(n)))
  var by_size = Map<(Size, Size), List<Size>>()
  for n, edit print in prints {
    edit similar = by_size.get_or_insert((print.track.frames, print.track.pairs), [])
    if similar.any(earlier => library.samples(earlier) == library.samples(n)) {
      print = Print(n, 0, [])
    } else {
      similar.push(n)
    }
  }

  prints
}

fn scan_chunk(known: Index, air: Audio, chunk: Chunk) -> List<Run> {
  chunks.partial_runs(known, chunk, (from, to) => air_pairs(air, from, to))
}

// Leads are looked for in pieces of this many frames, whatever the size of a chunk.
const piece_frames = 256 * window_frames

// Returns the versions that may have aired, in order of their starts.
pub fn find_versions(
  library: Library,
  known: Index,
  air: Audio,
  range: Range,
  max_gap: Size,
) -> List<Version> {
  found = cores.map(List.filled_by(frames_in(air).ceil_div(piece_frames), n => n), n => {
    (first, end) = (n * piece_frames, min((n + 1) * piece_frames, frames_in(air)))
    all = leads.find(known, peaks.of(air, first, end + leads.reach), first, end, range)
    versions.from_leads(all, air, range, track => library.audio(track))
  })

  versions.merged(found.flatten(), known.tracks, max_gap * hop)
}

// Returns the runs of the versions whose first windows are in a chunk. `tracks` ends with those of
// all the versions.
fn scan_versions(
  library: Library,
  all: [Version],
  tracks: [Track],
  air: Audio,
  chunk: Chunk,
) -> List<Run> {
  var out = List<Run>()
  for at, version in all {
    number = tracks.size - all.size + at
    (first, end) = version.windows(min(chunk.max_gap, tracks[number].frames), chunk.total)
    if not (chunk.first <= first < chunk.end) { continue }

    known = sections.of(number, track_pairs(library.audio(version.track).at(version.pace)))
    found = versions.runs_in(air_pairs(air, first, end), first, known, chunk.max_gap)
    out.append(found.filter(run => quorums.has_quorum(run, tracks)))
  }

  out
}

// Counts the votes for a library's tracks and for some `others`, a chunk at a time. Returns the
// runs that were chosen, by track and then by origin.
pub fn chosen_runs(
  library: Library,
  known: Index,
  others: [Version],
  air: Audio,
  chunk_size: Size,
  max_gap: Size,
) -> List<Chosen> {
  claim if succeeds { plays.have_votes(result) }

  tracks = known.tracks + others.map(each => each.as_track(known.tracks))
  (total, step) = (windows_in(air), chunk_size.ceil_div(hop * window_frames))
  stitcher = cores.fold(
    chunks.divide(total, step, max_gap),
    :in_order,
    Stitcher(tracks, max_gap),
    chunk => {
      found = scan_chunk(known, air, chunk) + scan_versions(library, others, tracks, air, chunk)
      (found, chunk.end * window_frames)
    },
    (edit so_far, take found) => so_far.add(found.0, found.1),
  )

  versions.given_to_tracks(stitcher.finish(), others, known.tracks.size)
}

// Counts the windows from `first` up to `end`, and returns their sightings with none used up.
pub fn sightings(
  known: Index,
  air: Audio,
  first: Size,
  end: Size,
  max_gap: Size,
) -> List<Sighting> {
  found = scan_chunk(known, air, Chunk { first, end, total: windows_in(air), max_gap })
  found.flat_map(run => run.sightings).filter(each => first <= each.window < end)
}
