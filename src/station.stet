// A made-up radio station. It has a library and a plan, which it doesn't quite keep to, and it
// knows what it really aired, so that a scan can be checked.
import random
import ./sounds
import ./speeds { Pace, Range, Speed }
import ./timecode
import ./wav { sample_rate }

const second = sample_rate
const minute = 60 * second
const ducked_gain: F32 = 0.25  // How far a track is turned down under a voice.
const hiss_level: F32 = 250.0

pub type Kind = song | jingle | talk
pub data Sound { kind: Kind, seed: Int, size: Size }
pub data Track { name: Text, sound: Sound }

// The part of a sound that's on air from `start` to `end`, and is turned down from `duck_start` to
// `duck_end`. Its first sample aired at `origin`, or would have.
pub data Airing {
  sound: Sound,
  origin: Int,
  start: Int,
  end: Int,
  gain: F32 = 1.0,
  duck_start: Int = 0,
  duck_end: Int = 0,
  pace: Pace = speeds.own_pace,
}

// `plan` and `truth` are CSV. The truth has the first four columns of a play log, and its speeds if
// there's a `range`. Those are drawn apart from the rest, so that a range of 0 changes nothing.
pub type Station {
  pub readonly library: List<Track>,
  pub readonly plan: Text = "time,track\n",
  pub readonly truth: Text,
  airings: List<Airing> = [],
  size: Size,
  rng: random.Rng,
  range: Range?,
  speed_rng: random.Rng,
  now: Size = 0,
  lateness: Int = 0,
  last_used: Map<Text, Int> = Map(),
}

pub fn Sound.render(self) -> List<F32> {
  match @kind {
    :song => sounds.song(@seed, @size)
    :jingle => sounds.jingle(@seed, @size)
    :talk => sounds.talk(@seed, @size)
  }
}

fn Airing.render(self) -> List<F32> {
  sound = @sound.render()
  if @pace == speeds.own_pace { return sound }

  @pace.play(0, @pace.time_for(sound.size), (from, to) => {
    List.filled_by(to - from, n => sound.get(from + n) else 0.0)
  })
}

pub fn Track.samples(self) -> List<i16> { wav.quantize(@sound.render()) }

fn random_sound(edit rng: random.Rng, kind: Kind, shortest: Size, longest: Size) -> Sound {
  Sound { kind, seed: rng.below(1 << 62), size: rng.between(shortest, longest) }
}

// Schedules `size` samples of airtime.
pub fn Station.new(
  seed: Int,
  songs: Size,
  jingles: Size,
  size: Size,
  range: Range? = none,
) -> Station {
  require songs > 0, jingles > 0

  var rng = random.new(seed), library = List<Track>()
  for n in 1..=songs {
    sound = random_sound(edit rng, :song, 150 * second, 270 * second)
    library.push(Track { name: "song-{n.zero_pad(3)}", sound })
  }

  for n in 1..=jingles {
    sound = random_sound(edit rng, :jingle, 3 * second, 12 * second)
    library.push(Track { name: "jingle-{n.zero_pad(3)}", sound })
  }

  truth = "status,track,start_sample,end_sample{if range is none { "" } else { ",speed" }}\n"
  var station = Station { library, truth, size, rng, range, speed_rng: random.new(~seed) }
  while station.now < size {
    match station.rng.below(100) {
      0..=54 => station.add_item(station.pick(0, songs), 1)
      55..=56 => station.add_item(station.pick(0, songs), 2)
      57..=78 => station.add_item(station.pick(songs, songs + jingles), 1)
      79..=84 => station.add_item(station.pick(songs, songs + jingles), station.rng.between(2, 3))
      85..=96 => station.add_unknown(:talk, 5 * second, 2 * minute)
      else => station.add_unknown(:song, 2 * minute, 4 * minute)
    }
  }

  station
}

fn Station.pick(edit self, low: Size, high: Size) -> Track { @library[@rng.between(low, high - 1)] }

// How many hundredths of a percent a sound may air fast or slow.
fn Station.most_hundredths(self) -> Int { ((@range?.most else 0) + 1) * 10_000 / speeds.one }

table share_off_speed(kind: Kind) -> F64 {
  :song   => 0.5
  :jingle => 0.25
  :talk   => 0.0
}

// Returns all of a sound, from now on.
fn Station.next_airing(edit self, sound: Sound) -> Airing {
  most = if @speed_rng.chance(share_off_speed(sound.kind)) { @most_hundredths() } else { 0 }
  pace = Pace { speed: speeds.from_hundredths(@speed_rng.between(-most, most)) }
  Airing { sound, origin: @now, start: @now, end: @now + pace.time_for(sound.size), pace }
}

fn Station.add_to_truth(edit self, row: Str, speed: Speed?) {
  @truth.add(row)
  if @range is not none { @truth.add(",{speed.map(speeds.format) else ""}") }
  @truth.push('\n')
}

// Airs talk, or a song that isn't in the library.
fn Station.add_unknown(edit self, kind: Kind, shortest: Size, longest: Size) {
  airing = @next_airing(random_sound(edit @rng, kind, shortest, longest))
  @airings.push(airing)
  @now = airing.end
}

// Airs a track some number of times in a row, unless something goes wrong.
fn Station.add_item(edit self, track: Track, times: Int) {
  longest = Pace { speed: speeds.from_hundredths(-@most_hundredths()) }.time_for(track.sound.size)
  if @now + times * longest > @size { return @add_unknown(:talk, minute, minute) }

  // A miss and an extra play of one track, close together, would just be a play that was moved.
  is_rested = @last_used.get(track.name) is not some(used) or @now - used > 20 * minute
  @last_used[track.name] = @now
  @lateness = (@lateness + @rng.between(-second, second)).clamp(-30 * second, 30 * second)
  if is_rested and @rng.chance(0.03) {
    @add_to_plan(track)
    @add_to_truth("missed,{track.name},,", none)
    return
  }

  is_extra = is_rested and @rng.chance(0.03)
  for _ in 0..times {
    if not is_extra { @add_to_plan(track) }
    @add_play(track, is_extra)
  }
}

fn Station.add_to_plan(edit self, track: Track) {
  @plan.add("{timecode.format(max(@now - @lateness, 0).round_down(second))},{track.name}\n")
}

fn Station.add_play(edit self, track: Track, is_extra: Bool) {
  var airing = Airing { ..@next_airing(track.sound), gain: F32(0.6 + 0.4 * @rng.float()) }
  (start, size) = (airing.start, airing.end - airing.start)
  var crossfade = 0
  if track.sound.kind is :song {
    match @rng.below(100) {
      0..=5 => airing.end -= @rng.between(5 * second, size - 20 * second)
      6..=7 => {
        skipped = @rng.between(5 * second, minute)
        (airing.origin, airing.end) = (start - skipped, airing.end - skipped)
      }
      8..=32 => @talk_over(edit airing)
      33..=52 => crossfade = @rng.below(second)
      else => {}
    }
  } else if size > 7 * second and @rng.chance(0.05) {
    airing.end -= @rng.between(2 * second, size - 4 * second)
  }

  status = status_of(is_extra, airing.end - start < size)
  @add_to_truth("{status},{track.name},{start},{airing.end}", airing.pace.speed)
  @airings.push(airing)
  @now = airing.end - crossfade
}

table status_of(is_extra: Bool, is_cut: Bool) -> Str {
  false | false => "ok"
  false | true  => "shortened"
  true  | false => "extra"
  true  | true  => "extra_shortened"
}

// Has the presenter talk over a song's start, its end or its middle.
fn Station.talk_over(edit self, edit song: Airing) {
  voice = random_sound(edit @rng, :talk, 3 * second, 12 * second)
  latest = song.end - voice.size
  start = [song.start, latest, @rng.between(song.start, latest)][@rng.below(3)]
  (song.duck_start, song.duck_end) = (start, start + voice.size)
  @airings.push(Airing { sound: voice, origin: start, start, end: start + voice.size })
}

// The recording is rendered in blocks of this many samples, each of which stands alone.
const block_size = 20 * minute

pub fn Station.block_count(self) -> Size { @size.ceil_div(block_size) }

pub fn Station.render_block(self, number: Size) -> List<i16> {
  require number < @block_count()

  start = number * block_size
  mix(@airings, start, min(start + block_size, @size))
}

// Returns what's on air from `start` to `end`, with some hiss.
pub fn mix(airings: [Airing], start: Size, end: Size) -> List<i16> {
  require start <= end

  var rng = random.new(start)
  var out = List.filled_by(end - start, _ => (rng.float32_pair().0 - 0.5) * 2.0 * hiss_level)
  for airing in airings {
    (first, last) = (max(airing.start, start), min(airing.end, end))
    if first >= last { continue }

    sound = airing.render()
    for at in first..last {
      duck = if airing.duck_start <= at < airing.duck_end { ducked_gain } else { 1.0 }
      out[at - start] += sound[at - airing.origin] * airing.gain * duck
    }
  }

  wav.quantize(out)
}
