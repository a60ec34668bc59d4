// A made-up radio station. It has a library and a plan, which it doesn't quite keep to, and it
// knows what it really aired, so that a scan can be checked.
import random
import ./sounds
import ./timecode
import ./wav { sample_rate }

const second = sample_rate
const minute = 60 * second
const ducked_gain: F32 = 0.25  // How far a track is turned down under a voice.
const hiss_level: F32 = 250.0

pub type Kind = song | jingle | talk
pub data Sound { kind: Kind, seed: Int, size: Size }
pub data Track { name: Text, sound: Sound }

// The part of a sound that's on air from `start` to `end`, and is turned down from `duck_start` to
// `duck_end`. Its first sample aired at `origin`, or would have.
pub data Airing {
  sound: Sound,
  origin: Int,
  start: Int,
  end: Int,
  gain: F32 = 1.0,
  duck_start: Int = 0,
  duck_end: Int = 0,
}

// `plan` and `truth` are CSV. The truth has the first four columns of a play log.
pub type Station {
  pub readonly library: List<Track>,
  pub readonly plan: Text = "time,track\n",
  pub readonly truth: Text = "status,track,start_sample,end_sample\n",
  airings: List<Airing> = [],
  size: Size,
  rng: random.Rng,
  now: Size = 0,
  lateness: Int = 0,
  last_used: Map<Text, Int> = Map(),
}

pub fn Sound.render(self) -> List<F32> {
  match @kind {
    :song => sounds.song(@seed, @size)
    :jingle => sounds.jingle(@seed, @size)
    :talk => sounds.talk(@seed, @size)
  }
}

pub fn Track.samples(self) -> List<i16> { sounds.quantize(@sound.render()) }

fn random_sound(edit rng: random.Rng, kind: Kind, shortest: Size, longest: Size) -> Sound {
  Sound { kind, seed: rng.below(1 << 62), size: rng.between(shortest, longest) }
}

// Schedules `size` samples of airtime.
pub fn Station.new(seed: Int, songs: Size, jingles: Size, size: Size) -> Station {
  require songs > 0, jingles > 0

  var rng = random.new(seed), library = List<Track>()
  for n in 1..=songs {
    sound = random_sound(edit rng, :song, 150 * second, 270 * second)
    library.push(Track { name: "song-{n.zero_pad(3)}", sound })
  }

  for n in 1..=jingles {
    sound = random_sound(edit rng, :jingle, 3 * second, 12 * second)
    library.push(Track { name: "jingle-{n.zero_pad(3)}", sound })
  }

  var station = Station { library, size, rng }
  while station.now < size {
    match station.rng.below(100) {
      0..=54 => station.add_item(station.pick(0, songs), 1)
      55..=56 => station.add_item(station.pick(0, songs), 2)
      57..=78 => station.add_item(station.pick(songs, songs + jingles), 1)
      79..=84 => station.add_item(station.pick(songs, songs + jingles), station.rng.between(2, 3))
      85..=96 => station.add_unknown(:talk, 5 * second, 2 * minute)
      else => station.add_unknown(:song, 2 * minute, 4 * minute)
    }
  }

  station
}

fn Station.pick(edit self, low: Size, high: Size) -> Track { @library[@rng.between(low, high - 1)] }

// Airs talk, or a song that isn't in the library.
fn Station.add_unknown(edit self, kind: Kind, shortest: Size, longest: Size) {
  sound = random_sound(edit @rng, kind, shortest, longest)
  @airings.push(Airing { sound, origin: @now, start: @now, end: @now + sound.size })
  @now += sound.size
}

// Airs a track some number of times in a row, unless something goes wrong.
fn Station.add_item(edit self, track: Track, times: Int) {
  if @now + times * track.sound.size > @size { return @add_unknown(:talk, minute, minute) }

  // A miss and an extra play of one track, close together, would just be a play that was moved.
  is_rested = @last_used.get(track.name) is not some(used) or @now - used > 20 * minute
  @last_used[track.name] = @now
  @lateness = (@lateness + @rng.between(-second, second)).clamp(-30 * second, 30 * second)
  if is_rested and @rng.chance(0.03) {
    @add_to_plan(track)
    @truth.add("missed,{track.name},,\n")
    return
  }

  is_extra = is_rested and @rng.chance(0.03)
  for _ in 0..times {
    if not is_extra { @add_to_plan(track) }
    @add_play(track, is_extra)
  }
}

fn Station.add_to_plan(edit self, track: Track) {
  @plan.add("{timecode.format(max(@now - @lateness, 0).round_down(second))},{track.name}\n")
}

fn Station.add_play(edit self, track: Track, is_extra: Bool) {
  (sound, start) = (track.sound, @now)
  gain = F32(0.6 + 0.4 * @rng.float())
  var airing = Airing { sound, origin: start, start, end: start + sound.size, gain }
  var crossfade = 0
  if sound.kind is :song {
    match @rng.below(100) {
      0..=5 => airing.end -= @rng.between(5 * second, sound.size - 20 * second)
      6..=7 => {
        skipped = @rng.between(5 * second, minute)
        (airing.origin, airing.end) = (start - skipped, airing.end - skipped)
      }
      8..=32 => @talk_over(edit airing)
      33..=52 => crossfade = @rng.below(second)
      else => {}
    }
  } else if sound.size > 7 * second and @rng.chance(0.05) {
    airing.end -= @rng.between(2 * second, sound.size - 4 * second)
  }

  status = status_of(is_extra, airing.end - start < sound.size)
  @truth.add("{status},{track.name},{start},{airing.end}\n")
  @airings.push(airing)
  @now = airing.end - crossfade
}

table status_of(is_extra: Bool, is_cut: Bool) -> Str {
  false | false => "ok"
  false | true  => "shortened"
  true  | false => "extra"
  true  | true  => "extra_shortened"
}

// Has the presenter talk over a song's start, its end or its middle.
fn Station.talk_over(edit self, edit song: Airing) {
  voice = random_sound(edit @rng, :talk, 3 * second, 12 * second)
  latest = song.end - voice.size
  start = [song.start, latest, @rng.between(song.start, latest)][@rng.below(3)]
  (song.duck_start, song.duck_end) = (start, start + voice.size)
  @airings.push(Airing { sound: voice, origin: start, start, end: start + voice.size })
}

// The recording is rendered in blocks of this many samples, each of which stands alone.
const block_size = 20 * minute

pub fn Station.block_count(self) -> Size { @size.ceil_div(block_size) }

pub fn Station.render_block(self, number: Size) -> List<i16> {
  require number < @block_count()

  start = number * block_size
  mix(@airings, start, min(start + block_size, @size))
}

// Returns what's on air from `start` to `end`, with some hiss.
pub fn mix(airings: [Airing], start: Size, end: Size) -> List<i16> {
  require start <= end

  var rng = random.new(start)
  var out = List.filled_by(end - start, _ => (rng.float32_pair().0 - 0.5) * 2.0 * hiss_level)
  for airing in airings {
    (first, last) = (max(airing.start, start), min(airing.end, end))
    if first >= last { continue }

    sound = airing.sound.render()
    for at in first..last {
      duck = if airing.duck_start <= at < airing.duck_end { ducked_gain } else { 1.0 }
      out[at - start] += sound[at - airing.origin] * airing.gain * duck
    }
  }

  sounds.quantize(out)
}
