// Reads and writes the program's audio: WAV files of 16-bit mono samples, 8,000 to the second.
// A file that's too long for WAV's 32-bit sizes uses RF64, the broadcasters' extension of it.
import io
import ./speeds { Pace }

pub const sample_rate = 8000

pub table Problem | message: Str {
  not_wav         | "it isn't a WAV file"
  wrong_format    | "it isn't 16-bit mono PCM at 8,000 samples a second"
  truncated       | "it ends before its audio does"
  understated     | "it has more audio than its header says"
}

pub data BadAudio { path: Text, problem: Problem }

const pcm_tag = 1
const extensible_tag = 0xfffe
const size_is_in_ds64 = 0xffff_ffff

// An open file of `stored` samples, which is `size` long when it's read at its `pace`. Any number
// of threads may read it at once.
pub type Audio {
  file: io.File,
  data_at: Size,
  stored: Size,
  pace: Pace = speeds.own_pace,
  pub readonly size: Size,
}

pub fn open(path: Path) -> Audio {
  file = io.open(path)
  (data_at, data_bytes) = find_data(file)
  if data_bytes > file.size() - data_at { fail bad(file, :truncated) }
  if has_more_audio(file, data_at + data_bytes.round_up(2)) { fail bad(file, :understated) }
  Audio { file, data_at, stored: data_bytes / 2, size: data_bytes / 2 }
}

// A recorder that's killed, or that passes 4 GB in a plain WAV, leaves too small a size in the
// header. Says whether there's a second's worth or more from byte `start` on, and it isn't just
// parts of the file, and then a tag or a little padding.
fn has_more_audio(file: io.File, start: Int) -> Bool {
  end = file.size()
  if end - start < 2 * sample_rate { return false }

  var at = start
  while end - at >= 8 {
    heading = read_bytes(file, at, 8)
    if heading.starts_with("ID3") { return false }

    is_ending = heading.starts_with("TAG") or heading.all(byte => byte == 0)
    if is_ending and end - at < 2 * sample_rate { return false }

    size = Int(heading.load_le32(4))
    if not (0 < size <= end - at - 8) or not heading[..4].all(byte => byte is ' '..='~') {
      return true
    }

    at += 8 + size.round_up(2)
  }

  false
}

fn bad(file: io.File, problem: Problem) -> BadAudio { BadAudio { path: file.name, problem } }

fn read_bytes(file: io.File, at: Int, size: Int) -> List<u8> {
  file.read_exact(at, size) else fail bad(file, :truncated)
}

// Checks the format, and returns where the samples start and how many bytes they take.
fn find_data(file: io.File) -> (Size, Size) {
  start = file.read_exact(0, 12) else fail bad(file, :not_wav)
  if not (start.starts_with("RIFF") or start.starts_with("RF64")) or not start.ends_with("WAVE") {
    fail bad(file, :not_wav)
  }

  var at = 12, has_format = false, long_size: Size? = none
  loop {
    heading = read_bytes(file, at, 8)
    size = Int(heading.load_le32(4))
    at += 8
    if heading.starts_with("ds64") {
      declared = read_bytes(file, at, 16).load_le64(8)
      long_size = Size.of(declared) else fail bad(file, :truncated)
    } else if heading.starts_with("fmt ") {
      if not is_supported(read_bytes(file, at, min(size, 26))) { fail bad(file, :wrong_format) }
      has_format = true
    } else if heading.starts_with("data") {
      if not has_format { fail bad(file, :not_wav) }
      return (at, if size == size_is_in_ds64 and long_size is some(long) { long } else { size })
    }

    at += size.round_up(2)
  }
}

fn is_supported(format: [u8]) -> Bool {
  if format.size < 16 { return false }
  tag = format.load_le16(0)
  is_pcm = tag == pcm_tag or (tag == extensible_tag and format.le16(24) == pcm_tag)
  (channels, rate, bits) = (format.load_le16(2), format.load_le32(4), format.load_le16(14))
  is_pcm and channels == 1 and rate == sample_rate and bits == 16
}

// Returns the samples from `start` up to `end`. There's silence before and after the file.
pub fn Audio.read(self, start: Int, end: Int) -> List<i16> {
  require start <= end

  @read_at(@pace, start, end)
}

// Does the same as `read` would at another pace.
pub fn Audio.read_at(self, pace: Pace, start: Int, end: Int) -> List<i16> {
  if pace == speeds.own_pace {
    @read_stored(start, end)
  } else {
    quantize(@played(pace, start, end))
  }
}

// Returns the same audio as a station would play it.
pub fn Audio.at(take self, pace: Pace) -> Audio {
  // It lasts as long as the file would at that speed, to the nearest sample.
  claim 2 * (result.size * (speeds.one + pace.speed) - old @stored * speeds.one).abs()
    <= speeds.one + pace.speed

  Audio { ..self, pace, size: pace.time_for(@stored) }
}

// Does the same as `read_at`, but doesn't round the samples.
pub fn Audio.played(self, pace: Pace, start: Int, end: Int) -> List<F32> {
  pace.play(start, end, (from, to) => @read_stored(from, to).map(sample => F32(sample)))
}

fn Audio.read_stored(self, start: Int, end: Int) -> List<i16> {
  require start <= end

  var bytes = List.filled(2 * (end - start), u8(0))
  @read_stored_into(start, edit bytes)
  bytes.load_le16s(bits => i16.wrap(bits))
}

// Does the same as if the first `turn` samples went on over and over, in both directions.
pub fn Audio.read_looped(self, turn: Size, start: Int, end: Int) -> List<i16> {
  require turn > 0, start <= end

  var out = List<i16>()
  while out.size < end - start {
    from = (start + out.size).floor_mod(turn)
    out.append(@read(from, min(turn, from + end - start - out.size)))
  }

  out
}

// Reads as `read` does from `start` on, but leaves each sample as two bytes, with the low one
// first.
pub fn Audio.read_into(self, start: Int, edit bytes: [u8]) {
  if @pace == speeds.own_pace { return @read_stored_into(start, edit bytes) }

  bytes.copy_from(encode(@read(start, start + bytes.size / 2)))
}

fn Audio.read_stored_into(self, start: Int, edit bytes: [u8]) {
  from = (-2 * start).clamp(0, bytes.size)
  to = (2 * (@stored - start)).clamp(from, bytes.size)
  bytes[..from].fill(0)
  bytes[to..].fill(0)
  if from < to and @file.read_at(@data_at + 2 * start + from, edit bytes[from..to]) < to - from {
    fail bad(@file, :truncated)
  }
}

// A sample that's no louder than this, 60 dB below full scale, is silent.
pub fn is_silent(sample: i16) -> Bool { Int(sample).abs() <= 32 }

// Leaves off the silence at each end where there's at least `shortest` samples of it, unless that's
// all there is.
pub fn Audio.trimmed(take self, shortest: Size) -> Audio {
  require @pace == speeds.own_pace

  head = silence_in(@size, (from, to) => @read(from, to))
  if head == @size { return self }

  tail = silence_in(@size - head, (from, to) => @read(@size - to, @size - from).reversed())
  start = if head >= shortest { head } else { 0 }
  end = if tail >= shortest { @size - tail } else { @size }
  Audio { file: take @file, data_at: @data_at + 2 * start, stored: end - start, size: end - start }
}

// Returns how many of `size` samples come before the first sound.
fn silence_in<E>(size: Size, samples: fn(Size, Size) -> List<i16> fails E) -> Size {
  for from in 0..size by 1024 {
    block = samples(from, min(from + 1024, size))
    if block.find_where(each => not is_silent(each)) is some(at) { return from + at }
  }

  size
}

// Returns what comes before the samples in a file that has `size` of them.
pub fn header(size: Size) -> List<u8> {
  data_bytes = 2 * size
  is_long = data_bytes + 36 >= size_is_in_ds64
  var out = List<u8>()
  if is_long {
    out.extend("RF64")
    out.put_le32(size_is_in_ds64)
    out.extend("WAVEds64")
    out.put_le32(28)
    for n in [data_bytes + 72, data_bytes, size] { out.put_le64(u64(n)) }
    out.put_le32(0)  // No other part of the file is long.
  } else {
    out.extend("RIFF")
    out.put_le32(u32(data_bytes + 36))
    out.extend("WAVE")
  }

  out.extend("fmt ")
  out.put_le32(16)
  out.put_le16(pcm_tag)
  out.put_le16(1)  // channels
  out.put_le32(sample_rate)
  out.put_le32(2 * sample_rate)  // bytes in a second
  out.put_le16(2)                // bytes in a sample
  out.put_le16(16)               // bits in a sample
  out.extend("data")
  out.put_le32(if is_long { size_is_in_ds64 } else { u32(data_bytes) })
  out
}

pub fn encode(samples: [i16]) -> List<u8> {
  var bytes = List.filled(2 * samples.size, u8(0))
  for i, sample in samples { bytes.store_le16(2 * i, u16.wrap(sample)) }
  bytes
}

// Returns a whole file.
pub fn file_of(samples: [i16]) -> List<u8> { header(samples.size) + encode(samples) }

// Converts sound to 16 bits. What's too loud is clipped, as it would be on air.
pub simd fn quantize(sound: [F32]) -> List<i16> {
  sound.map(sample => i16(sample.round_half_even().to_int_clamped(-32768, 32767)))
}
