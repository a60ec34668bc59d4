import system { FakeDisk }

with Fs, Disk, FileInfo, FileControl = FakeDisk.new()

fn open_bytes(take bytes: List<u8>) -> Audio {
  Fs.files["a.wav"] = bytes
  open("a.wav")
}

test "samples read back as they were written, between silences" (samples: List<i16>) {
  audio = open_bytes(file_of(samples))
  expect audio.size == samples.size
  expect audio.read(0, samples.size) == samples
  expect audio.read(-2, samples.size + 1) == [i16(0), 0].list() + samples + [0]
  expect audio.read(samples.size + 5, samples.size + 7) == [0, 0]
}

test "a week's header is RF64, and gives the week's size" {
  week = 7 * 24 * 3600 * sample_rate
  expect header(week).starts_with("RF64")
  Fs.files["a.wav"] = header(week)
  expect find_data(io.open("a.wav")) == (80, 2 * week)
}

test "other parts of the file are skipped, with their padding" {
  plain = file_of([7, -7])
  audio = open_bytes(concat([plain[..36], "LIST", [3, 0, 0, 0, 1, 2, 3, 0], plain[36..], "more"]))
  expect audio.read(0, 3) == [7, -7, 0]
}

test "another encoding, number of channels, rate or depth is refused" {
  var bytes = file_of([1, 2])
  bytes[each(20, 22, 24, 34)] += 1
  expect open_bytes(bytes) fails BadAudio { problem: :wrong_format, .. }
}

test "a file that's cut anywhere is refused" {
  bytes = file_of([1, 2])
  expect open_bytes(copy bytes[..each(0..12)]) fails BadAudio { problem: :not_wav, .. }
  expect open_bytes(copy bytes[..each(12..48)]) fails BadAudio { problem: :truncated, .. }
}

test "a damaged header is refused, or its audio can be read" (
  position: u8,
  byte: u8,
  is_long: Bool,
) {
  var bytes = header(if is_long { 1 << 32 } else { 2 }) + encode([1, 2])
  bytes[Int(position) % bytes.size] = byte
  audio = open_bytes(bytes) catch BadAudio(_) { return }
  expect audio.read(0, audio.size).size <= 2
}

test "trimming leaves off a long silence, but not a short one, or all of the audio" {
  trimmed = open_bytes(file_of([0, 32, -32, 33, 0, -32_768, 0, 0])).trimmed(3)
  expect trimmed.size == 5 and trimmed.read(-1, 3) == [0, 33, 0, -32_768]
  expect open_bytes(file_of([99, 0, 0, 0])).trimmed(3).size == 1
  expect open_bytes(file_of([1, 2, 3, 4])).trimmed(3).size == 4
}

test "a file whose header was never filled in is refused" {
  expect open_bytes(header(0) + encode(List.filled(2 * sample_rate, i16(500)))) fails BadAudio {
    ..,
  }
}

test "whatever size a header gives, a file is refused or read to within a second of its end" (
  declared: u16,
  size: u16,
  pattern: List<i16>,
) {
  samples = List.filled_by(size, at => pattern.get(at % (pattern.size + 1)) else 0)
  audio = open_bytes(header(declared) + encode(samples)) catch BadAudio(_) {
    expect declared != size
    return
  }

  expect 0 <= size - audio.size < sample_rate
}

test "tags and a little padding after the audio aren't taken for more of it" {
  picture = List.filled(65_537, u8(7))
  part = concat(["id3 ", [1, 0, 1, 0], picture, [0]])
  for rest in [
    part.repeat(2),
    part + List.filled(500, u8(0)),
    concat(["ID3", picture]),
    List.filled(4096, u8(0)),
  ] {
    expect open_bytes(file_of([1, 2]) + rest).size == 2
  }
}

test "audio that starts like a part of the file isn't taken for one" {
  samples = List.filled_by(sample_rate, at => [i16(9504), 9504, 0, 0][at % 4] + i16(at / 4))
  expect open_bytes(header(0) + encode(samples)) fails BadAudio { problem: :understated, .. }
  expect open_bytes(header(0) + encode([i16(9504), 9504, 0, 0].repeat(2000))) fails BadAudio { .. }
}

expect quantize([0.4, -1.6, 40_000.0, -40_000.0]) == [0, -2, 32767, -32768]
