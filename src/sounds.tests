type Kind = song | jingle | talk

fn sound_of(kind: Kind, seed: Int, size: Size) -> List<F32> {
  match kind {
    :song => song(seed, size)
    :jingle => jingle(seed, size)
    :talk => talk(seed, size)
  }
}

test "a sound has the size that was asked for" {
  size = each(0, 1, 12_345)
  expect sound_of(each(Kind.all), 1, size).size == size
}

test "a sound depends on its seed alone" {
  kind = each(Kind.all)
  expect sound_of(kind, 1, 8000) == sound_of(kind, 1, 8000)
  expect sound_of(kind, 1, 8000) != sound_of(kind, 2, 8000)
}

test "sounds are loud, and leave room to be mixed" {
  sound = sound_of(each(Kind.all), each(1..4), 5 * sample_rate)
  loudness = (sound.sum(sample => F64(sample * sample)) / F64(sound.size)).sqrt()
  expect 1000.0 < loudness < 4000.0
  expect sound.all(sample => sample.abs() < 16_000.0)
}

test "a partial is a fading sine wave" {
  var out = List.filled(1600, F32(0))
  add_partial(edit out, 440.0, 1000.0, 0.5)
  for i in 50..1550 {
    seconds = F64(i) / 8000.0
    expect F64(out[i]).is_near(1000.0 * (-seconds / 0.5).exp() * (tau * 440.0 * seconds).sin(), 0.1)
  }
}
