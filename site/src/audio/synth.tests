fn peak(samples: [F64]) -> F64 { samples.map(sample => sample.abs()).max() else 0.0 }

// It can be heard, leaves room for the other sounds, and neither begins nor ends with a click.
fn is_clean(sound: Sound) -> Bool {
  samples = render(sound)
  samples.all(sample => sample.is_finite())
    and 0.1 < peak(samples) < 0.45
    and peak([samples[0], samples[samples.size - 1]]) < 0.001
}

// How much of one pitch there is in a sound.
fn strength(samples: [F64], pitch: F64) -> F64 {
  var along = 0.0, across = 0.0
  for index, sample in samples {
    phase = tau * pitch * F64(index) / F64(sample_rate)
    along += sample * phase.cos()
    across += sample * phase.sin()
  }

  along.hypot(across)
}

test "every letter plops cleanly in every pot" {
  expect is_clean(:plop(each(0..3), 'a' + u8(each(0..26)), true))
}

test "every chord and sparkle is clean" (harmony: Harmony) {
  expect is_clean(:chord(harmony)) and is_clean(:sparkle(harmony))
}

expect is_clean(:bell)

test "the chord of A minor has A, C and E, and not the notes beside them" {
  samples = render(:chord(:a_minor))
  for pitch in [220.0, 329.63, 523.25] {
    expect strength(samples, pitch) > 10.0 * strength(samples, pitch * 1.0595)
  }
}

test "a word's first letter is louder" {
  expect peak(render(:plop(1, 'm', true))) > 1.5 * peak(render(:plop(1, 'm', false)))
}

test "the pots go up in pitch from left to right" (letter: u8) {
  expect pitch_of(0, letter) < pitch_of(1, letter) < pitch_of(2, letter)
}

test "no two sounds are the same" {
  var sounds: List<Sound> = [:bell]
  for harmony in Harmony.all { sounds += [:chord(harmony), :sparkle(harmony)] }
  for seat in trio.seats {
    for letter in "abcdefghijklmnopqrstuvwxyz".bytes { sounds.push(:plop(seat, letter, false)) }
  }

  waves = Set.of(sounds.map(sound => render(sound).map(sample => (sample * 1000.0).to_int())))
  expect waves.size == sounds.size
}

test "every chord has its own tones, and its sparkle has them an octave up" {
  harmony = each(Harmony.all)
  (sound, octave) = each((Sound.chord(harmony), 1.0), (Sound.sparkle(harmony), 2.0))
  samples = render(sound)
  for tone in harmony.tones {
    pitch = octave * 440.0 * (F64(tone - 9) / 12.0).exp2()
    expect strength(samples, pitch) > 5.0 * strength(samples, pitch * 1.0595)
  }
}
