// Works out the samples of every sound. Times are in seconds, and pitches in hertz.
import math { tau }
import random
import ../trio { Seat }
import ./notes { Harmony, Sound }

pub const sample_rate = 32_000

// How the mud pronounces a letter.
type Manner = vowel(resonance: F64) | pop | hiss | gloop

table manner_of(letter: u8) -> Manner {
  'u'        => :vowel(380.0)
  'o'        => :vowel(560.0)
  'a'        => :vowel(950.0)
  'e'        => :vowel(1700.0)
  'i' or 'y' => :vowel(2300.0)
  'b' or 'c' or 'd' or 'g' or 'k' or 'p' or 'q' or 't' => :pop
  'f' or 'h' or 'j' or 's' or 'v' or 'x' or 'z' => :hiss
  else       => :gloop
}

pub fn render(sound: Sound) -> List<F64> {
  match sound {
    :plop(seat, letter, is_accented) => plop(seat, letter, if is_accented { 0.3 } else { 0.17 })
    :chord(harmony) => chord(harmony.tones.map(hertz))
    :sparkle(harmony) => chimes(harmony.tones.map(tone => hertz(tone + 12)), 0.18)
    :bell => chimes([hertz(24), hertz(31)], 0.4)
  }
}

fn hertz(semitones: Int) -> F64 { 261.63 * (F64(semitones) / 12.0).exp2() }

// Each letter has a step of the pentatonic scale, and each pot is higher than the one to its left.
fn pitch_of(seat: Seat, letter: u8) -> F64 {
  step = Int(letter) % 7 + 4 * seat
  hertz(step / 5 * 12 + [0, 2, 4, 7, 9][step % 5] - 12)
}

fn plop(seat: Seat, letter: u8, volume: F64) -> List<F64> {
  pitch = pitch_of(seat, letter)
  manner = manner_of(letter)
  var rng = random.new(letter)

  // A little bubble follows each big one, at a different moment in each pot, which makes the
  // gurgle.
  lag = 0.07 + 0.04 * F64(seat) + 0.04 * rng.float()
  sampled(0.45, time => {
    spoken = match manner {
      :vowel(resonance) => vowel(pitch, resonance, time)
      :pop => bubble(pitch, 0.045, time) + 0.3 * noise(edit rng) * envelope(0.001, 0.004, time)
      :hiss => 0.8 * bubble(pitch, 0.05, time) + 0.12 * noise(edit rng) * envelope(0.02, 0.05, time)
      :gloop => bubble(pitch, 0.085, time)
    }

    volume * (spoken + 0.22 * bubble(pitch * 2.0, 0.02, time - lag))
  })
}

// A bubble's pitch climbs as it bursts, and that's what makes a tone sound wet.
fn bubble(pitch: F64, decay: F64, time: F64) -> F64 {
  phase = tau * pitch * time * (0.8 + 0.16 * time / decay)
  (phase + 0.7 * phase.sin()).sin() * envelope(0.004, decay, time)
}

// A vowel scoops up to its note and holds it. The overtone nearest its resonance gives it its
// color.
fn vowel(pitch: F64, resonance: F64, time: F64) -> F64 {
  phase = tau * pitch * (time + 0.008 * (-time / 0.02).expm1())
  overtone = max((resonance / pitch).round(), 2.0)
  mouth = (overtone * phase).sin() * (1.0 + phase.cos())
  (0.7 * phase.sin() + 0.14 * mouth) * envelope(0.012, 0.1, time)
}

// Each tone is hummed by two voices that are slightly apart, as a choir's are.
fn chord(pitches: [F64]) -> List<F64> {
  sampled(1.7, time => {
    voices = pitches.sum(pitch => {
      phase = tau * pitch * time
      (phase + 0.8 * phase.sin()).sin() + 0.5 * (phase * 1.004).sin()
    })

    0.075 * voices * envelope(0.025, 0.5, time)
  })
}

// The chimes are struck one after another, and each one's bright overtone dies away first.
fn chimes(pitches: [F64], decay: F64) -> List<F64> {
  sampled(5.0 * decay, time => {
    var total = 0.0
    for order, pitch in pitches {
      level = envelope(0.002, decay, time - 0.055 * F64(order))
      phase = tau * pitch * time
      total += level * (phase.sin() + 0.3 * level * level * (4.0 * phase).sin())
    }

    0.09 * total
  })
}

// The basin's answer to a single click, which is noise that dies away and grows duller.
pub fn reverberation(seed: Int) -> List<F64> {
  var rng = random.new(seed), smoothed = 0.0
  sampled(1.6, time => {
    smoothed += (noise(edit rng) - smoothed) * 0.4 * (-time).exp()
    smoothed * envelope(0.02, 0.35, time)
  })
}

fn noise(edit rng: random.Rng) -> F64 { rng.float() * 2.0 - 1.0 }

fn envelope(attack: F64, decay: F64, time: F64) -> F64 {
  if time <= 0.0 { 0.0 } else { min(time / attack, 1.0) * (-time / decay).exp() }
}

// The last tenth of a second fades out, so that no sound ends with a click.
fn sampled(seconds: F64, wave: fn(F64) -> F64) -> List<F64> {
  count = (seconds * F64(sample_rate)).to_int_clamped(0, 10 * sample_rate)
  List.filled_by(count, index => {
    time = F64(index) / F64(sample_rate)
    wave(time) * min((seconds - time) / 0.1, 1.0)
  })
}
