// Prints what every sound should be, for test/support/studio.mjs to compare with what the page
// plays. Each line is a name and a value, such as "plop-0-M-accented" and its samples, or "MOM" and
// its harmony.
import codec
import /site/src/audio/notes { Harmony, Sound }
import /site/src/audio/synth
import /site/src/chart { Chart }
import /site/src/lexicon { capitals }
import /site/src/trio { Trio, Word }

fn main() {
  Console.print("rate {synth.sample_rate}")
  print_samples("bell", :bell)
  for harmony in Harmony.all {
    print_samples("chord-{harmony.name}", :chord(harmony))
    print_samples("sparkle-{harmony.name}", :sparkle(harmony))
  }

  for seat in trio.seats {
    for letter in "abcdefghijklmnopqrstuvwxyz".bytes {
      print_samples("plop-{seat}-{capitals([letter])}", :plop(seat, letter, false))
      print_samples("plop-{seat}-{capitals([letter])}-accented", :plop(seat, letter, true))
    }
  }

  for word in lexicon.words {
    chart = Chart(Trio(doubled(word[0]), doubled(word[1]), doubled(word[2])))
    for sound in notes.sounds_at(chart, [], 0) {
      if sound is :chord(harmony) { Console.print("{capitals(word)} {harmony.name}") }
    }
  }
}

fn doubled(letter: u8) -> Word {
  Word.of([letter, letter].utf8_lossy()) else panic("not a letter")
}

fn print_samples(name: Str, sound: Sound) {
  var bytes = List<u8>()
  for sample in synth.render(sound) { bytes.put_le32(F32(sample).bits()) }
  Console.print("{name} {codec.base64(bytes)}")
}
