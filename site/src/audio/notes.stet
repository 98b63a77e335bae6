// Which sounds belong to a beat of the chart.
import ../chart { Chart }
import ../lexicon
import ../puzzle { Mark }
import ../trio { Letters, Seat }

// Each chord is in C major, so that it suits the pentatonic plops under it. Its tones are in
// semitones from middle C.
pub table Harmony | tones: [Int; 4] {
  c_major         | [-12, -5, 4, 12]
  d_minor         | [-10, -3, 5, 12]
  e_minor         | [-8, -1, 7, 14]
  f_major         | [-7, 0, 9, 16]
  g_major         | [-5, 2, 11, 19]
  a_minor         | [-3, 4, 12, 16]
}

pub type Sound =
  | plop(seat: Seat, letter: u8, is_accented: Bool)
  | chord(Harmony)
  | sparkle(Harmony)  // A run of chimes, for a word that scores.
  | bell              // For a marked beat that's hit.

// A word always has the same chord, so a returning word can be known by ear.
fn harmony_of(word: Letters) -> Harmony {
  Harmony.all[(Int(word[0]) + word[1] / 2 + word[2]) % Harmony.all.size]
}

pub fn sounds_at(chart: Chart, marks: [Mark], at: Size) -> List<Sound> {
  require at < chart.beats.size
  spec charted = chart.beats[at]

  // Each pot plops the letter that the chart shows for it, accented if its word starts there, and
  // there are no other plops.
  claim every seat in 0..3 {
    result.get(seat) is some(:plop(pot, letter, is_accented))
      and pot == seat
      and letter == charted.letters[seat]
      and is_accented == (at % chart.trio.pots[seat].word.size == chart.trio.pots[seat].start)
  }

  claim every later in 3..result.size { result[later] is not :plop(_, _, _) }

  // The chord, the sparkle and the bell sound just when the chart shows a word, a point and a hit.
  claim result.any(sound => sound is :chord(_)) == charted.is_word()
  claim result.any(sound => sound is :sparkle(_)) == (charted.outcome == :fresh)
  claim result.has(:bell) == marks.any(mark => mark.beat == at and mark.is_hit(chart))

  // None of those sounds twice.
  claim result.count(sound => sound is :chord(_)) <= 1
  claim result.count(sound => sound is :sparkle(_)) <= 1
  claim result.count(sound => sound is :bell) <= 1

  // Whatever the chart says, nonsense never gets a chord and a word never goes without one.
  claim result.any(sound => sound is :chord(_)) == lexicon.is_word(chart.trio.letters_at(at))

  beat = chart.beats[at]
  var sounds: List<Sound> = [plop(chart, at, 0), plop(chart, at, 1), plop(chart, at, 2)]
  if beat.is_word() { sounds.push(:chord(harmony_of(beat.letters))) }
  if beat.outcome == :fresh { sounds.push(:sparkle(harmony_of(beat.letters))) }
  if marks.any(mark => mark.beat == at and mark.is_hit(chart)) { sounds.push(:bell) }
  sounds
}

// A word's first letter is accented, which lets the three lengths be heard against each other.
fn plop(chart: Chart, at: Size, seat: Seat) -> Sound {
  :plop(seat, chart.beats[at].letters[seat], chart.trio.pots[seat].place_at(at) == 0)
}

test "a word's chord comes again with its echo, but its sparkle doesn't" {
  sample = Chart(trio.Trio("bat", "aa", "tent"))
  harmony = harmony_of(lexicon.letters_of("bat"))
  expect sounds_at(sample, [], 0)[3..] == [:chord(harmony), :sparkle(harmony)]
  expect sounds_at(sample, [], 1).size == 3
  expect sounds_at(sample, [], 3)
    == [:plop(0, 'b', true), :plop(1, 'a', false), :plop(2, 't', false), :chord(harmony)]
}
