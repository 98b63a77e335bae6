import ./trio { Pot, Word }

fn sample() -> Chart { Chart(Trio("bat", "aa", "tent")) }

test "a chart reads the three pots across, on every beat of the cycle" {
  expect sample().beats.map(beat => beat.text()).join(" ")
    == "BAT AAE TAN BAT AAT TAE BAN AAT TAT BAE AAN TAT"
}

test "a word that comes twice scores only the first time" {
  chart = sample()
  expect chart.vocabulary().map(word => lexicon.capitals(word)) == ["BAT", "TAN", "BAN", "TAT"]
  expect chart.score() == 4
  expect chart.beats[..4].map(beat => beat.outcome) == [:fresh, :gurgle, :fresh, :echo]
  expect List.filled_by(13, count => chart.score_after(count))
    == [0, 1, 1, 2, 2, 2, 2, 3, 3, 4, 4, 4, 4]
  expect chart.beats_of(lexicon.letters_of("tat")) == [8, 11]
}

expect Chart(Trio("zz", "qqq", "xxxx")).score() == 0

// Random letters hardly ever spell anything, so these pots are filled from a few likely ones.
data Recipe { letters: [u8; 8], length: trio.Length, start: u8 }

fn Recipe.pot(self) -> Pot {
  text = @letters[..@length].map(byte => "aotpbn"[byte % 6]).utf8_lossy()
  Pot { word: Word.of(text) else panic("not a word"), start: @start % @length }
}

// Writes a pot's word out on a long tape, with no arithmetic for each beat.
fn tape(pot: Pot) -> Text {
  "{pot.word[pot.word.size - pot.start..]}{pot.word.repeat(150)}"
}

test "a chart agrees with three tapes laid side by side" (recipes: [Recipe; 3]) {
  pots = [recipes[0].pot(), recipes[1].pot(), recipes[2].pot()]
  tapes = pots.map(tape)
  chart = Chart(Trio { pots })

  // No cycle is longer than 280 beats.
  var seen = Set<Letters>()
  for at in 0..300 {
    letters = [tapes[0][at], tapes[1][at], tapes[2][at]]
    expect chart.beats[at % chart.beats.size].letters == letters
    if lexicon.words.has(letters) { seen.add(letters) }
  }

  expect chart.vocabulary() == seen.keys() and chart.score() == seen.size
}
