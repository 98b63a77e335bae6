fn said(pot: Pot, beats: Size) -> Text {
  List.filled_by(beats, beat => pot.letter_at(beat)).utf8_lossy()
}

expect said(Pot { word: "mud" }, 7) == "mudmudm"
expect said(Pot { word: "steam", start: 2 }, 9) == "amsteamst"

test "the cycle is the least common multiple of the lengths, and not their product" {
  expect Trio("mud", "clay", "steam").cycle() == 60
  expect Trio("mud", "clay", "geyser").cycle() == 12
  expect Trio("clay", "geyser", "fumarole").cycle() == 24
  expect Trio("steam", "volcano", "fumarole").cycle() == 280
  expect Trio("mud", "pot", "hot").cycle() == 3
}

test "a word that repeats inside itself still counts at its full length" {
  expect Trio("oh", "mama", "murmur").cycle() == 12
}

test "a start wraps around in both directions" {
  expect Pot { word: "mud" }.shifted(-1).start == 2
  expect Pot { word: "mud", start: 2 }.shifted(1).start == 0
}

test "a new word still begins on the beat that the old one did" {
  pot = Pot { word: "volcano", start: each(0..7) }
  expect pot.with_word("mud").letter_at(pot.start) == 'm'
}

expect Trio("mud", "clay", "steam").has_different_lengths()
expect not Trio("mud", "clay", "pot").has_different_lengths()

test "the longest cycle is 280 beats" {
  var longest = 0
  for a in shortest_word..=longest_word {
    for b in shortest_word..=longest_word {
      for c in shortest_word..=longest_word {
        longest = max(longest, least_common_multiple(a, b, c))
      }
    }
  }

  expect longest == 280
}
