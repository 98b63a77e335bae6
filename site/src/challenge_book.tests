import ./lexicon
import ./trio { Word }

// A slow model of the rules, which shares only the list of words with the code. It gives the score
// of three words and their starting beats, or none if they don't count.
fn model_score(words: [Word], starts: [Int], limit: Int) -> Int? {
  (a, b, c) = (words[0].size, words[1].size, words[2].size)
  if a == b or b == c or a == c { return none }
  var spelled = Set<[u8; 3]>()
  for beat in 0..limit {
    letters = [
      words[0][(beat - starts[0]).floor_mod(a)],
      words[1][(beat - starts[1]).floor_mod(b)],
      words[2][(beat - starts[2]).floor_mod(c)],
    ]
    if lexicon.words.has(letters) { spelled.add(letters) }
    if (beat + 1) % a == 0 and (beat + 1) % b == 0 and (beat + 1) % c == 0 { return spelled.size }
  }

  none
}

// The highest score that counts, with every starting beat of every pot.
fn model_highest(words: [Word], limit: Int) -> Int {
  var highest = 0
  for left in 0..words[0].size {
    for middle in 0..words[1].size {
      for right in 0..words[2].size {
        highest = max(highest, model_score(words, [left, middle, right], limit) else return 0)
      }
    }
  }

  highest
}

test "every par is exact, needs a starting beat to move, and is far from the opening pots" {
  set_time_limit(2m)
  chosen = numbered(each(1..=last_number))
  (tray, limit) = (chosen.tray, chosen.limit)
  picks = tray.flat_map(a => tray.flat_map(b => tray.map(c => [a, b, c])))
  expect picks.map(words => model_highest(words, limit)).max() == chosen.par
  expect picks.all(words => model_score(words, [0, 0, 0], limit) != chosen.par)
  expect model_score(tray[..3], [0, 0, 0], limit) is some(opening) and 2 * opening < chosen.par
}

test "the first three are the owner's" {
  expect [1, 2, 3].map(number => "{numbered(number).tray.join(" ")}, {numbered(number).limit}") == [
    "pot peat crater, 12",
    "tea taco butter soup macaroni, 24",
    "net tide lagoon boat shrimp lobster, 42",
  ]
}

test "the rest have six real words, limits from 24 to 56 and a par of 8, and no two are alike" {
  set_time_limit(2m)
  expect source.lines().size == last_number
  book = List.filled_by(last_number, index => numbered(index + 1))
  expect Set.of(book.map(chosen => chosen.tray.sorted())).size == last_number
  for chosen in book[3..] {
    expect chosen.tray.size == 6 and Set.of(chosen.tray).size == 6
    expect chosen.tray.all(word => pantry.stock.has(word)) and chosen.par >= 8
  }

  expect Set.of(book[3..].map(chosen => chosen.limit)).keys().sorted() == [24, 30, 40, 42, 56]
}
