// Words to put in the pots: those that a player types, and a stock of others to suggest.
import random { Rng }
import ./chart { Chart }
import ./trio { Pot, Seat, Trio, Word }

const source: Str = embed "words/pantry.txt"

pub const stock = words_in(source)

// This is for lists in the source, where a bad word stops the build.
pub fn words_in(text: Str) -> List<Word> {
  text.words().list().map(word => Word.of(word) else panic("a listed word doesn't fit in a pot"))
}

pub table Problem | message: Str {
  not_letters     | "Use only A to Z."
  too_short       | "Use at least 2 letters."
  too_long        | "Use at most 8 letters."
}

// Any letters will do, so that a pot can say someone's name.
pub fn read_word(typed: Str) -> Word {
  text = tidy(typed)
  if not text.bytes.all(trio.is_letter) { fail Problem.not_letters }
  if text.size < trio.shortest_word { fail Problem.too_short }
  Word.of(text) else fail Problem.too_long
}

fn tidy(typed: Str) -> Text { typed.trim().lower_ascii() }

pub data Suggestion { word: Word, score: Size }

const max_completions = 6

// What's been typed, and then the best ways to finish it, each with the score that it would make.
pub fn suggestions(pots: Trio, seat: Seat, typed: Str) -> List<Suggestion> {
  prefix = tidy(typed)
  if prefix.is_empty() { return [] }
  var found = stock
    .filter(word => word.starts_with(prefix) and word != prefix)
    .map(word => try_out(pots, seat, word))
  found.sort_by(suggestion => -suggestion.score)
  found.truncate(max_completions)
  if Word.of(prefix) is some(word) { found.insert(0, try_out(pots, seat, word)) }
  found
}

fn try_out(pots: Trio, seat: Seat, word: Word) -> Suggestion {
  Suggestion { word, score: Chart(pots.with_word(seat, word)).score() }
}

// Most words that are drawn at random spell very little together, so this is the best of many
// draws.
pub fn lively_trio(edit rng: Rng) -> Trio {
  shelves = rng.sample([3, 4, 5, 6, 7], 3).map(length => stock.filter(word => word.size == length))
  draws = List.filled_by(60, _ => Trio {
    pots: [draw(edit rng, shelves[0]), draw(edit rng, shelves[1]), draw(edit rng, shelves[2])],
  })

  draws.max_by(pots => Chart(pots).score()) else panic("there were no draws")
}

fn draw(edit rng: Rng, shelf: [Word]) -> Pot {
  word = shelf[rng.below(shelf.size)]
  Pot { word, start: rng.below(word.size) }
}

expect read_word(" Lava ") == "lava"
expect read_word("oh") == "oh" and read_word("fumarole") == "fumarole"
expect read_word(each("", " ", "a")) fails :too_short
expect read_word("volcanoes") fails :too_long
expect read_word(each("hot mud", "r2d2", "café", "é")) fails :not_letters

test "suggestions begin with what was typed, and then go from best to worst" {
  found = suggestions(Trio("hot", "lava", "mud"), 2, "ST")
  expect found.size == 7 and found[0].word == "st"
  expect found.all(suggestion => suggestion.word.starts_with("st"))
  scores = found[1..].map(suggestion => suggestion.score)
  expect scores == scores.sorted().reversed()
  expect suggestions(Trio("hot", "lava", "mud"), 2, "steam")
    == [Suggestion { word: "steam", score: 5 }]
}

test "a lively trio has three different lengths, and spells something" {
  var rng = random.new(each(0..30))
  pots = lively_trio(edit rng)
  expect pots.has_different_lengths() and Chart(pots).score() >= 3
}
