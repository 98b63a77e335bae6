import ./pantry

// These spell BAT on beats 1 and 4, TAN on 3, BAN on 7, and TAT on 9 and 12.
fn answer() -> Trio { Trio("bat", "aa", "tent") }

fn sample(mark_count: Size, clues: Clues) -> Puzzle {
  Puzzle("Sample", pantry.words_in("tent bat aa cat zzz"), answer(), mark_count, clues)
    else panic("no puzzle")
}

fn described(puzzle: Puzzle) -> Text {
  puzzle.marks.map(mark => "{mark.beat + 1}:{mark.text()}").join(" ")
}

expect described(sample(4, :three)) == "1:BAT 3:TAN 7:BAN 9:TAT"
expect described(sample(4, :two)) == "1:?AT 3:T?N 7:BA? 9:?AT"
expect described(sample(4, :one)) == "1:B?? 3:?A? 7:??N 9:T??"
expect described(sample(2, :zero)) == "1:??? 7:???"

expect Puzzle("Too many marks", pantry.words_in("tent bat aa"), answer(), 5, :three) is none
expect Puzzle("A missing word", pantry.words_in("tent cat aa"), answer(), 2, :three) is none

expect Puzzle("A word twice", pantry.words_in("tent aa cat"), Trio("tent", "aa", "tent"), 1, :three)
  is none

test "a mark takes any word that fits its clue, but not nonsense" {
  other = Chart(Trio("cat", "aa", "tent"))
  expect sample(2, :zero).is_solved(other)
  expect not sample(2, :three).is_solved(other)
  expect not sample(2, :zero).is_solved(Chart(Trio("zzz", "aa", "tent")))
}

test "a word from outside the tray doesn't solve a puzzle" {
  expect not sample(2, :zero).is_solved(Chart(Trio("mat", "aa", "tent")))
}

test "a mark that's past the end of the cycle is never hit" {
  short = Chart(Trio("cc", "aaa", "tttttt"))
  expect Mark { beat: 5, clue: [none; 3] }.is_hit(short)
  expect not Mark { beat: 6, clue: [none; 3] }.is_hit(short)
}
