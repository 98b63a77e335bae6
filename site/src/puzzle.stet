// A puzzle asks for words on marked beats. Its marks are taken from the chart of a known set of
// words, so it always has an answer. Any other pots that hit the marks are as good.
import ./chart { Chart }
import ./choosing
import ./lexicon
import ./trio { Letters, Seat, Trio, Word }

// A letter that's none is hidden, and any letter will do there, so long as the three make a word.
pub data Mark { beat: Size, clue: [u8?; 3] }

pub fn Mark.text(self) -> Text { lexicon.capitals(@clue.map(letter => letter else '?')) }

pub fn Mark.is_hit(self, chart: Chart) -> Bool {
  spec letters = chart.trio.letters_at(@beat)
  claim result
    == (@beat < chart.trio.cycle()
      and lexicon.is_word(letters)
      and every seat in 0..3 { @clue[seat] is none or @clue[seat] == letters[seat] })

  beat = chart.beats.get(@beat) else return false
  beat.is_word()
    and @allows(0, beat.letters)
    and @allows(1, beat.letters)
    and @allows(2, beat.letters)
}

fn Mark.allows(self, seat: Seat, letters: Letters) -> Bool {
  (@clue[seat] else letters[seat]) == letters[seat]
}

// How many of each mark's letters the player is told.
pub type Clues = three | two | one | zero

// The letter that's singled out moves along from mark to mark, so that every pot gets some clues.
table is_told(clues: Clues, is_singled_out: Bool) -> Bool {
  :three | _     => true
  :two   | false => true
  :one   | true  => true
  _      | _     => false
}

// The tray has the words that the player may use.
pub type Puzzle {
  pub readonly title: Text,
  pub readonly tray: List<Word>,
  pub readonly marks: List<Mark>,
  known: Chart,
}
  claim @tray.size >= 3 and every pot in @known.trio.pots { @tray.has(pot.word) }
  claim @marks.size > 0 and every mark in @marks { mark.is_hit(@known) }
  // The tray has only one of each word, so an answer that used one twice couldn't be entered.
  claim @known.trio.has_different_lengths()
  // The chart has room for only one mark on a beat.
  claim every later, mark in @marks {
    every earlier in 0..later { @marks[earlier].beat < mark.beat }
  }

// Marks stay within this many beats, so that they're all in sight, and soon heard.
const horizon = 60

// Returns none if the tray lacks one of the known words, if two of them have the same length, or if
// they spell too little to mark.
pub fn Puzzle.new(
  title: Str,
  tray: [Word],
  answer: Trio,
  mark_count: Size,
  clues: Clues,
) -> Puzzle? {
  claim if result is some(puzzle) {
    puzzle.known.trio == answer and puzzle.marks.size == mark_count
  }

  if not answer.has_different_lengths() { return none }
  if tray.size < 3 or not answer.pots.all(pot => tray.has(pot.word)) { return none }
  known = Chart(answer)
  scoring = known.beats_where(beat => beat.outcome == :fresh).filter(beat => beat < horizon)
  if not (1 <= mark_count <= scoring.size) { return none }

  marks = List.filled_by(
    mark_count,
    order => mark_from(known, scoring[spread(order, mark_count, scoring.size)], clues, order % 3),
  )

  // There are at least as many places as marks, so no two get the same one.
  prove every later in 0..mark_count {
    every earlier in 0..later {
      spread(earlier, mark_count, scoring.size) < spread(later, mark_count, scoring.size)
    }
  }

  Puzzle { title, tray, marks, known }
}

// Where one of `count` things goes, when they're spread evenly over some places.
fn spread(order: Size, count: Size, places: Size) -> Size { order * places / count }

fn mark_from(known: Chart, beat: Size, clues: Clues, singled_out: Seat) -> Mark {
  require beat < known.beats.size and known.beats[beat].is_word()
  claim result.beat == beat and result.is_hit(known)

  var clue: [u8?; 3] = [none; 3]
  for seat in 0..3 {
    if is_told(clues, seat == singled_out) { clue[seat] = known.beats[beat].letters[seat] }
  }

  Mark { beat, clue }
}

pub fn Puzzle.opening(self) -> Trio {
  claim @allows(result)

  Trio(@tray[0], @tray[1], @tray[2])
}

pub fn Puzzle.sorted_tray(self) -> List<Word> { @tray.sorted_by(word => (word.size, word[..])) }

pub fn Puzzle.allows(self, pots: Trio) -> Bool { pots.pots.all(pot => @tray.has(pot.word)) }

pub fn Puzzle.is_solved(self, chart: Chart) -> Bool {
  // It's solved just when every pot's word is from the tray, and every mark is hit.
  claim result
    == ((every pot in chart.trio.pots { @tray.has(pot.word) })
      and every mark in @marks { mark.is_hit(chart) })

  // Nobody wins with a mark that never comes round, or one where the pots say something else.
  claim if result {
    every mark in @marks {
      mark.beat < chart.beats.size
        and lexicon.is_word(chart.trio.letters_at(mark.beat))
        and every seat, letter in mark.clue {
          letter is none or letter == chart.trio.pots[seat].letter_at(mark.beat)
        }
    }
  }

  @allows(chart.trio) and @marks.all(mark => mark.is_hit(chart))
}

// Nobody is ever set a puzzle that can't be done.
pub proof fn has_an_answer(puzzle: Puzzle) { claim puzzle.is_solved(puzzle.known) }

pub fn Puzzle.hint(self, pots: Trio) -> (Seat, Trio)? { choosing.step_toward(@known.trio, pots) }

spec fn after_hint(puzzle: Puzzle, pots: Trio) -> Trio {
  if puzzle.hint(pots) is some((_, hinted)) { hinted } else { pots }
}

// However muddled the pots are, three hints solve the puzzle.
pub proof fn three_hints_solve(puzzle: Puzzle, pots: Trio) {
  spec hinted = after_hint(puzzle, after_hint(puzzle, after_hint(puzzle, pots)))
  claim puzzle.is_solved(Chart(hinted))
}
