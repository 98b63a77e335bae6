// Which of the three games is being played, and so which words are in the pots.
import ./challenge_book
import ./challenge_play
import ./chart { Chart }
import ./free_play
import ./player
import ./puzzle { Mark }
import ./puzzle_book { Number }
import ./puzzle_play
import ./trio { Seat, Trio, Word }

pub table Mode | label: Str {
  free         | "Free play"
  puzzles      | "Puzzles"
  challenges   | "Challenges"
}

pub var mode: Mode = if challenge_play.linked is none { :free } else { :challenges }
var seen = Set.of([@mode])

pub live pots = match @mode {
  :free => free_play.pots
  :puzzles => puzzle_play.pots
  :challenges => challenge_play.standing.pots
}

pub live tray: List<Word> = match @mode {
  :free => []
  :puzzles => puzzle_play.current.sorted_tray()
  :challenges => challenge_play.current.tray
}

pub live cycle = Chart(@pots)
pub live marks: List<Mark> = if @mode == :puzzles { puzzle_play.current.marks } else { [] }

pub live is_solved = match @mode {
  :free => false
  :puzzles => puzzle_play.current.is_solved(@cycle)
  :challenges => challenge_play.current.is_at_par(@pots)
}

pub fn set_mode(next: Mode) {
  if next == @mode { return }
  if not @seen.has(next) {
    if next == :puzzles { puzzle_play.open(puzzle_play.first_unsolved(1)) }
    if next == :challenges { challenge_play.open(challenge_play.lowest_without_gold()) }
  }

  @seen.add(next)
  @mode = next
  challenge_play.leave_link()
  player.rewind()
}

pub fn open_puzzle(number: Number) {
  puzzle_play.open(number)
  player.rewind()
}

pub fn open_challenge(number: challenge_book.Number) {
  challenge_play.open(number)
  player.rewind()
}

pub fn set_word(from: Trio, seat: Seat, word: Word) {
  match @mode {
    :free => free_play.arrange(from.with_word(seat, word))
    :puzzles | :challenges => try_answer(puzzle.move_word(from, seat, word), from: from)
  }
}

pub fn shift(seat: Seat, beats: i8) {
  next = @pots.with_pot(seat, @pots.pots[seat].shifted(beats))
  match @mode {
    :free => free_play.arrange(next)
    :puzzles | :challenges => try_answer(next)
  }
}

// The reward for solving a puzzle, or for reaching par, is to hear it from the top.
pub fn try_answer(next: Trio, is_hint: Bool = false, from: Trio? = none) {
  was_solved = @is_solved
  if @mode == :challenges {
    challenge_play.arrange(next, is_hint, from)
  } else {
    puzzle_play.arrange(next, is_hint, from)
  }

  if @is_solved and not was_solved { player.play_from_top() }
}

pub fn step_back() {
  // It saves only as a puzzle or a challenge does, and never as free play.
  claim never uses Storage.set except [puzzle_play.save, challenge_play.save]

  if @mode == :challenges { challenge_play.step_back() } else { puzzle_play.step_back() }
  if @is_solved { player.play_from_top() }
}
