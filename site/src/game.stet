// Which of the two games is being played, and so which words are in the pots.
import ./chart { Chart }
import ./free_play
import ./player
import ./puzzle { Mark }
import ./puzzle_book { Number }
import ./puzzle_play
import ./trio { Seat, Trio, Word }

pub table Mode | label: Str {
  free         | "Free play"
  puzzles      | "Puzzles"
}

pub var mode = Mode.free
var has_seen_puzzles = false

pub live pots = if @mode == :puzzles { puzzle_play.pots } else { free_play.pots }
pub live cycle = Chart(@pots)
pub live marks: List<Mark> = if @mode == :puzzles { puzzle_play.current.marks } else { [] }
pub live is_solved = @mode == :puzzles and puzzle_play.current.is_solved(@cycle)

pub fn set_mode(next: Mode) {
  if next == @mode { return }
  if not @has_seen_puzzles { puzzle_play.open(puzzle_play.first_unsolved(1)) }
  @has_seen_puzzles = true
  @mode = next
  player.rewind()
}

pub fn open_puzzle(number: Number) {
  puzzle_play.open(number)
  player.rewind()
}

pub fn set_word(from: Trio, seat: Seat, word: Word) {
  match @mode {
    :free => free_play.arrange(from.with_word(seat, word))
    :puzzles => try_answer(puzzle.move_word(from, seat, word))
  }
}

pub fn shift(seat: Seat, beats: i8) {
  next = @pots.with_pot(seat, @pots.pots[seat].shifted(beats))
  match @mode {
    :free => free_play.arrange(next)
    :puzzles => try_answer(next)
  }
}

// The reward for solving a puzzle is to hear it from the top.
pub fn try_answer(next: Trio, is_hint: Bool = false) {
  was_solved = @is_solved
  puzzle_play.arrange(next, is_hint: is_hint)
  if @is_solved and not was_solved { player.play_from_top() }
}
