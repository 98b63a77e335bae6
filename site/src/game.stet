// Which of the three games is being played, and so which words are in the pots.
import ./challenge_book
import ./challenge_play
import ./chart { Chart }
import ./free_play
import ./player
import ./puzzle { Mark }
import ./puzzle_book { Number }
import ./puzzle_play
import ./tray_play { Cause, TrayGame }
import ./trio { Seat, Trio, Word }

pub table Mode | label: Str {
  free         | "Free play"
  puzzles      | "Puzzles"
  challenges   | "Challenges"
}

pub var mode: Mode = if challenge_play.linked is none { :free } else { :challenges }
var seen = Set.of([@mode])

pub live pots = match @mode {
  :free => free_play.pots
  :puzzles => puzzle_play.pots
  :challenges => challenge_play.standing.pots
}

pub live tray: List<Word> = match @mode {
  :free => []
  :puzzles => puzzle_play.current.sorted_tray()
  :challenges => challenge_play.current.tray
}

pub live cycle = Chart(@pots)
pub live marks: List<Mark> = if @mode == :puzzles { puzzle_play.current.marks } else { [] }

pub live is_solved = match @mode {
  :free => false
  :puzzles => puzzle_play.current.is_solved(@cycle)
  :challenges => challenge_play.current.is_at_par(@pots)
}

pub fn set_mode(next: Mode) {
  if next == @mode { return }
  if not @seen.has(next) {
    if next == :puzzles { puzzle_play.open(puzzle_play.first_unsolved(1)) }
    if next == :challenges { challenge_play.open(challenge_play.lowest_without_gold()) }
  }

  @seen.add(next)
  @mode = next
  challenge_play.leave_link()
  player.rewind()
}

pub fn open_puzzle(number: Number) {
  puzzle_play.open(number)
  player.rewind()
}

pub fn open_challenge(number: challenge_book.Number) {
  challenge_play.open(number)
  player.rewind()
}

pub fn enter_word(seat: Seat, word: Word) { arrange(@pots.with_word(seat, word)) }

pub fn shift(seat: Seat, beats: i8) {
  arrange(@pots.with_pot(seat, @pots.pots[seat].shifted(beats)))
}

// The reward for solving a puzzle, or for reaching par, is to hear it from the top.
pub fn arrange(next: Trio, cause: Cause = :plain) {
  was_solved = @is_solved
  match @mode {
    :free => free_play.arrange(next)
    :puzzles => tray_play.arrange(:puzzles, next, cause)
    :challenges => tray_play.arrange(:challenges, next, cause)
  }

  if @is_solved and not was_solved { player.play_from_top() }
}

pub fn step_back(within: TrayGame) {
  // It saves only as a puzzle or a challenge does, and never as free play.
  claim never uses Storage.set except [puzzle_play.save, challenge_play.save]

  tray_play.step_back(within)
  if @is_solved { player.play_from_top() }
}
