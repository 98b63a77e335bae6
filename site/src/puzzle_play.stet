// The puzzle that's open, and how far the player has got with each.
import json { Json }
import storage
import ./chart { Chart }
import ./puzzle_book { Number }
import ./tray_play
import ./trio { Trio }

pub table PuzzleMedal | label: Str {
  unsolved            | "not solved"
  hinted              | "solved with hints"
  unaided             | "solved"
}

data PuzzleAttempt { pots: Trio? = none, was_hinted: Bool = false, medal: PuzzleMedal = :unsolved }

data PuzzleProgress { attempts: Map<Int, PuzzleAttempt> = Map() }
PuzzleProgress is Json

live progress =
  storage.slot("puzzles", PuzzleProgress {}, on.outside_change: tray_play.forget_changed(:puzzles))

pub var number: Number = 1
pub live current = puzzle_book.numbered(@number)

// Saved pots may be from a version of the page in which this puzzle had another tray.
pub live pots = match attempt(@number).pots {
  some(saved) if @current.allows(saved) => saved
  else => @current.opening()
}

fn attempt(which: Int) -> PuzzleAttempt {
  @progress.value.attempts.get(which) else PuzzleAttempt {}
}

pub fn saved_pots() -> Map<Int, Trio> {
  var found = Map<Int, Trio>()
  for which, saved in @progress.value.attempts { found[which] = saved.pots else continue }
  found
}

pub fn medal(which: Int) -> PuzzleMedal { attempt(which).medal }

pub fn open(which: Number) { @number = which }

pub fn first_unsolved(from: Int) -> Number {
  for which in from..=puzzle_book.last_number {
    if medal(which) == :unsolved { return which }
  }

  1
}

pub fn read_again() { @progress.read_again() }

pub fn save(next: Trio, is_hint: Bool) {
  which = @number
  is_solved = @current.is_solved(Chart(next))
  @progress.change(it => it.put(which, next, is_hint, is_solved))
}

// A medal is settled at the first solution, and is kept whatever is done to the pots afterward.
fn PuzzleProgress.put(edit self, which: Int, next: Trio, is_hint: Bool, is_solved: Bool) {
  claim @attempts.get(which)?.pots == next
  claim every other: Int {
    other == which or @attempts.get(other) == (old @attempts).get(other)
  }

  edit saved = @attempts.get_or_insert(which, PuzzleAttempt {})
  saved.pots = next
  saved.was_hinted = saved.was_hinted or is_hint
  if is_solved and saved.medal == :unsolved {
    saved.medal = if saved.was_hinted { :hinted } else { :unaided }
  }
}
