// What puzzles and challenges share: changing the open one's pots, and taking those changes back.
import ./challenge_play
import ./history { History }
import ./puzzle_play
import ./trio { Trio }

pub type TrayGame = puzzles | challenges

// How new pots came about. A `chosen` word was moved into the pots from before its chooser's run of
// keys, which `choosing.run_origin` gives. Undo needs those to make the whole run one change.
pub type Cause = plain | hint | chosen(run_origin: Trio)

var histories = TrayGame.all.map(_ => History())

pub fn can_undo(game: TrayGame) -> Bool {
  (which, pots) = open_in(game)
  @histories[Int(game)].can_undo(which, pots)
}

pub fn arrange(game: TrayGame, next: Trio, cause: Cause) {
  catch_up(game)
  (which, pots) = open_in(game)
  run_origin = if cause is :chosen(origin) { some(origin) } else { none }
  @histories[Int(game)].record(which, pots, next, run_origin: run_origin)
  save(game, next, cause is :hint)
}

pub fn step_back(game: TrayGame) {
  catch_up(game)
  (which, pots) = open_in(game)
  save(game, @histories[Int(game)].undo(which, pots) else return, false)
}

// Each game calls this as it takes in another tab's save.
pub fn forget_changed(game: TrayGame) {
  saved = match game {
    :puzzles => puzzle_play.saved_pots()
    :challenges => challenge_play.saved_pots()
  }

  @histories[Int(game)].forget_changed(which => saved.get(which))
}

// The number of the one that's open, and its pots.
fn open_in(game: TrayGame) -> (Int, Trio) {
  match game {
    :puzzles => (puzzle_play.number, puzzle_play.pots)
    :challenges => (challenge_play.number, challenge_play.standing.pots)
  }
}

// Saving would take in another tab's save that isn't yet heard of, with the history a step ahead of
// the saved pots. That would look like a change to this one, so it's taken in first.
fn catch_up(game: TrayGame) {
  match game {
    :puzzles => puzzle_play.read_again()
    :challenges => challenge_play.read_again()
  }
}

fn save(game: TrayGame, next: Trio, is_hint: Bool) {
  match game {
    :puzzles => puzzle_play.save(next, is_hint)
    :challenges => challenge_play.save(next, is_hint)
  }
}
