// The challenge that's open, and how far the player has got with each.
import json { Json }
import router
import storage
import widgets/toasts
import ./challenge_attempt { ChallengeAttempt }
import ./challenge { Challenge }
import ./challenge_book { Number, last_number }
import ./tray_play
import ./trio { Trio }

data ChallengeProgress { attempts: Map<Int, ChallengeAttempt> = Map() }
ChallengeProgress is Json

live progress = storage.slot(
  "challenges",
  ChallengeProgress {},
  on.outside_change: tray_play.forget_changed(:challenges),
)

pub live linked = challenge_book.read_number(router.query("challenge") else "")

pub var number: Number = @linked else 1
pub live current = challenge_book.numbered(@number)
pub live standing = challenge_attempt.resume(@current, saved(@number))

// It's none until a pot has been changed in that challenge.
pub fn saved(which: Number) -> ChallengeAttempt? { @progress.value.attempts.get(which) }

pub fn saved_pots() -> Map<Int, Trio> {
  var found = Map<Int, Trio>()
  for which, begun in @progress.value.attempts { found[which] = begun.pots }
  found
}

pub fn open(which: Number) {
  @number = which
  if @linked != which { leave_link() }
}

pub fn lowest_without_gold() -> Number {
  for which in 1..=last_number {
    if saved(which)?.medal != some(:gold) { return which }
  }

  1
}

pub fn read_again() { @progress.read_again() }

pub fn save(next: Trio, is_hint: Bool) {
  // Unlike a puzzle, a challenge is listed as begun once it has a save, so that takes a change.
  if next == @standing.pots { return }

  // This goes by the newest save, since another tab may have just set a higher best.
  (which, challenge) = (@number, @current)
  @progress.change(it => it.put(which, challenge, next, is_hint))
}

fn ChallengeProgress.put(edit self, which: Int, challenge: Challenge, next: Trio, is_hint: Bool) {
  claim @attempts.get(which)?.pots == next
  claim every other: Int {
    other == which or @attempts.get(other) == (old @attempts).get(other)
  }

  newest = challenge_attempt.resume(challenge, @attempts.get(which))
  @attempts[which] = newest.after(challenge, next, is_hint)
}

// The address names a challenge only while that one is showing.
pub fn leave_link() {
  if router.query("challenge") is not none { router.replace("/") }
}

task check_link {
  if router.query("challenge") is none or @linked is not none { return }
  toasts.show(
    "That link isn't to a challenge from 1 to {last_number}, so here's free play.",
    kind: :warning,
  )
  leave_link()
}
