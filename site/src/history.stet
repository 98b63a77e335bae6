// The changes that Undo can take back, in each of one game's puzzles or challenges.
import ./trio { Trio }

// By its number, each has a trail of the pots that it has had, which ends with the latest.
pub type History { trails: Map<Int, List<Trio>> = Map() }
  // No step leaves the pots as they were.
  claim every _, trail in @trails {
    every step in 1..trail.size { trail[step - 1] != trail[step] }
  }

pub fn History.new() -> History {
  claim result.trails.is_empty()

  History {}
}

// The pots that led to these, oldest first. There are none if these came from somewhere else.
fn History.earlier(self, which: Int, pots: Trio) -> List<Trio> {
  var trail = copy @trails.get(which) else return []
  if trail.pop() == pots { trail } else { [] }
}

pub fn History.can_undo(self, which: Int, pots: Trio) -> Bool {
  claim result == (@earlier(which, pots).size > 0)

  not @earlier(which, pots).is_empty()
}

// A run of keys moves each word into its `run_origin`. If those are the pots that the last change
// replaced, its word was only passed, and this change takes the place of that one.
pub fn History.record(edit self, which: Int, pots: Trio, next: Trio, run_origin: Trio? = none) {
  spec was = old @earlier(which, pots)
  claim if run_origin is some(found) and was.last() == found {
    @earlier(which, next) == if next == found { was[..was.size - 1] } else { was }
  } else {
    @earlier(which, next) == if next == pots { was } else { was + [pots] }
  }

  claim is_same_elsewhere(self, old self, which)

  var trail = @earlier(which, pots)
  if run_origin is none or trail.last() != run_origin { trail.push(pots) }
  if trail.last() != next { trail.push(next) }
  @trails[which] = trail
}

// Returns the pots to put back, if there's a change to take back.
pub fn History.undo(edit self, which: Int, pots: Trio) -> Trio? {
  spec was = old @earlier(which, pots)
  claim result == was.last()
  claim if result is some(put_back) { @earlier(which, put_back) + [put_back] == was }
  claim is_same_elsewhere(self, old self, which)

  earlier = @earlier(which, pots)
  restored = try earlier.last()
  @trails[which] = earlier
  restored
}

// Forgets the changes to each one whose saved pots are no longer those that it was left with.
pub fn History.forget_changed(edit self, saved_pots: pure fn(Int) -> Trio?) {
  claim every which: Int {
    every pots: Trio {
      @earlier(which, pots)
        == if saved_pots(which) == pots { old @earlier(which, pots) } else { [] }
    }
  }

  @trails.retain((which, trail) => trail.last() == saved_pots(which))
}

spec fn is_same_elsewhere(now: History, was: History, which: Int) -> Bool {
  every other: Int {
    other == which or now.trails.get(other) == was.trails.get(other)
  }
}

// This is only for the claims below. A spec function can't assume that a Map has room to grow.
fn after_change(start: History, which: Int, pots: Trio, next: Trio, run_origin: Trio?) -> History {
  var history = start
  history.record(which, pots, next, run_origin: run_origin)
  history
}

// The pots that one press of Undo gives, and those that a second does.
spec fn two_undos(start: History, which: Int, pots: Trio) -> (Trio?, Trio?) {
  var history = start
  first = history.undo(which, pots) else return (none, none)
  second = history.undo(which, first)
  (first, second)
}

// Whatever came before, Undo gives back the very pots that a change replaced. A second press then
// does what the first would have done without that change.
pub proof fn undo_gives_back_the_pots(start: History, which: Int, pots: Trio, next: Trio) {
  require next != pots

  spec changed = after_change(start, which, pots, next, none)
  claim changed.can_undo(which, next)
  claim two_undos(changed, which, next) == (some(pots), two_undos(start, which, pots).0)
}

// After a run of keys, Undo does just what it would after picking the last word directly.
pub proof fn a_run_is_one_change(
  start: History,
  which: Int,
  found: Trio,
  passed: Trio,
  next: Trio,
) {
  spec passing = after_change(start, which, found, passed, found)
  claim after_change(passing, which, passed, next, found).earlier(which, next)
    == after_change(start, which, found, next, none).earlier(which, next)
}
