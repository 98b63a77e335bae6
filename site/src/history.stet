// The changes that Undo can take back, in each of one game's puzzles or challenges.
import ./trio { Trio }

// By its number, each has a trail of the pots that it has had, which ends with the latest.
pub type History { trails: Map<Int, List<Trio>> = Map() }

pub fn History.new() -> History { History {} }

// The pots that led to these, oldest first. There are none if these came from somewhere else.
fn History.earlier(self, which: Int, pots: Trio) -> List<Trio> {
  var trail = copy @trails.get(which) else return []
  if trail.pop() == pots { trail } else { [] }
}

pub fn History.can_undo(self, which: Int, pots: Trio) -> Bool {
  not @earlier(which, pots).is_empty()
}

// A run of keys makes each word's pots `from` those that it found. Its last word was then only
// passed, so this change takes the place of that one.
pub fn History.record(edit self, which: Int, pots: Trio, next: Trio, from: Trio? = none) {
  var trail = @earlier(which, pots)
  if from is none or trail.last() != from { trail.push(pots) }
  if trail.last() != next { trail.push(next) }
  @trails[which] = trail
}

// Returns the pots to put back, if there's a change to take back.
pub fn History.undo(edit self, which: Int, pots: Trio) -> Trio? {
  earlier = @earlier(which, pots)
  restored = try earlier.last()
  @trails[which] = earlier
  restored
}

// Forgets the changes to each one whose saved pots are no longer those that it was left with.
pub fn History.forget_changed(edit self, saved_pots: fn(Int) -> Trio?) {
  @trails.retain((which, trail) => trail.last() == saved_pots(which))
}
