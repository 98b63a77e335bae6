// Free play, where any words may go in the pots, and the aim is as many coincidences as possible.
import random
import router
import storage
import extra/undo
import widgets/toasts
import ./chart { Chart }
import ./link
import ./pantry
import ./trio { Pot, Trio }

// These spell a word on the very first beat, so that the first screen shows what the game is.
const opening = Trio {
  pots: [Pot { word: "warm", start: 1 }, Pot { word: "oasis" }, Pot { word: "mud" }],
}

var history = undo.History<Trio>.new()
live saved_pots = storage.slot("pots", opening, on.outside_change: @history.clear())
live saved_best = storage.slot("best", opening)

pub live pots = @saved_pots.value
pub live best = @saved_best.value
pub live best_score = Chart(@best).score()
pub live can_undo = @history.can_undo()

pub fn arrange(next: Trio) {
  put(next)
  if Chart(next).score() > @best_score { @saved_best.set(next) }
}

fn put(next: Trio) {
  if next == @pots { return }
  @history.record(@pots)
  @saved_pots.set(next)
}

pub fn step_back() {
  var earlier = copy @pots
  if @history.undo(edit earlier) { @saved_pots.set(earlier) }
}

pub fn surprise() {
  var rng = random.new(Random.below(1 << 40))
  arrange(pantry.lively_trio(edit rng))
}

// A friend's pots don't count as the player's best, and Undo brings back what they replaced. The
// address is then cleared, or a reload would throw away the changes made since.
task open_link {
  code = router.query("pots") else return
  if link.decode(code) is some(shared) {
    put(shared)
  } else {
    toasts.show("That link is damaged, so the pots have kept their words.", kind: :warning)
  }

  router.replace("/")
}
