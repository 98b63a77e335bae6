// Free play, where any words may go in the pots, and the aim is as many coincidences as possible.
import random
import router
import storage
import extra/undo
import widgets/toasts
import ./chart { Chart }
import ./link
import ./pantry
import ./trio { Pot, Trio }

// These spell a word on the very first beat, so that the first screen shows what the game is.
const opening = Trio {
  pots: [Pot { word: "warm", start: 1 }, Pot { word: "oasis" }, Pot { word: "mud" }],
}

var history = undo.History<Trio>.new()
live saved_pots = storage.slot("pots", opening, on.outside_change: @history.clear())
live saved_best = storage.slot("best", opening)

// A friend's pots are kept only in the address, so the player's own are safe until one is changed.
live shared = link.decode(router.query("pots") else "")
live is_visiting = @pots != @saved_pots.value

pub live pots = @shared else @saved_pots.value
pub live best = @saved_best.value
pub live best_score = Chart(@best).score()
pub live can_undo = @is_visiting or @history.can_undo()

pub fn arrange(next: Trio) {
  if next == @pots { return }

  // A score that the pots had already may be a friend's, which doesn't count as the player's best.
  score = Chart(next).score()
  if score > @best_score and score != Chart(@pots).score() { @saved_best.set(next) }

  if @is_visiting { @history.record(@saved_pots.value) }
  @history.record(@pots)
  @saved_pots.set(next)
  leave_link()
}

pub fn step_back() {
  if @is_visiting { return leave_link() }
  var earlier = copy @pots
  if @history.undo(edit earlier) { @saved_pots.set(earlier) }
}

pub fn surprise() {
  var rng = random.new(Random.below(1 << 40))
  arrange(pantry.lively_trio(edit rng))
}

fn leave_link() {
  if router.query("pots") is not none { router.replace("/") }
}

task check_link {
  if router.query("pots") is none or @shared is not none { return }
  toasts.show("That link is damaged, so the pots have kept their words.", kind: :warning)
  leave_link()
}
