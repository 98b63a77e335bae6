// Free play, where any words may go in the pots, and the aim is as many coincidences as possible.
import random
import router
import storage
import extra/undo
import widgets/toasts
import ./chart { Chart }
import ./lineup { Lineup, Save }
import ./link
import ./pantry
import ./trio { Pot, Trio }

// These spell a word on the very first beat, so that the first screen shows what the game is.
const opening = Trio {
  pots: [Pot { word: "warm", start: 1 }, Pot { word: "oasis" }, Pot { word: "mud" }],
}

var history = undo.History<Lineup>.new()
live saved_pots = storage.slot("pots", Save(opening), on.outside_change: @history.clear())
live saved_best = storage.slot("best", opening)

// A friend's pots are kept only in the address, so the player's own are safe until one is changed.
live shared = link.decode(router.query("pots") else "")

live saved = @saved_pots.value.lineup()
live shown = if @shared is some(shared) { @saved.visiting(shared) } else { @saved }
live is_visiting = @shown != @saved

pub live pots = @shown.trio()
pub live friends_words = @shown.friends_words()
pub live best_score = Chart(@saved_best.value).score()
pub live can_undo = @is_visiting or @history.can_undo()

pub live can_restore_own =
  not @friends_words.is_empty() and @saved_pots.value.last_own() is not none

pub fn arrange(next: Trio) { put_in(@shown.changed_to(next)) }

pub fn restore_best() { put_in(Lineup.own(@saved_best.value)) }

pub fn restore_own() {
  catch_up()
  put_in(Lineup.own(@saved_pots.value.last_own() else return))
}

pub fn surprise() {
  var rng = random.new(Random.below(1 << 40))
  put_in(Lineup.own(pantry.lively_trio(edit rng)))
}

fn put_in(next: Lineup) {
  if next == @shown { return }

  // It's compared again as it's saved, since another tab may have just set a higher one.
  if next.is_new_best(@saved_best.value) {
    @saved_best.change(best => if next.is_new_best(best) { best = next.trio() })
  }

  catch_up()
  if @is_visiting { @history.record(@saved) }
  @history.record(@shown)
  save(next)
  leave_link()
}

pub fn step_back() {
  catch_up()
  if @is_visiting { return leave_link() }
  var earlier = copy @shown
  if @history.undo(edit earlier) { save(earlier) }
}

// Saving would take in another tab's save that isn't yet heard of, and so clear the history just
// after a step was added. So it's taken in first.
fn catch_up() { @saved_pots.read_again() }

fn save(next: Lineup) { @saved_pots.change(it => it.put(next)) }

fn leave_link() {
  if router.query("pots") is not none { router.replace("/") }
}

task check_link {
  if router.query("pots") is none or @shared is not none { return }
  toasts.show("That link is damaged, so the pots have kept their words.", kind: :warning)
  leave_link()
}
