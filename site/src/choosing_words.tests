// Choosing a puzzle's words by keyboard. On a chooser, `type` picks a word directly.
import random
import test_tabs { BrowserTab, css, wait }
import ./audio/speaker { Speaker }
import ./lexicon { capitals }
import ./puzzle_book
import ./support/ear { Ear, gaps, heard }
import ./support/reading { pots_in }
import ./support/steps { open_puzzle }
import ./views/pot_controls

with test_tabs, Speaker = Ear {}

// Presses keys, such as "down down tab", on a closed chooser.
fn press_keys(tab: BrowserTab, chooser: Str, keys: Str) {
  tab.focus(chooser)
  for key in keys.words() { tab.press(key) }
}

test "the right answer solves a puzzle when it's entered by keyboard" {
  tab = open_puzzle(3)
  tab.type("Left pot", "SNAIL")
  tab.click("Left pot earlier")
  press_keys(tab, "Middle pot", "down down down down tab")
  expect pots_in(tab) == "snail.5-ripple.1-otter.1"
  tab.click("Middle pot earlier")
  press_keys(tab, "Right pot", "up up tab")
  tab.click("Right pot later")
  expect pots_in(tab) == "snail.5-ripple.6-eel.2"
  expect tab.is_visible("Solved!") and tab.is_visible("Puzzle 3, solved")
}

test "the keys trade with the word that they stop on, and not with one that they pass" {
  tab = open_puzzle(3)
  press_keys(tab, "Middle pot", "down down tab")
  expect pots_in(tab) == "frog.1-otter.1-eel.1"
}

test "passing both of the other pots' words leaves them alone, after a reload too" {
  tab = open_puzzle(4)
  for (chooser, word) in [("Left pot", "COMET"), ("Middle pot", "METEOR")] {
    tab.type(chooser, word)
    tab.click("{chooser} earlier")
  }

  press_keys(tab, "Right pot", "up up up up up tab")
  expect pots_in(tab) == "comet.5-meteor.6-sun.1"
  tab.reload()
  tab.click("Puzzles")
  tab.click("Puzzle 4, not solved")
  expect pots_in(tab) == "comet.5-meteor.6-sun.1"
}

test "passing a shorter word doesn't move a starting beat" {
  tab = open_puzzle(4)
  tab.click("Right pot earlier")
  press_keys(tab, "Right pot", "up up up up up down down down down down tab")
  expect pots_in(tab) == "moon.1-comet.1-planet.6"
}

test "any run of keys leaves the pots just as picking its last word would" {
  set_time_limit(2m)
  number = each(2, 3, 4, 5, 11)
  tray = puzzle_book.numbered(number).tray
  keys = ["up", "down", "up", "down", "home", "end"] + tray.map(word => word.first_bytes(1))
  var rng = random.new(number)
  (stepper, picker) = (open_puzzle(number), open_puzzle(number, browser: "mouse"))
  for _ in 0..12 {
    chooser = pot_controls.names[rng.below(3)]
    move = "{chooser} {["earlier", "later"][rng.below(2)]}"
    for tab in [stepper, picker] { tab.click(move) }

    // The second run on a chooser begins afresh, from what the first one left.
    for _ in 0..2 {
      stepper.focus(chooser)
      for _ in 0..=rng.below(6) { stepper.press(keys[rng.below(keys.size)]) }
      stepper.press("tab")
      picker.type(chooser, capitals(stepper.value(chooser)))
      expect pots_in(stepper) == pots_in(picker)
    }
  }
}

test "the arrows reach every word of the tray, in every pot" {
  chooser = pot_controls.names[each(0..3)]
  tab = open_puzzle(4)
  tab.press_in(chooser, "home")
  for word in tab.texts(css(".tray b")) {
    expect capitals(tab.value(chooser)) == word
    tab.press("down")
  }
}

test "a run of keys begins from the word that was just picked" {
  tab = open_puzzle(3)
  tab.type("Middle pot", "FROG")
  press_keys(tab, "Middle pot", "down down tab")
  expect pots_in(tab) == "eel.1-snail.1-otter.1"
}

test "a press of the mouse or a finger ends a run, and each pick then makes its own trade" {
  tab = open_puzzle(3)
  press_keys(tab, "Middle pot", "down")
  tab.fire_event("Middle pot", "pointerdown")
  tab.type("Middle pot", "OTTER")
  expect pots_in(tab) == "eel.1-otter.1-frog.1"
  tab.type("Middle pot", "SNAIL")
  expect pots_in(tab) == "eel.1-snail.1-frog.1"
}

test "a list that's opened by keyboard finishes a run, and its pick stays" {
  tab = open_puzzle(3)
  press_keys(tab, "Middle pot", "down space down enter")
  expect pots_in(tab) == "frog.1-otter.1-eel.1"
  press_keys(tab, "Middle pot", "space down enter")
  expect pots_in(tab) == "frog.1-snail.1-eel.1"
}

test "a run of keys doesn't undo what another tab does meanwhile" {
  (tab, other) = (open_puzzle(3), open_puzzle(3))
  press_keys(tab, "Middle pot", "end")
  other.click("Left pot later")
  tab.press("up")
  expect pots_in(tab) == "frog.2-snail.1-otter.1"
}

// P, R and M are shortcuts everywhere else.
test "a run of keys leaves the rhythm steady" with Speaker = Ear { delay: each(0ms, 200ms) } {
  set_time_limit(2m)
  tab = open_puzzle(4)
  tab.click("Play")
  tab.focus("Middle pot")
  for key in "down down end up home p r m down up".words() {
    wait(390ms)
    tab.press(key)
  }

  tab.press("tab")
  wait(800ms)
  expect gaps() == List.filled(11, 400ms) and not heard().contains("cut off")
  expect tab.attribute("Mute", "aria-pressed") == "false"
}
