import test_tabs { BrowserTab, css, open_tab, wait }
import ./audio/speaker { Speaker }
import ./support/ear { Ear, heard }
import ./support/reading { pots_in }
import ./support/steps { open_puzzle }

with test_tabs, Speaker = Ear {}

test "the keys do what the instructions say" {
  tab = open_tab("/")
  tab.click("How to play")
  expect tab.texts(css("dl.shortcuts")) == ["Play or pause P Back to beat 1 R Mute M"]
  expect tab.has_text(css("dialog"), "reached by keyboard, P, R and M choose words")
  tab.click("Close")
  tab.press("p")
  wait(600ms)
  tab.press("p")
  expect heard() == "MOM+* WAU"
  tab.press("r")
  tab.press("m")
  expect tab.is_visible("Beat 1 of 60") and tab.attribute("Mute", "aria-pressed") == "true"
}

test "typing a word sets off no shortcuts" {
  tab = open_tab("/")
  tab.type("Left pot", "ramp")
  wait(1s)
  expect heard() == "" and tab.attribute("Mute", "aria-pressed") == "false"
}

test "in the chart, the arrows step around the cycle and Space plays" {
  tab = open_tab("/")
  tab.click(css("#beat-1"))
  for key in ["left", "right", "right", "space"] { tab.press(key) }
  wait(200ms)
  tab.press("space")
  expect heard() == "MOM+* RSD MOM+* WAU ASD"
}

test "holding P down plays, and doesn't pause again" {
  tab = open_tab("/")
  tab.key_down("p")
  wait(500ms)
  tab.key_repeat("p")
  tab.key_up("p")
  wait(500ms)
  expect heard() == "MOM+* WAU ASD"
}

fn transport(tab: BrowserTab) -> (List<Text>, Text?) {
  (tab.texts(css(".transport")), tab.attribute("Mute", "aria-pressed"))
}

test "any shortcut, or Space in the chart, does no more for being held down" {
  keys = commands.map(command => "{command.keys}") + ["space"]
  key = keys[each(0..keys.size)]
  tab = open_tab("/")
  tab.click(css("#beat-4"))
  before = transport(tab)
  tab.key_down(key)
  pressed = transport(tab)
  expect pressed != before
  for _ in 0..3 {
    tab.key_repeat(key)
    expect transport(tab) == pressed
  }
}

// A test can't click in a chooser's open list, so this closes it and picks the word directly.
fn pick_with_mouse(tab: BrowserTab, chooser: Str, word: Str) {
  tab.click(chooser)
  tab.press("escape")
  tab.type(chooser, word)
}

test "P pauses after a word is picked with the mouse" {
  tab = open_tab("/?challenge=1")
  tab.click("Play")
  pick_with_mouse(tab, "Middle pot", "POT")
  tab.press("p")
  expect pots_in(tab) == "peat.1-pot.1-crater.1" and tab.is_visible("Play")
}

test "M mutes on a chooser that's reached by mouse, and chooses on one that's reached by keyboard" {
  tab = open_tab("/?challenge=2")
  pick_with_mouse(tab, "Left pot", "TACO")
  tab.press("m")
  expect pots_in(tab) == "taco.1-tea.1-butter.1" and tab.attribute("Mute", "aria-pressed") == "true"
  tab.click("Start over")
  tab.press_in("Left pot earlier", "shift+tab")
  tab.press("m")
  expect pots_in(tab) == "macaroni.1-taco.1-butter.1"
  expect tab.attribute("Mute", "aria-pressed") == "true"
}

test "on a chooser that's reached by mouse or finger, any shortcut does what it does elsewhere" {
  set_time_limit(2m)
  key = "{commands[each(0..commands.size)].keys}"
  (tab, elsewhere) = (open_puzzle(4), open_puzzle(4, browser: "other"))
  elsewhere.type("Middle pot", "SUN")
  for either in [tab, elsewhere] { either.click(css("#beat-4")) }
  if each(true, false) { tab.click("Middle pot") } else { tab.tap("Middle pot") }
  tab.press("escape")

  // Other keys still choose words, and don't make it one that was reached by keyboard.
  tab.press("s")
  expect pots_in(tab) == "moon.1-sun.1-planet.1"
  for either in [tab, elsewhere] {
    either.key_down(key)
    either.key_repeat(key)
  }

  expect transport(tab) == transport(elsewhere) and pots_in(tab) == "moon.1-sun.1-planet.1"
}
