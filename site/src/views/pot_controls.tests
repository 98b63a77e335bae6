import random
import test_tabs { BrowserTab, css, open_tab, role, wait }
import ../audio/speaker { Speaker }
import ../support/ear { Ear, heard }
import ../support/reading { pots_in }
import ../support/steps { enter, fill_pots }

with test_tabs, Speaker = Ear {}

fn left_row(tab: BrowserTab) -> Text { tab.texts(css(".cell.seat-0"))[..6].join("") }

test "a word goes into its pot at Enter, and not while it's half typed" {
  tab = open_tab("/")
  tab.type("Left pot", "Geyser")
  expect left_row(tab) == "MWARMW"
  tab.press("enter")
  expect left_row(tab) == "RGEYSE" and tab.is_visible("Beat 1 of 30")
}

test "leaving a field enters its word" {
  tab = open_tab("/")
  tab.type("Left pot", "hot")
  tab.focus("Play")
  expect left_row(tab) == "THOTHO"
}

test "a suggestion makes as many words as it promised" {
  tab = open_tab("/")
  fill_pots(tab, "hot", "lava", "mud")
  tab.type("Right pot", "stea")
  tab.click(css(".option", text: "STEAM 5 words"))
  expect tab.value("Right pot") == "steam"
  expect tab.texts(css(".beat .fresh")) == ["OAT", "HAM", "TAT", "HAS", "HAT"]
}

test "a word that won't do is explained, and the pot keeps its old one" {
  (typed, message) = each(
    ("", "Use at least 2 letters."),
    ("r2d2", "Use only A to Z."),
    ("volcanoes", "Use at most 8 letters."),
  )
  tab = open_tab("/")
  tab.type("Left pot", typed)
  tab.press("enter")
  expect tab.texts(css("form [role=alert]")) == [message] and left_row(tab) == "MWARMW"
  tab.press("escape")
  expect tab.value("Left pot") == "warm" and not tab.is_visible(message)
}

test "the arrows move a word's first letter to another beat, and wrap around" {
  tab = open_tab("/")
  tab.click("Left pot later")
  expect left_row(tab) == "RMWARM"
  tab.click("Right pot earlier")
  tab.click("Middle pot earlier")
  expect tab.texts(css(".start")) == ["starts on beat 3", "starts on beat 5", "starts on beat 3"]
}

test "a change between two beats is heard on the very next one" {
  tab = open_tab("/")
  tab.click("Play")
  wait(1.2s)
  tab.click("Right pot later")
  wait(200ms)
  tab.click("Pause")
  expect heard() == "MOM+* WAU ASD RID+*" and tab.is_visible(role(:img, "The pots spell RID"))
}

test "the playhead stays in a cycle that has become shorter" {
  tab = open_tab("/")
  tab.click(css("#beat-59"))
  fill_pots(tab, "bat", "aa", "tent")
  expect tab.is_visible("Beat 11 of 12") and tab.is_visible(role(:img, "The pots show AAN"))
}

test "typing in a field that has just been entered replaces its word" {
  tab = open_tab("/")
  tab.focus("Right pot")
  for key in ["o", "x", "enter"] { tab.press(key) }
  expect tab.value("Right pot") == "ox"
}

test "a refusal doesn't move the buttons under the field" {
  tab = open_tab("/")
  before = tab.bounding_box("Left pot later")
  tab.type("Left pot", "x")
  tab.click("Left pot later")
  expect tab.is_visible("Use at least 2 letters.") and left_row(tab) == "RMWARM"
  expect tab.bounding_box("Left pot later") == before
}

test "Tab enters a word, and so does a click elsewhere on the page" {
  tab = open_tab("/")
  tab.type("Left pot", "vol")
  if each(true, false) { look_away(tab) }
  if each(true, false) { tab.press("tab") } else { tab.click(css("h1")) }
  tab.reload()
  expect pots_in(tab) == "vol.2-oasis.1-mud.1"
}

// These are the events that the focused left pot gets as the tab is left and come back to.
fn leave(tab: BrowserTab) {
  for name in ["blur", "focusout"] { tab.fire_event("Left pot", name) }
  tab.hide()
}

fn come_back(tab: BrowserTab) {
  tab.show()
  tab.fire_event("Left pot", "focus")
}

fn look_away(tab: BrowserTab) {
  leave(tab)
  come_back(tab)
}

test "looking away between any two keys makes no difference to what's typed, entered or saved" {
  set_time_limit(2m)
  var rng = random.new(each(0..3))
  keys = ["a", "t", "o", "left", "home", "backspace", "shift+left", "enter"]
  (restless, steady) = (open_tab("/"), open_tab("/", browser: "other"))
  for tab in [restless, steady] { tab.focus("Left pot") }
  for _ in 0..16 {
    look_away(restless)
    key = keys[rng.below(keys.size)]
    for tab in [restless, steady] { tab.press(key) }
    expect pots_in(restless) == pots_in(steady) and left_row(restless) == left_row(steady)
    expect restless.stored(:local, "pots") == steady.stored(:local, "pots")
  }
}

test "a half-typed word is still there after its pot is changed in another tab" {
  tab = open_tab("/")
  tab.type("Left pot", "vol")
  leave(tab)
  enter(open_tab("/"), "Left pot", "zed")
  come_back(tab)
  expect tab.value("Left pot") == "vol" and left_row(tab) == "DZEDZE"
  for _ in 0..2 { tab.press("escape") }
  expect tab.value("Left pot") == "zed"
}

test "a chooser that was reached by mouse still leaves M alone after a look at another tab" {
  tab = open_tab("/?challenge=2")
  tab.click("Left pot")
  tab.press("escape")
  tab.fire_event("Left pot", "blur")
  tab.press("m")
  expect tab.value("Left pot") == "tea" and tab.attribute("Mute", "aria-pressed") == "true"
}
