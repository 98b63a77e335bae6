import test_tabs { BrowserTab, css, open_tab, role, wait }
import ../audio/speaker { Speaker }
import ../listening { Ear, fill_pots, heard }

with test_tabs, Speaker = Ear {}

fn left_row(tab: BrowserTab) -> Text { tab.texts(css(".cell.seat-0"))[..6].join("") }

test "a word goes into its pot at Enter, and not while it's half typed" {
  tab = open_tab("/")
  tab.type("Left pot", "Geyser")
  expect left_row(tab) == "MWARMW"
  tab.press("enter")
  expect left_row(tab) == "RGEYSE" and tab.is_visible("Beat 1 of 30")
}

test "leaving a field enters its word" {
  tab = open_tab("/")
  tab.type("Left pot", "hot")
  tab.focus("Play")
  expect left_row(tab) == "THOTHO"
}

test "a suggestion makes as many words as it promised" {
  tab = open_tab("/")
  fill_pots(tab, "hot", "lava", "mud")
  tab.type("Right pot", "stea")
  tab.click(css(".option", text: "STEAM 5 words"))
  expect tab.value("Right pot") == "steam"
  expect tab.texts(css(".beat .fresh")) == ["OAT", "HAM", "TAT", "HAS", "HAT"]
}

test "a word that won't do is explained, and the pot keeps its old one" {
  (typed, message) = each(
    ("", "Use at least 2 letters."),
    ("r2d2", "Use only A to Z."),
    ("volcanoes", "Use at most 8 letters."),
  )
  tab = open_tab("/")
  tab.type("Left pot", typed)
  tab.press("enter")
  expect tab.texts(css("form [role=alert]")) == [message] and left_row(tab) == "MWARMW"
  tab.press("escape")
  expect tab.value("Left pot") == "warm" and not tab.is_visible(message)
}

test "the arrows move a word's first letter to another beat, and wrap around" {
  tab = open_tab("/")
  tab.click("Left pot later")
  expect left_row(tab) == "RMWARM"
  tab.click("Right pot earlier")
  tab.click("Middle pot earlier")
  expect tab.texts(css(".start")) == ["starts on beat 3", "starts on beat 5", "starts on beat 3"]
}

test "a change between two beats is heard on the very next one" {
  tab = open_tab("/")
  tab.click("Play")
  wait(1.2s)
  tab.click("Right pot later")
  wait(200ms)
  tab.click("Pause")
  expect heard() == "MOM+* WAU ASD RID+*" and tab.is_visible(role(:img, "The pots spell RID"))
}

test "the playhead stays in a cycle that has become shorter" {
  tab = open_tab("/")
  tab.click(css("#beat-59"))
  fill_pots(tab, "bat", "aa", "tent")
  expect tab.is_visible("Beat 11 of 12") and tab.is_visible(role(:img, "The pots show AAN"))
}

test "typing in a field that has just been entered replaces its word" {
  tab = open_tab("/")
  tab.focus("Right pot")
  for key in ["o", "x", "enter"] { tab.press(key) }
  expect tab.value("Right pot") == "ox"
}

test "a refusal doesn't move the buttons under the field" {
  tab = open_tab("/")
  before = tab.bounding_box("Left pot later")
  tab.type("Left pot", "x")
  tab.click("Left pot later")
  expect tab.is_visible("Use at least 2 letters.") and left_row(tab) == "RMWARM"
  expect tab.bounding_box("Left pot later") == before
}
