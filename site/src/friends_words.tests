// Whose words are in free play's pots, and when they set a best.
import test_tabs { BrowserTab, css, open_tab }
import ./audio/speaker { Speaker }
import ./listening { Ear, enter, fill_pots, words }

with test_tabs, Speaker = Ear {}

// The score, the best, and the words that the card calls a friend's.
fn card(tab: BrowserTab) -> Text {
  score = tab.texts(css(".score b"))[0]
  best = tab.texts(css(".tallies button"))[0].replace("Your best: ", "")
  (["{score}, best {best}"] + tab.texts(css(".friends b"))).join(", ")
}

// The player's pots and best are SALT, AUDIO, POT, for 20.
fn open_link(pots: Str) -> BrowserTab {
  tab = open_tab("/")
  fill_pots(tab, "salt", "audio", "pot")
  tab.visit("/?pots={pots}")
  tab
}

test "a friend's words set no best until the last is gone, and Undo brings one back as theirs" {
  set_time_limit(2m)
  tab = open_link("broth.1-sequoia.1-drumbeat.1")
  enter(tab, "Left pot", "steam")
  expect card(tab) == "40, best 20, SEQUOIA, DRUMBEAT"
  expect tab.texts(css(".friends"))
    == ["These pots don't count toward your best. A friend's words: SEQUOIA, DRUMBEAT"]
  tab.reload()
  enter(tab, "Middle pot", "raccoon")
  expect card(tab) == "31, best 20, DRUMBEAT"
  enter(tab, "Right pot", "planet")
  expect card(tab) == "24, best 24" and not tab.has_text("Score", "friend")

  tab.click("Undo")
  expect words(tab) == "steam raccoon drumbeat" and card(tab) == "31, best 24, DRUMBEAT"
  expect tab.has_text("Score", "A friend's word: DRUMBEAT")
  tab.click("Middle pot later")
  expect card(tab) == "31, best 24, DRUMBEAT"
  enter(tab, "Right pot", "drumbeat")
  expect card(tab) == "31, best 24, DRUMBEAT"
}

test "a link's words that the player had stay theirs, and an unchanged score can set a best" {
  tab = open_link("salt.1-audio.1-trumpet.1")
  expect card(tab) == "28, best 20, TRUMPET"
  enter(tab, "Right pot", "thunder")
  expect card(tab) == "28, best 28"
}

test "putting the best back makes all three words the player's own" {
  set_time_limit(2m)
  tab = open_link("broth.1-sequoia.1-drumbeat.1")
  enter(tab, "Left pot", "steam")
  tab.click("Your best: 20")
  expect words(tab) == "salt audio pot" and card(tab) == "20, best 20"
  enter(tab, "Right pot", "tadpole")
  expect card(tab) == "32, best 32"
}
