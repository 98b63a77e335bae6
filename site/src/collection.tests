import test_tabs { css, open_tab, wait }
import ./audio/speaker { Speaker }
import ./support/ear { Ear }

with test_tabs, Speaker = Ear {}

test "the word list lights the words that have sounded, and not those that are only charted" {
  tab = open_tab("/")
  expect tab.texts(css(".badge")) == ["0"]
  tab.click("Play")
  wait(1.5s)
  tab.click("Pause")
  tab.click("Hear MOM")
  tab.click("Hear AID")
  tab.reload()
  tab.click("Word list")
  expect tab.texts(css("dialog mark")) == ["AID", "MOM", "RIM"]
  expect tab.is_visible("Only these 533 words make a chord. You've heard 3 of them.")
  expect tab.count(css("dialog li")) == 533
  tab.click("Close")
  expect tab.count(css("dialog")) == 0
}

test "words light up while the sound is off" {
  tab = open_tab("/")
  tab.click("Mute")
  tab.click("Play")
  wait(1.5s)
  tab.click("Word list")
  expect tab.texts(css("dialog mark")) == ["MOM", "RIM"]
}
