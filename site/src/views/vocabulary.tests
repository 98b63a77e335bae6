import test_tabs { css, open_tab }
import ../audio/speaker { Speaker }
import ../support/ear { Ear, heard }

with test_tabs, Speaker = Ear {}

test "the vocabulary is in the order heard, until it's sorted" {
  tab = open_tab("/")
  expect tab.texts(css("td .word")).join(" ") == "MOM RIM MID RAD AIM MOD RID ROD AID WAD RAM MAD"
  tab.click("Word")
  expect tab.texts(css("td .word"))[..3] == ["AID", "AIM", "MAD"]
}

test "clicking a word plays its beat, and the playhead meets its tick" {
  tab = open_tab("/")
  tab.click("Hear AIM")
  expect heard() == "AIM+*"
  expect tab.texts(css("tr:has(.now)")) == ["AIM beat 19 1"]
  expect tab.attribute(css("tr:has(.now) .ticks"), "d") == "M18.5 3v4"
  expect tab.attribute(css("tr:has(.now) .playhead"), "d") == "M18.5 0v10"
}
