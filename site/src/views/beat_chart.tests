import test_tabs { BrowserTab, css, open_tab, wait }
import ../audio/speaker { Speaker }
import ../support/ear { Ear, heard }
import ../support/steps { fill_pots }

with test_tabs, Speaker = Ear {}

// Reads the drawn chart, in the notation of `heard`.
fn charted(tab: BrowserTab) -> Text {
  List
    .filled_by(tab.count(css(".beat")), index => {
      column = "#beat-{index + 1}"
      tab.texts(css("{column} .cell")).join("")
        + "+*".repeat(tab.count(css("{column} .fresh")))
        + "+".repeat(tab.count(css("{column} .echo")))
    })
    .join(" ")
}

test "the chart has a column for each beat, and a bar for each run through a word" {
  tab = open_tab("/")
  expect tab.is_visible("Words of 4, 5 and 3 letters come round together every 60 beats.")
  expect tab.texts(css(".cell.seat-0")).join("") == "MWAR".repeat(15)
  expect tab.texts(css(".cell.seat-1")).join("") == "OASIS".repeat(12)
  expect tab.texts(css(".cell.seat-2")).join("") == "MUD".repeat(20)
  expect tab.texts(css(".cell.seat-0.first")).join("") == "W".repeat(15)
  expect tab.texts(css(".spelled small")).join(" ") == "1 4 9 12 19 21 24 36 39 42 52 57"
}

test "a whole cycle sounds just as it's charted" {
  tab = open_tab("/")
  tab.click("Play")
  wait(23.8s)
  tab.click("Pause")
  expect heard() == charted(tab)
  expect tab.texts(css(".beat[aria-selected=true] small")) == ["60"]
}

test "clicking a beat sounds it, as often as it's clicked" {
  tab = open_tab("/")
  tab.click(css("#beat-9"))
  tab.click(css("#beat-9"))
  wait(2s)
  expect heard() == "MID+* MID+*" and tab.is_visible("Beat 9 of 60")
}

test "clicking a beat while playing goes on from there" {
  tab = open_tab("/")
  tab.click("Play")
  wait(200ms)
  tab.click(css("#beat-11"))
  tab.click(css("#beat-11"))
  wait(500ms)
  tab.click("Pause")
  expect heard() == "MOM+* AOU AOU RAD+*"
}

test "a repeated word has a chord each time, and scores once in each cycle" {
  tab = open_tab("/")
  fill_pots(tab, "bat", "aa", "tent")
  tab.click("Play")
  wait(9.4s)
  tab.click("Pause")
  once = "BAT+* AAE TAN+* BAT+ AAT TAE BAN+* AAT TAT+* BAE AAN TAT+"
  expect charted(tab) == once and heard() == "{once} {once}"
  expect tab.texts(css("tbody tr"))
    == ["BAT beat 1, beat 4 2", "TAN beat 3 1", "BAN beat 7 1", "TAT beat 9, beat 12 2"]
  expect tab.texts(css(".sky-word")) == ["BAT", "TAN", "BAN", "TAT"]
  expect tab.attribute(css(".overview .ticks"), "d")
    == "M0.5 3v4M2.5 3v4M3.5 3v4M6.5 3v4M8.5 3v4M11.5 3v4"
}

test "words of the same length are allowed, with a warning" {
  tab = open_tab("/")
  expect tab.count(css(".lockstep")) == 0
  fill_pots(tab, "hot", "mud", "steam")
  expect tab.count(css(".lockstep")) == 1 and tab.count(css(".beat")) == 15
}
