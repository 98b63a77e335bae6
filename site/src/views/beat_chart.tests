import test_tabs { BrowserTab, css, open_tab, wait }
import ../audio/speaker { Speaker }
import ../listening { Ear, heard }

with test_tabs, Speaker = Ear {}

// Reads the drawn chart, in the notation of `heard`.
fn charted(tab: BrowserTab) -> Text {
  List
    .filled_by(tab.count(css(".beat")), index => {
      column = "#beat-{index + 1}"
      tab.texts(css("{column} .cell")).join("")
        + "+*".repeat(tab.count(css("{column} .fresh")))
        + "+".repeat(tab.count(css("{column} .echo")))
    })
    .join(" ")
}

test "the chart has a column for each beat, and a bar for each run through a word" {
  tab = open_tab("/")
  expect tab.is_visible("Words of 4, 5 and 3 letters come round together every 60 beats.")
  expect tab.texts(css(".cell.seat-0")).join("") == "MWAR".repeat(15)
  expect tab.texts(css(".cell.seat-1")).join("") == "OASIS".repeat(12)
  expect tab.texts(css(".cell.seat-2")).join("") == "MUD".repeat(20)
  expect tab.texts(css(".cell.seat-0.first")).join("") == "W".repeat(15)
  expect tab.texts(css(".spelled small")).join(" ") == "1 4 9 12 19 21 24 36 39 42 52 57"
}

test "a whole cycle sounds just as it's charted" {
  tab = open_tab("/")
  tab.click("Play")
  wait(23.8s)
  tab.click("Pause")
  expect heard() == charted(tab)
  expect tab.texts(css(".beat[aria-selected=true] small")) == ["60"]
}

test "clicking a beat sounds it, as often as it's clicked" {
  tab = open_tab("/")
  tab.click(css("#beat-9"))
  tab.click(css("#beat-9"))
  wait(2s)
  expect heard() == "MID+* MID+*" and tab.is_visible("Beat 9 of 60")
}

test "clicking a beat while playing goes on from there" {
  tab = open_tab("/")
  tab.click("Play")
  wait(200ms)
  tab.click(css("#beat-11"))
  tab.click(css("#beat-11"))
  wait(500ms)
  tab.click("Pause")
  expect heard() == "MOM+* AOU AOU RAD+*"
}
