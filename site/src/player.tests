import test_tabs { css, open_tab, role, wait }
import ./support/ear { Ear, gaps, heard }

with test_tabs, Speaker = Ear {}

test "the page is silent until Play is pressed, and again after Pause" {
  tab = open_tab("/")
  wait(2s)
  expect heard() == ""
  tab.click("Play")
  wait(1.5s)
  tab.click("Pause")
  wait(2s)
  expect heard() == "MOM+* WAU ASD RIM+*"
  expect tab.is_visible("Beat 4 of 60") and tab.is_visible(role(:img, "The pots spell RIM"))
  expect tab.texts(css(".sky-word")) == ["MOM", "RIM"]
  expect tab.texts(css(".letter")) == ["R", "I", "M"]
  expect tab.texts(css(".stone.lit")) == ["R", "I", "M"]
  expect tab.attribute(css(".overview .playhead"), "d") == "M3.5 0v10"
}

test "pausing neither repeats a beat nor skips one" {
  tab = open_tab("/")
  for _ in 0..3 {
    tab.click("Play")
    wait(200ms)
    tab.click("Pause")
    wait(1s)
  }

  expect heard() == "MOM+* WAU ASD"
  expect tab.is_visible(role(:img, "The pots show ASD")) and tab.count(css(".singing")) == 0
}

test "Pause cuts off a beat that has set out for the ear, and Play gives it again whole"
    with Speaker = Ear { delay: 200ms } {
  tab = open_tab("/")
  tab.click("Play")
  wait(500ms)
  tab.click("Pause")
  wait(1s)
  expect tab.is_visible("Beat 1 of 60")
  tab.click("Play")
  wait(300ms)
  expect heard() == "MOM+* WAU(cut off) WAU" and tab.is_visible("Beat 2 of 60")
}

test "after the last beat the cycle begins again, and its words score afresh" {
  tab = open_tab("/")
  tab.click("Play")
  wait(23.8s)
  expect tab.is_visible("Beat 60 of 60") and tab.count(css(".sky-word")) == 12
  wait(400ms)
  tab.click("Pause")
  expect heard().ends_with("WSM AIU RSD MOM+*")
  expect tab.is_visible("Beat 1 of 60") and tab.texts(css(".sky-word")) == ["MOM"]
}

test "going back to beat 1 while playing keeps the rhythm" {
  tab = open_tab("/")
  tab.click("Play")
  wait(600ms)
  tab.click("Back to beat 1")
  wait(800ms)
  tab.click("Pause")
  expect heard() == "MOM+* WAU MOM+* WAU"
  expect gaps() == [400ms, 400ms, 400ms]
}

test "the tempo sets the time between beats" {
  tab = open_tab("/")
  tab.click("Play")
  wait(200ms)
  tab.type("Tempo", "240")
  wait(900ms)
  tab.click("Pause")
  expect tab.is_visible("240 a minute")
  expect gaps() == [400ms, 250ms, 250ms]
}

test "a new tempo leaves alone the beats that are already on their way"
    with Speaker = Ear { delay: 500ms } {
  tab = open_tab("/")
  tab.click("Play")
  wait(850ms)
  tab.type("Tempo", "240")
  wait(1s)
  expect heard() == "MOM+* WAU ASD RIM+* MSU"
  expect gaps() == [400ms, 400ms, 250ms, 250ms]
}

test "going back to beat 1 over and over doesn't hold it up" {
  tab = open_tab("/")
  tab.click("Play")
  for _ in 0..30 {
    wait(33ms)
    tab.press("r")
  }

  expect heard() == "MOM+* MOM+* MOM+*" and gaps() == [400ms, 400ms]
}

test "Mute silences the speaker, and a second press brings it back" {
  tab = open_tab("/")
  tab.click("Mute")
  expect tab.attribute("Mute", "aria-pressed") == "true"
  tab.click("Mute")
  expect Speaker.set_muted.calls.map(call => call.args.is_muted) == [true, false]
}

test "the sky keeps the latest words of a long cycle" {
  tab = open_tab("/?pots=broth.1-sequoia.1-drumbeat.1")
  tab.type("Tempo", "300")
  tab.click(css("#beat-260"))
  tab.click("Play")
  wait(4s)
  expect tab.is_visible("Beat 280 of 280") and tab.is_visible("65 so far this cycle")
  expect tab.texts(css(".sky-word")) == tab.texts(css("td .word"))[47..]
}
