import test_tabs { css, open_tab, role, wait }

with test_tabs

test "the first screen shows three pots spelling a word" {
  tab = open_tab("/")
  expect tab.is_visible(role(:img, "The pots spell MOM"))
  expect tab.texts(css(".letter")) == ["M", "O", "M"]
  expect tab.texts(css(".stone")).join("") == "WARMOASISMUD"
  expect tab.texts(css(".stone.lit")) == ["M", "O", "M"]
  expect tab.count(css(".singing")) == 3
}

test "the pots play and stop through the real speaker" {
  tab = open_tab("/")

  // Play waits for the output, which runs in real time. So Mute starts that beforehand, and the
  // test's clock gets so far ahead of it that it seems to have no lag.
  tab.click("Mute")
  wait(5m)
  tab.click("Play")
  wait(1.5s)
  tab.click("Mute")
  tab.click("Pause")
  expect tab.is_visible("Beat 4 of 60")
}

test "the longest cycle and the puzzles both fit a small phone" {
  tab = open_tab("/?pots=broth.1-sequoia.1-drumbeat.1")
  tab.resize(340, 700)
  expect tab.count(css(".beat")) == 280 and tab.count(css("td .word")) == 65
  expect not tab.overflows_horizontally(css("html"))
  tab.click("Puzzles")
  expect not tab.overflows_horizontally(css("html"))
}

test "a challenge, its medals and their list fit a small phone" {
  tab = open_tab("/?challenge=2")
  tab.resize(340, 700)
  for _ in 0..3 { tab.click("Hint") }
  tab.click("Pause")
  expect not tab.overflows_horizontally(css("html, [aria-label=Challenge]"))
  tab.press_in("List of challenges begun", "enter")
  expect not tab.overflows_horizontally(css("dialog, .begun"))
}

test "Undo and Start over are in words on a small phone, and stay put as a solution comes" {
  tab = open_tab("/")
  tab.resize(340, 700)
  tab.click(each("Puzzles", "Challenges"))
  var drops = List<F64>()
  for geysers in [0, 2] {
    expect tab.count(css(".geyser")) == geysers
    expect tab.texts(css(".undo, .start-over")) == ["Undo", "Start over"]
    expect not tab.overflows_horizontally(css("html, .cards .panel[tabindex], .undo, .start-over"))
    drops.push(tab.bounding_box("Undo").y - tab.bounding_box(css("#stage")).y)
    tab.click("Right pot later")
  }

  expect drops[0] == drops[1]
}

test "the help explains challenges and Undo" {
  tab = open_tab("/")
  tab.click("How to play")
  expect tab.has_text(css("dialog"), "Par is the most that such pots can score.")
  expect tab.has_text(css("dialog"), "Undo takes back your last change to the pots")
}

test "random clicking and typing breaks nothing" {
  set_time_limit(3m)
  tab = open_tab("/")
  tab.click(each("Free play", "Puzzles", "Challenges"))
  tab.run_random_steps(40)
}
