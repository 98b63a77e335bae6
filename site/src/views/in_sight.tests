import test_tabs { BrowserTab, css, open_tab, wait }
import ../audio/speaker { Speaker }
import ../support/ear { Ear }
import ../support/reading { medals_in, pots_in, score_in }

with test_tabs, Speaker = Ear {}

fn open_longest(width: Int, height: Int) -> BrowserTab {
  tab = open_tab("/?pots=broth.1-sequoia.1-drumbeat.1")
  tab.resize(width, height)
  tab
}

// Whether the whole lit column shows, in the chart's box and in a window of this height.
fn is_lit_in_sight(tab: BrowserTab, height: F64 = 800.0) -> Bool {
  lit = tab.bounding_box(css(".beat[aria-selected=true]"))
  box = tab.bounding_box(css("#beats"))
  lit.y >= max(box.y, 0.0) and lit.y + lit.height <= min(box.y + box.height, height)
}

fn top_of(tab: BrowserTab, selector: Str) -> F64 { tab.bounding_box(css(selector)).y }

test "the lit beat stays in sight all through the longest cycle, and the pots don't move" {
  set_time_limit(5m)
  tab = open_longest(1280, 800)
  pots_top = top_of(tab, ".basin")
  tab.type("Tempo", "300")
  tab.click("Play")
  wait(100ms)
  for (beats, number) in [(30, 31), (30, 61), (39, 100), (90, 190), (90, 280), (1, 1)] {
    wait(beats * 200ms)
    expect tab.texts(css(".counter")) == ["Beat {number} of 280"]
    expect is_lit_in_sight(tab) and top_of(tab, ".basin") == pots_top and pots_top >= 0.0
  }
}

test "the chart stays where the player has just scrolled it, and then follows again" {
  set_time_limit(2m)
  tab = open_longest(1280, 800)
  tab.click("Play")
  wait(1s)
  for _ in 0..2 {
    tab.scroll_by(css("#beats"), 0.0, 250.0)
    wait(3s)
    expect not is_lit_in_sight(tab)
  }

  wait(2s)
  expect is_lit_in_sight(tab)
}

test "a page that's scrolled by keyboard comes back to the pots, but only during play" {
  set_time_limit(2m)
  tab = open_longest(1280, 720)
  tab.click("Play")
  wait(1s)
  tab.press("end")
  expect test_tabs.becomes_true(1s, () => top_of(tab, ".basin") < 0.0)
  wait(3s)
  expect top_of(tab, ".basin") < 0.0
  wait(2s)
  expect top_of(tab, ".basin") >= 0.0 and is_lit_in_sight(tab, height: 720.0)

  tab.click("Pause")
  tab.scroll_by(css(".basin"), 0.0, 500.0)
  wait(10s)
  expect top_of(tab, ".basin") < 0.0
}

test "a small laptop gives up some sky, and keeps the pots' letters and the lit beat" {
  set_time_limit(2m)
  tab = open_longest(1366, 650)
  tab.type("Tempo", "300")
  tab.click("Play")
  tab.hover(css(".basin"))
  for _ in 0..5 {
    wait(3s)
    expect is_lit_in_sight(tab, height: 650.0)
    expect tab.bounding_boxes(css(".letter")).all(letter => letter.y >= 0.0)
  }
}

test "a beat that's picked while paused is brought into sight" {
  tab = open_longest(1280, 800)
  tab.press_in("Beats", "left")
  expect tab.texts(css(".counter")) == ["Beat 280 of 280"] and is_lit_in_sight(tab)
  tab.click("Back to beat 1")
  expect is_lit_in_sight(tab)
}

test "play doesn't scroll a phone" {
  tab = open_longest(390, 800)
  pots_top = top_of(tab, ".basin")
  tab.click("Play")
  wait(6s)
  expect top_of(tab, ".basin") == pots_top
}

// Clicks whatever is under the pointer by now.
fn click_in_place(tab: BrowserTab) {
  tab.pointer_down()
  tab.pointer_up()
}

test "a pointer that rests on Undo during play doesn't end up on Hint" {
  set_time_limit(2m)
  tab = open_tab("/?challenge=3")
  tab.resize(1366, 730)
  tab.type("Left pot", "LOBSTER")
  tab.click("Play")
  tab.scroll_by(css(".basin"), 0.0, 120.0)
  tab.hover("Undo")
  pots_top = top_of(tab, ".basin")
  wait(5s)
  expect top_of(tab, ".basin") == pots_top
  click_in_place(tab)
  wait(1s)
  expect pots_in(tab) == "net.1-tide.1-lagoon.1" and top_of(tab, ".basin") == pots_top

  for (chooser, word) in [("Left pot", "LOBSTER"), ("Middle pot", "LAGOON"), ("Right pot", "NET")] {
    tab.type(chooser, word)
  }

  for _ in 0..2 { tab.click("Right pot later") }
  expect pots_in(tab) == "lobster.1-lagoon.1-net.3" and score_in(tab) == 12
  expect medals_in(tab) == "Bronze, Silver, Gold"
}

test "reaching par leaves an arrow under the pointer, until the pointer moves to the sky" {
  set_time_limit(2m)
  tab = open_tab("/?challenge=1")
  tab.resize(1366, 657)
  tab.hover("Right pot later")
  for _ in 0..2 {
    click_in_place(tab)
    wait(600ms)
  }

  expect pots_in(tab) == "pot.1-peat.1-crater.3" and tab.value("Tempo") == "150"
  expect not is_lit_in_sight(tab, height: 657.0)
  tab.hover(css(".basin"))
  expect test_tabs.becomes_true(5s, () => is_lit_in_sight(tab, height: 657.0))
}

// At the top of the page play would scroll down, and from further down it would scroll up.
test "play doesn't scroll the page while the pointer is on any control, whether it's on or off" {
  set_time_limit(5m)
  tab = open_tab("/?pots=hot.1-lava.1-steam.1")
  tab.resize(1366, 657)
  tab.type("Tempo", "300")
  tab.click(each("Free play", "Puzzles", "Challenges"))

  // `point_at` scrolls to show its whole target, so that has to be in the window already.
  (turn, area) = each((-120.0, ".page"), (120.0, ".controls"), (120.0, ".transport"))
  tab.scroll_by(css(".basin"), 0.0, turn)
  wait(5s)
  start = tab.bounding_box(css(area))
  middles = tab.bounding_boxes(css("{area} :is(button, select, input)"))
    .map(box => (box.x + box.width / 2.0, box.y + box.height / 2.0))
    .filter(((_, y)) => y < 657.0)
  expect middles.size >= 4
  tab.click("Play")
  for (x, y) in middles {
    tab.point_at(css(area), x - start.x, y - start.y)
    wait(250ms)
    expect top_of(tab, area) == start.y
  }

  tab.hover(css(".counter"))
  wait(250ms)
  expect is_lit_in_sight(tab, height: 657.0)
}

test "the chart follows each beat in its own box while the pointer holds the page still" {
  set_time_limit(5m)
  tab = open_longest(1366, 657)
  tab.type("Tempo", "300")
  tab.click(css("#beat-265"))
  tab.scroll_by(css(".basin"), 0.0, -500.0)
  tab.scroll_by(css("#beats"), 0.0, -2000.0)
  wait(5s)
  tab.click("Play")
  for _ in 0..20 {
    wait(200ms)
    expect is_lit_in_sight(tab, height: 1000.0) and top_of(tab, ".page") == 0.0
  }

  expect tab.texts(css(".counter")) == ["Beat 5 of 280"]
}

test "a finger that has tapped a control doesn't hold the page still" {
  tab = open_longest(1366, 657)
  tab.tap("Play")
  wait(1s)
  expect is_lit_in_sight(tab, height: 657.0)
}

test "the lit beat is followed in just the windows where the chart has its own box" {
  (width, height, is_roomy) = each((1021, 620, true), (1020, 620, false), (1021, 619, false))
  tab = open_longest(width, height)
  expect (tab.bounding_box(css("#beats")).height < F64(height)) == is_roomy
  tab.press_in("Beats", "left")
  expect is_lit_in_sight(tab, height: F64(height)) == is_roomy
}
