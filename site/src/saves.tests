// Players have saves like these, so the page has to go on reading them, and writing them just so.
import test_tabs { BrowserTab, css, open_blank_tab, open_tab }
import ./audio/speaker { Speaker }
import ./support/ear { Ear }
import ./support/reading { medals_in, pots_in }
import ./support/steps { enter, open_challenge, open_puzzle }

with test_tabs, Speaker = Ear {}

const pots_save = `{"pots":[{"word":"hot","start":1},{"word":"lava","start":0},{"word":"steam","start":0}],"is_friends":[true,true,true],"set_aside":{"pots":[{"word":"zed","start":1},{"word":"oasis","start":0},{"word":"mud","start":0}]}}`

const puzzles_save = `{"attempts":[[1,{"pots":{"pots":[{"word":"pot","start":0},{"word":"heat","start":0},{"word":"crater","start":1}]},"was_hinted":false,"medal":"unaided"}],[3,{"pots":{"pots":[{"word":"snail","start":4},{"word":"eel","start":0},{"word":"otter","start":0}]},"was_hinted":true,"medal":"unsolved"}]]}`

const challenges_save = `{"attempts":[[2,{"pots":{"pots":[{"word":"taco","start":0},{"word":"macaroni","start":0},{"word":"butter","start":0}]},"best":{"pots":[{"word":"tea","start":0},{"word":"macaroni","start":0},{"word":"butter","start":0}]},"medal":"bronze","unaided":"bronze","was_hinted":true}]]}`

fn open_with_saves() -> BrowserTab {
  tab = open_blank_tab()
  tab.store(:local, "pots", pots_save)
  tab.store(:local, "puzzles", puzzles_save)
  tab.store(:local, "challenges", challenges_save)
  tab.visit("/")
  tab
}

test "free play's save opens with a friend's words, and the player's own set aside" {
  tab = open_with_saves()
  expect pots_in(tab) == "hot.2-lava.1-steam.1"
  expect tab.texts(css(".friends b")) == ["HOT", "LAVA", "STEAM"]
  tab.click("Back to your pots")
  expect pots_in(tab) == "zed.2-oasis.1-mud.1"
}

test "the puzzles' save opens with its medal, its pots and its hint" {
  tab = open_with_saves()
  tab.click("Puzzles")
  expect tab.is_visible("Puzzle 1, solved")
  tab.click("Puzzle 3, not solved")
  expect pots_in(tab) == "snail.5-eel.1-otter.1"
  for (pot, word, move) in [("Middle pot", "RIPPLE", "earlier"), ("Right pot", "EEL", "later")] {
    tab.type(pot, word)
    tab.click("{pot} {move}")
  }

  expect pots_in(tab) == "snail.5-ripple.6-eel.2" and tab.is_visible("Puzzle 3, solved with hints")
}

test "the challenges' save opens with its pots, its best, its medal and its hint" {
  tab = open_with_saves()
  tab.click("Challenges")
  tab.click("Next challenge")
  expect pots_in(tab) == "taco.1-macaroni.1-butter.1" and tab.is_visible("Your best: 7")
  expect medals_in(tab) == "Bronze"
  for _ in 0..3 {
    if not tab.is_disabled("Hint") { tab.click("Hint") }
  }

  expect tab.is_visible("That's par!")
  expect medals_in(tab) == "Bronze, Silver hinted, Gold hinted"
}

test "free play writes its save as it always has" {
  tab = open_tab("/")
  enter(tab, "Left pot", "zed")
  expect tab.stored(:local, "pots")
    == `{"pots":[{"word":"zed","start":1},{"word":"oasis","start":0},{"word":"mud","start":0}],"is_friends":[false,false,false]}`
  tab.visit("/?pots=hot.1-lava.1-steam.1")
  tab.click("Left pot later")
  expect tab.stored(:local, "pots") == pots_save
}

test "the puzzles write their save as they always have" {
  tab = open_puzzle(1)
  for step in ["Right pot later", "Puzzle 3, not solved", "Hint"] { tab.click(step) }
  expect tab.stored(:local, "puzzles") == puzzles_save
}

test "the challenges write their save as they always have" {
  tab = open_challenge(2)
  tab.type("Middle pot", "MACARONI")
  for step in ["Start over", "Hint", "Your best: 7"] { tab.click(step) }
  tab.type("Left pot", "TACO")
  expect tab.stored(:local, "challenges") == challenges_save
}
