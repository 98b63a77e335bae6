// Steps that set the page up for a test.
import test_tabs { BrowserTab, open_tab }

pub fn open_puzzle(which: Int, browser: Str = "tab") -> BrowserTab {
  tab = open_tab("/", browser: browser)
  tab.click("Puzzles")
  tab.click("Puzzle {which}, not solved")
  tab
}

pub fn open_challenge(which: Int, browser: Str = "tab") -> BrowserTab {
  tab = open_tab("/", browser: browser)
  tab.click("Challenges")
  enter(tab, "Challenge number", "{which}")
  tab
}

pub fn enter(tab: BrowserTab, field: Str, word: Str) {
  tab.type(field, word)
  tab.press("enter")
}

// Puts three words in the pots of a page that has just opened, all starting on beat 1.
pub fn fill_pots(tab: BrowserTab, left: Str, middle: Str, right: Str) {
  tab.click("Left pot earlier")
  for (field, word) in [("Left pot", left), ("Middle pot", middle), ("Right pot", right)] {
    enter(tab, field, word)
  }
}
