// Reads back what the page shows.
import test_tabs { BrowserTab, css }
import ../trio { Trio }
import ./pots { pots_of }

pub fn words(tab: BrowserTab) -> Text {
  ["Left pot", "Middle pot", "Right pot"].map(field => tab.value(field)).join(" ")
}

// The pots as their controls have them, such as "snail.5-ripple.1-otter.1".
pub fn pots_in(tab: BrowserTab) -> Text {
  starts = tab.texts(css(".start")).map(text => text.replace("starts on ", "").replace("beat ", ""))
  trio.seats.map(seat => "{tab.value(css(".seat-{seat} .pot-word"))}.{starts[seat]}").join("-")
}

pub fn trio_in(tab: BrowserTab) -> Trio { pots_of(pots_in(tab)) }

// The score on the card. This also checks that there's only one, and how it's worded.
pub fn score_in(tab: BrowserTab) -> Int {
  points = tab.texts(css(".score b")).join(" ").to_int() else panic("there isn't one score")
  expect tab.texts(css(".score"))
    == ["{points} {if points == 1 { "word" } else { "words" }} a cycle"]
  points
}

// The open challenge's medals, such as "Bronze, Silver hinted".
pub fn medals_in(tab: BrowserTab) -> Text { tab.texts(css(".cards .medals li")).join(", ") }

pub fn is_erupting(tab: BrowserTab) -> Bool { tab.count(css(".geyser")) > 0 }
