import random
import test_tabs { BrowserTab, css, open_tab, wait }
import ./audio/speaker { Speaker }
import ./lexicon { capitals }
import ./support/ear { Ear, heard, recording }
import ./support/reading { is_erupting, medals_in, pots_in, score_in, trio_in }
import ./support/steps { enter, open_challenge }
import ./views/pot_controls

with test_tabs, Speaker = Ear {}

fn text_of(tab: BrowserTab, selector: Str) -> Text { tab.texts(css(selector)).join(", ") }

// The score, the best and the medals, such as "7, best 7, Bronze".
fn card(tab: BrowserTab) -> Text {
  best = text_of(tab, ".best").replace("Your best: ", "")
  "{score_in(tab)}, best {best}, {medals_in(tab)}"
}

fn click_times(tab: BrowserTab, label: Str, times: Int) {
  for _ in 0..times { tab.click(label) }
}

test "the first challenge goes from no medal to gold, and then plays from the top" {
  tab = open_tab("/")
  tab.click("Challenges")
  expect tab.is_visible("Challenge 1") and pots_in(tab) == "pot.1-peat.1-crater.1"
  expect card(tab) == "1, best 1, No medal" and tab.is_visible("Bronze needs 3.")
  expect tab.is_visible("Par: 6") and tab.is_visible("Limit: 12 beats")
  tab.click("Right pot earlier")
  expect pots_in(tab) == "pot.1-peat.1-crater.6" and card(tab) == "3, best 3, Bronze"
  click_times(tab, "Right pot earlier", 2)
  expect pots_in(tab) == "pot.1-peat.1-crater.4" and card(tab) == "4, best 4, Bronze"
  expect tab.is_visible("Silver needs 5.") and not is_erupting(tab)
  tab.click(css("#beat-5"))
  click_times(tab, "Right pot earlier", 2)
  expect pots_in(tab) == "pot.1-peat.1-crater.2" and card(tab) == "6, best 6, Bronze, Silver, Gold"
  expect tab.is_visible("That's par!") and tab.is_visible("There's no higher medal.")
  wait(1s)
  expect is_erupting(tab) and heard() == "OPR PPR OEC TAR+*"
}

test "only a higher score replaces the best, and its button puts it back" {
  tab = open_challenge(2)
  expect tab.is_visible("Par: 11") and card(tab) == "3, best 3, No medal"
  tab.type("Middle pot", "MACARONI")
  expect card(tab) == "7, best 7, Bronze"
  tab.type("Left pot", "TACO")
  expect card(tab) == "2, best 7, Bronze"
  tab.click("Middle pot later")
  expect card(tab) == "8, best 8, Bronze" and tab.is_visible("Silver needs 9.")
  click_times(tab, "Middle pot later", 2)
  expect pots_in(tab) == "taco.1-macaroni.4-butter.1" and card(tab) == "8, best 8, Bronze"
  tab.click("Your best: 8")
  expect pots_in(tab) == "taco.1-macaroni.2-butter.1"
}

test "pots with two words of one length score, but don't count" {
  tab = open_challenge(2)
  expect text_of(tab, ".verdict") == "These pots count, with a cycle of 12 beats."
  tab.type("Middle pot", "SOUP")
  tab.type("Left pot", "TACO")
  expect pots_in(tab) == "taco.1-soup.1-butter.1" and tab.is_visible("Beat 1 of 12")
  expect card(tab) == "4, best 3, No medal"
  expect text_of(tab, ".verdict") == "These pots don't count: the three lengths must differ."
}

test "a cycle that's over the limit plays in full but doesn't count, and free play is left alone" {
  set_time_limit(2m)
  tab = open_challenge(3)
  expect tab.is_visible("Par: 12") and card(tab) == "2, best 2, No medal"
  tab.type("Left pot", "LOBSTER")
  tab.type("Middle pot", "LAGOON")
  tab.type("Right pot", "BOAT")
  expect card(tab) == "18, best 2, No medal" and not is_erupting(tab) and tab.is_visible("Play")
  expect text_of(tab, ".verdict")
    == "These pots don't count: the cycle of 84 beats is over the limit."
  tab.click("Play")
  wait(83 * 400ms + 200ms)
  tab.click("Pause")
  expect tab.is_visible("Beat 84 of 84") and recording().size == 84
  expect heard().bytes.filter(byte => byte is 'A'..='Z') == tab.texts(css(".cell")).join("").bytes
  expect heard().bytes.count(byte => byte == '*') == 18 and text_of(tab, ".badge") == "18"

  tab.type("Right pot", "NET")
  expect text_of(tab, ".verdict") == "These pots count, with a cycle of 42 beats."
  expect card(tab) == "5, best 5, No medal"
  tab.click("Middle pot earlier")
  expect card(tab) == "11, best 11, Bronze, Silver" and tab.is_visible("Gold needs 12.")
  tab.click("Middle pot earlier")
  expect pots_in(tab) == "lobster.1-lagoon.5-net.1" and is_erupting(tab)
  expect card(tab) == "12, best 12, Bronze, Silver, Gold"
  tab.click("Free play")
  expect pots_in(tab) == "warm.2-oasis.1-mud.1" and tab.is_visible("Your best: 12")
  tab.click("Puzzles")
  expect pots_in(tab) == "pot.1-heat.1-crater.1" and tab.is_visible("Puzzle 3, not solved")
}

test "medals that follow a hint are marked for good, and an earlier one stays unaided" {
  tab = open_challenge(2)
  tab.type("Middle pot", "MACARONI")
  for _ in 0..3 {
    if score_in(tab) != 11 { tab.click("Hint") }
  }

  medals = "Bronze, Silver hinted, Gold hinted"
  expect card(tab) == "11, best 11, {medals}" and tab.is_disabled("Hint")
  answer = trio_in(tab)
  tab.click("Start over")
  tab.reload()
  tab.click("Challenges")
  tab.click("Next challenge")
  expect pots_in(tab) == "tea.1-taco.1-butter.1" and card(tab) == "3, best 11, {medals}"
  for seat, pot in answer.pots {
    tab.type(pot_controls.names[seat], capitals(pot.word))
    click_times(tab, "{pot_controls.names[seat]} later", pot.start)
  }

  expect card(tab) == "11, best 11, {medals}"
}

test "the keys pass words without a trace on the pots, and the tray gives each one's length and pot" {
  tab = open_challenge(3)
  tab.focus("Left pot")
  while tab.value("Left pot") != "lobster" { tab.press("down") }
  tab.press("tab")
  expect pots_in(tab) == "lobster.1-tide.1-lagoon.1" and score_in(tab) == 7
  expect text_of(tab, ".verdict")
    == "These pots don't count: the cycle of 84 beats is over the limit."
  expect tab.texts(css(".tray li")) == [
    "NET 3 letters", "TIDE 4 letters middle pot", "LAGOON 6 letters right pot", "BOAT 4 letters",
    "SHRIMP 6 letters", "LOBSTER 7 letters left pot",
  ]
}

test "pots that the keys only pass set a best" {
  tab = open_challenge(2)
  tab.press_in("Middle pot", "end")
  for _ in 0..3 { tab.press("up") }
  expect pots_in(tab) == "tea.1-taco.1-butter.1" and card(tab) == "3, best 7, Bronze"
}

test "two tabs share each challenge, and neither lowers the other's best" {
  (first, second, third) = (open_challenge(2), open_challenge(2), open_challenge(1))
  first.type("Middle pot", "MACARONI")
  third.click("Right pot earlier")
  second.click("Start over")
  expect pots_in(first) == "tea.1-taco.1-butter.1" and card(first) == "3, best 7, Bronze"
  third.click("Next challenge")
  expect card(third) == "3, best 7, Bronze"
  enter(first, "Challenge number", "1")
  expect card(first) == "3, best 3, Bronze"
}

test "the game first opens on the lowest without gold, and then stays where it was left" {
  tab = open_challenge(3)
  for number in [3, 1] {
    enter(tab, "Challenge number", "{number}")
    while not tab.is_disabled("Hint") { tab.click("Hint") }
  }

  tab.click("Free play")
  tab.click("Challenges")
  expect tab.is_visible("Challenge 1")
  tab.reload()
  tab.click("Puzzles")
  tab.click("Challenges")
  expect tab.is_visible("Challenge 2")
}

test "only a number from 1 to 200 opens a challenge, and the last has no next" {
  tab = open_challenge(199)
  for typed in ["0", "201", "mud", ""] {
    enter(tab, "Challenge number", typed)
    expect tab.is_visible("Challenge 199") and tab.is_visible("Choose a number from 1 to 200.")
  }

  tab.click("Next challenge")
  expect tab.is_visible("Challenge 200") and tab.is_disabled("Next challenge")
  expect tab.stored(:local, "challenges") is none
}

test "the list has just the challenges that are begun, with their medals, and opens one" {
  tab = open_challenge(5)
  tab.click("Start over")
  tab.click("List of challenges begun")
  expect tab.is_visible("None yet. Change a pot to begin a challenge.")
  tab.click("Close")
  enter(tab, "Challenge number", "100")
  while not tab.is_disabled("Hint") { tab.click("Hint") }
  for (number, move) in [(3, "Left pot later"), (1, "Right pot earlier")] {
    enter(tab, "Challenge number", "{number}")
    tab.click(move)
  }

  tab.click("List of challenges begun")
  expect tab.texts(css("dialog tbody tr"))
    == ["1 Bronze", "3 No medal", "100 Bronze hinted Silver hinted Gold hinted"]
  tab.click("Open challenge 3")
  expect tab.count(css("dialog")) == 0 and pots_in(tab) == "net.2-tide.1-lagoon.1"
}

test "a link gives away no pots, shows the receiver's own progress, and saves nothing" {
  tab = open_challenge(3)
  tab.type("Left pot", "LOBSTER")
  tab.type("Middle pot", "LAGOON")
  tab.type("Right pot", "NET")
  click_times(tab, "Middle pot earlier", 2)
  tab.click("Share")
  expect (tab.copied() else "").ends_with("/?challenge=3")

  friend = open_tab("/?challenge=3", browser: "friend")
  expect pots_in(friend) == "net.1-tide.1-lagoon.1" and card(friend) == "2, best 2, No medal"
  for key in ["challenges", "puzzles", "pots", "best", "collection"] {
    expect friend.stored(:local, key) is none
  }

  mine = open_tab("/?challenge=3")
  expect pots_in(mine) == "lobster.1-lagoon.5-net.1" and mine.is_visible("Play")
  expect card(mine) == "12, best 12, Bronze, Silver, Gold"
  expect mine.stored(:local, "challenges") is not none
  expect open_tab("/?challenge=200").is_visible("Challenge 200")
}

test "a link to anything but a challenge gets a warning, and free play with the player's own pots" {
  tab = open_tab("/")
  enter(tab, "Left pot", "salt")
  tab.visit("/?challenge{each("=0", "=201", "=mud", "=-1", "=1.5", "=", "")}")
  expect tab.is_visible("That link isn't to a challenge from 1 to 200, so here's free play.")
  expect pots_in(tab) == "salt.2-oasis.1-mud.1" and tab.is_visible("Surprise me")
  expect tab.address() == "/"
}

test "a link stays in the address until the player goes elsewhere" {
  tab = open_tab("/?challenge=17")
  tab.click("Left pot later")
  tab.reload()
  expect tab.is_visible("Challenge 17")
  (away, expected) = each(("Next challenge", "Challenge 18"), ("Free play", "Challenge 17"))
  tab.click(away)
  tab.click("Challenges")
  expect tab.address() == "/" and tab.is_visible(expected)
}

// A plain model of the best and the medals in challenge 2, whose medals need 6, 9 and 11.
data Model { best: Text, best_score: Int, medals: List<Text> = [], was_hinted: Bool = false }

fn Model.see(edit self, code: Str, score: Int) {
  lengths = code.split('-').list().map(pot => pot.size - ".1".size)

  // Words of 3, 4, 6 and 8 letters always come round within the limit.
  if Set.of(lengths).size < 3 or score <= @best_score { return }
  (@best, @best_score) = (code, score)
  for order, (name, needs) in [("Bronze", 6), ("Silver", 9), ("Gold", 11)] {
    if score >= needs and @medals.size == order {
      @medals.push(if @was_hinted { "{name} hinted" } else { name })
    }
  }
}

test "random play in two tabs keeps the best and the medals that a plain model does" {
  set_time_limit(2m)
  var rng = random.new(each(0..4))
  var model = Model { best: "tea.1-taco.1-butter.1", best_score: 3 }
  tabs = [open_tab("/?challenge=2"), open_tab("/?challenge=2")]
  for _ in 0..30 {
    (tab, chooser) = (tabs[rng.below(2)], pot_controls.names[rng.below(3)])
    match rng.below(12) {
      0..=2 => tab.click("{chooser} later")
      3..=6 => tab.type(chooser, ["TEA", "TACO", "BUTTER", "SOUP", "MACARONI"][rng.below(5)])
      7 => tab.click("Start over")
      8 => tab.reload()
      9 => {
        tab.click(css(".best"))
        expect pots_in(tab) == model.best
      }
      else => if not tab.is_disabled("Hint") {
        tab.click("Hint")
        model.was_hinted = true
      }
    }

    score = score_in(tab)
    model.see(pots_in(tab), score)
    medals = if model.medals.is_empty() { "No medal" } else { model.medals.join(", ") }
    for either in tabs {
      expect card(either) == "{score}, best {model.best_score}, {medals}"
    }
  }
}

test "the best doesn't fall when nothing can be saved" {
  tab = open_tab("/?challenge=2")
  tab.set_storage_full(true)
  tab.type("Middle pot", "MACARONI")
  tab.click("Start over")
  expect card(tab) == "3, best 7, Bronze"
}

test "with gold in all 200, the list has them all, and the game opens on the first" {
  set_time_limit(2m)
  var full = ChallengeProgress {}
  for number in 1..=last_number {
    opening = challenge_book.numbered(number).opening()
    full.attempts[number] = ChallengeAttempt {
      pots: opening,
      best: opening,
      medal: :gold,
      unaided: :gold,
    }
  }

  tab = open_tab("/")
  tab.store(:local, "challenges", json.encode(full))
  tab.click("Challenges")
  tab.click("List of challenges begun")
  expect tab.is_visible("Challenge 1") and tab.count(css("dialog .gold")) == 200
}

test "the last challenge opens by a number with spaces round it, and three hints reach its par" {
  tab = open_challenge(1)
  enter(tab, "Challenge number", " 200 ")
  expect pots_in(tab) == "burrow.1-train.1-cat.1" and card(tab) == "2, best 2, No medal"
  expect tab.is_visible("Par: 8") and tab.is_visible("Limit: 42 beats")
  for (pots, standing) in [
    ("peach.1-train.1-cat.1", "1, best 2, No medal"),
    ("peach.1-burrow.1-cat.1", "2, best 2, No medal"),
    ("peach.1-burrow.1-cat.3", "8, best 8, Bronze hinted, Silver hinted, Gold hinted"),
  ] {
    tab.click("Hint")
    expect pots_in(tab) == pots and card(tab) == standing
  }
}

test "a link to both a challenge and some pots opens the challenge, and leaves free play alone" {
  tab = open_tab("/")
  enter(tab, "Left pot", "zed")
  tab.visit("/?challenge=2&pots=hot.1-lava.1-steam.1")
  expect tab.is_visible("Challenge 2") and pots_in(tab) == "tea.1-taco.1-butter.1"
  tab.click("Free play")
  expect pots_in(tab) == "zed.2-oasis.1-mud.1" and tab.count(css(".friends")) == 0
  expect tab.address() == "/"
}
