import random
import test_tabs { css, open_blank_tab, open_tab }
import ./audio/speaker { Speaker }
import ./support/ear { Ear }
import ./support/reading { score_in, words }
import ./support/steps { enter, fill_pots }

with test_tabs, Speaker = Ear {}

test "the score counts a repeated word once, and so does the running tally" {
  tab = open_tab("/")
  fill_pots(tab, "bat", "aa", "tent")
  expect score_in(tab) == 4
  for (beat, so_far) in [(1, 1), (3, 2), (4, 2), (12, 4)] {
    tab.click(css("#beat-{beat}"))
    expect tab.is_visible("{so_far} so far this cycle")
  }
}

test "pots that spell nothing get some advice" {
  tab = open_tab("/")
  fill_pots(tab, "zz", "qqq", "xxxx")
  expect score_in(tab) == 0
  expect tab.is_visible("Only gurgles so far. Try more vowels in the middle pot.")
}

test "the pots and the best score outlast a reload, and the best can be put back" {
  tab = open_tab("/")
  fill_pots(tab, "salt", "audio", "pot")
  tab.type("Middle pot", "xx")
  tab.press("enter")
  tab.reload()
  expect words(tab) == "salt xx pot"
  tab.click("Your best: 20")
  expect words(tab) == "salt audio pot" and score_in(tab) == 20
}

test "Undo takes back a surprise, and clears a refused draft" {
  tab = open_tab("/")
  tab.click("Surprise me")
  expect words(tab) != "warm oasis mud"
  tab.type("Left pot", "?")
  tab.click("Undo")
  expect words(tab) == "warm oasis mud" and tab.is_disabled("Undo")
}

test "a shared link brings a friend the same pots, without costing them their own" {
  tab = open_tab("/")
  fill_pots(tab, "salt", "audio", "pot")
  tab.click("Middle pot later")
  tab.click("Share")
  expect (tab.copied() else "").ends_with("/?pots=salt.1-audio.2-pot.1")

  friend = open_tab("/?pots=salt.1-audio.2-pot.1", browser: "friend")
  expect friend.texts(css(".beat")) == tab.texts(css(".beat"))
  expect friend.is_visible("Your best: 12")
  friend.reload()
  expect words(friend) == "salt audio pot"
  friend.click("Undo")
  expect words(friend) == "warm oasis mud" and friend.address() == "/"
}

test "the player's own pots are still there after a look at a friend's" {
  tab = open_tab("/")
  fill_pots(tab, "salt", "audio", "ann")
  link_tab = open_tab("/?pots=hot.1-lava.1-steam.1")
  expect words(link_tab) == "hot lava steam"
  link_tab.close()
  expect words(tab) == "salt audio ann"
  tab.reload()
  expect words(tab) == "salt audio ann"
}

test "a change to a friend's pots is kept, and Undo goes back through theirs to the player's own" {
  tab = open_tab("/?pots=hot.1-lava.1-steam.1")
  enter(tab, "Left pot", "wet")
  expect tab.address() == "/" and words(open_tab("/")) == "wet lava steam"
  tab.click("Undo")
  expect words(tab) == "hot lava steam"
  tab.click("Undo")
  expect words(tab) == "warm oasis mud" and tab.is_disabled("Undo")
}

test "a link to the player's own pots has nothing to undo, and doesn't hold back a change" {
  tab = open_tab("/?pots=warm.2-oasis.1-mud.1")
  expect tab.is_disabled("Undo")
  tab.click("Left pot later")
  tab.reload()
  expect tab.texts(css(".start"))[0] == "starts on beat 3"
}

test "nudging a friend's pots doesn't put them in place of the player's best" {
  tab = open_tab("/")
  fill_pots(tab, "salt", "audio", "pot")
  tab.visit("/?pots=broth.1-sequoia.1-drumbeat.1")
  tab.click("Left pot later")
  tab.click("Your best: 20")
  expect words(tab) == "salt audio pot"
}

// These lengths share no factor, so no starting beat makes any more words than another.
test "a friend's score isn't the player's best, however the same words are put back" {
  set_time_limit(2m)
  var rng = random.new(each(0..6))
  tab = open_tab("/?pots=salt.1-audio.1-pot.1")
  for _ in 0..8 {
    field = ["Left pot", "Middle pot", "Right pot"][rng.below(3)]
    match rng.below(4) {
      0 | 1 => tab.click("{field} {["earlier", "later"][rng.below(2)]}")
      2 => enter(tab, field, tab.value(field))
      else => tab.reload()
    }

    expect score_in(tab) == 20 and tab.is_visible("Your best: 12")
  }

  enter(tab, "Right pot", "drumbeat")
  enter(tab, "Left pot", "broth")
  enter(tab, "Middle pot", "sequoia")
  expect tab.is_visible("Your best: 65")
}

test "a damaged link or a damaged save leaves the opening words" {
  tab = open_blank_tab()
  tab.store(:local, "pots", `{"pots":[{"word":"hot","start":3},{"word":"lava"},{"word":"steam"}]}`)
  tab.visit("/?pots=hot.9")
  expect words(tab) == "warm oasis mud"
  expect tab.is_visible("That link is damaged, so the pots have kept their words.")
}

test "the game goes on when nothing can be saved" {
  tab = open_tab("/")
  tab.set_storage_full(true)
  fill_pots(tab, "bat", "aa", "tent")
  expect score_in(tab) == 4
}

test "Undo in one tab doesn't erase what another has done" {
  (first, second) = (open_tab("/"), open_tab("/"))
  first.click("Middle pot later")
  fill_pots(second, "salt", "audio", "pot")
  expect words(first) == "salt audio pot" and first.is_disabled("Undo")
  expect first.is_visible("Your best: 20")
}

test "README.md's example has the cycle, the score and the first words that it says" {
  tab = open_tab("/?pots=salt.1-audio.1-pot.1")
  expect tab.is_visible("Beat 1 of 60") and score_in(tab) == 20
  expect tab.is_visible("Babbling spring. 10 more for Steaming orator.")
  expect tab.texts(css("tbody tr"))[..3] == ["SAP beat 1 1", "TIP beat 4 1", "SIT beat 9 1"]
}

test "a word that comes six times is one word a cycle" {
  tab = open_tab("/?pots=ca.1-aaa.1-tttt.1")
  expect score_in(tab) == 1
  expect tab.is_visible("Damp patch. 4 more for Murmuring puddle.")
  expect tab.texts(css("td .word")) == ["CAT"] and tab.texts(css("tbody td:last-child")) == ["6"]
}
