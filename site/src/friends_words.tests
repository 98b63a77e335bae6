// Whose words are in free play's pots, and when they set a best.
import json
import random
import test_tabs { BrowserTab, css, open_blank_tab, open_tab }
import ./audio/speaker { Speaker }
import ./chart { Chart }
import ./lexicon { capitals }
import ./link
import ./pantry
import ./support/ear { Ear }
import ./support/reading { pots_in, score_in, trio_in, words }
import ./support/steps { enter, fill_pots }
import ./trio { Trio, Word }
import ./views/pot_controls

with test_tabs, Speaker = Ear {}

const back = "Back to your pots"

// The score, the best, and the words that the card calls a friend's.
fn card(tab: BrowserTab) -> Text {
  best = tab.texts(css(".tallies button"))[0].replace("Your best: ", "")
  (["{score_in(tab)}, best {best}"] + tab.texts(css(".friends b"))).join(", ")
}

// The player's pots and best are SALT, AUDIO, POT, for 20.
fn open_link(pots: Str) -> BrowserTab {
  tab = open_tab("/")
  fill_pots(tab, "salt", "audio", "pot")
  tab.visit("/?pots={pots}")
  tab
}

test "a friend's words set no best until the last is gone, and Undo brings one back as theirs" {
  set_time_limit(2m)
  tab = open_link("broth.1-sequoia.1-drumbeat.1")
  enter(tab, "Left pot", "steam")
  expect card(tab) == "40, best 20, SEQUOIA, DRUMBEAT"
  expect tab.texts(css(".friends"))
    == ["These pots don't count toward your best. A friend's words: SEQUOIA, DRUMBEAT"]
  tab.reload()
  enter(tab, "Middle pot", "raccoon")
  expect card(tab) == "31, best 20, DRUMBEAT"
  enter(tab, "Right pot", "planet")
  expect card(tab) == "24, best 24" and not tab.has_text(css("[aria-label=Score]"), "friend")

  tab.click("Undo")
  expect words(tab) == "steam raccoon drumbeat" and card(tab) == "31, best 24, DRUMBEAT"
  expect tab.has_text(css("[aria-label=Score]"), "A friend's word: DRUMBEAT")
  tab.click("Middle pot later")
  expect card(tab) == "31, best 24, DRUMBEAT"
  enter(tab, "Right pot", "drumbeat")
  expect card(tab) == "31, best 24, DRUMBEAT"
}

test "a link's words that the player had stay theirs, and an unchanged score can set a best" {
  tab = open_link("salt.1-audio.1-trumpet.1")
  expect card(tab) == "28, best 20, TRUMPET"
  enter(tab, "Right pot", "thunder")
  expect card(tab) == "28, best 28"
}

test "putting the best back makes all three words the player's own" {
  set_time_limit(2m)
  tab = open_link("broth.1-sequoia.1-drumbeat.1")
  enter(tab, "Left pot", "steam")
  tab.click("Your best: 20")
  expect words(tab) == "salt audio pot" and card(tab) == "20, best 20"
  enter(tab, "Right pot", "tadpole")
  expect card(tab) == "32, best 32"
}

// A plain model of the rules in README.md. A pot's entry in `friends` is the friend's word there.
data Scene { pots: Trio, friends: [Word?; 3] = [none; 3] }

fn Scene.is_own(self) -> Bool { @friends.all(word => word is none) }

data Model {
  shown: Scene,
  saved: Scene,
  best: Trio,
  earlier: List<Scene> = [],
  older_saves: List<Scene> = [],
}

fn Model.save(edit self, scene: Scene) {
  @older_saves.push(@saved)
  @saved = scene
}

fn Model.last_own(self) -> Trio {
  (@older_saves + [@saved]).last_where(scene => scene.is_own())?.pots else panic("none were saved")
}

fn Model.open(edit self, pots: Trio) {
  @shown = Scene { pots }
  for seat, pot in pots.pots {
    if @saved.pots.pots[seat].word != pot.word or @saved.friends[seat] is not none {
      @shown.friends[seat] = pot.word
    }
  }

  @earlier = []
}

fn Model.change(edit self, pots: Trio, makes_own: Bool = false) {
  var next = Scene { pots }
  for seat, pot in pots.pots {
    if not makes_own and @shown.friends[seat] == pot.word { next.friends[seat] = pot.word }
  }

  if next == @shown { return }
  if @shown != @saved { @earlier.push(@saved) }
  @earlier.push(@shown)
  @shown = next
  @save(next)
  if next.is_own() and Chart(pots).score() > Chart(@best).score() { @best = pots }
}

fn Model.undo(edit self) {
  if @shown == @saved {
    scene = @earlier.pop() else panic("there's nothing to undo")
    @save(scene)
  }

  @shown = @saved
}

fn Model.card(self) -> Text {
  scores = "{Chart(@shown.pots).score()}, best {Chart(@best).score()}"
  ([scores] + @shown.friends.filter_map(word => word).map(word => capitals(word))).join(", ")
}

// With so few words, a link often has one of the player's, and a word is often retyped.
const shelves = ["bat salt", "aa audio", "pot tent"].map(pantry.words_in)

test "whatever is done, the best is from the player's own words, and their pots come back" {
  set_time_limit(3m)
  var rng = random.new(each(0..8))

  // These were saved as bare pots, by a page that knew nothing of friends.
  (mine, best) = (Trio("bat", "aa", "pot"), Trio("zz", "aa", "pot"))
  tab = open_blank_tab()
  tab.store(:local, "pots", json.encode(mine))
  tab.store(:local, "best", json.encode(best))
  tab.visit("/")
  var model = Model { shown: Scene { pots: mine }, saved: Scene { pots: mine }, best }
  for _ in 0..44 {
    seat = trio.seats[rng.below(3)]
    drawn = shelves.map(shelf => shelf[rng.below(shelf.size)])
    match rng.below(22) {
      0..=3 => {
        pots = Trio(drawn[0], drawn[1], drawn[2])
        tab.visit("/?pots={link.encode(pots)}")
        model.open(pots)
      }
      4..=10 => {
        enter(tab, pot_controls.names[seat], drawn[seat])
        model.change(model.shown.pots.with_word(seat, drawn[seat]))
      }
      11 | 12 => {
        tab.click("{pot_controls.names[seat]} later")
        model.change(trio_in(tab))
      }
      13 | 14 => {
        tab.reload()
        model.earlier = []
      }
      15..=17 => if tab.is_enabled("Undo") {
        tab.click("Undo")
        model.undo()
      }
      18 => {
        tab.click(css(".tallies button"))
        model.change(model.best, makes_own: true)
      }
      19 | 20 => if not model.shown.is_own() {
        tab.click(back)
        model.change(model.last_own(), makes_own: true)
      }
      else => {
        tab.click("Surprise me")
        model.change(trio_in(tab), makes_own: true)
      }
    }

    expect tab.stored(:local, "best") == json.encode(model.best)
    expect trio_in(tab) == model.shown.pots and card(tab) == model.card()
    expect tab.is_enabled("Undo") == (model.shown != model.saved or not model.earlier.is_empty())
    expect tab.is_visible(back) != model.shown.is_own()
  }

  other = open_tab("/?pots=hot.1-lava.1-steam.1")
  other.click(back)
  expect trio_in(other) == model.last_own()
}

test "putting the best back makes a friend's words the player's own, even if they're the same" {
  tab = open_tab("/")
  fill_pots(tab, "salt", "audio", "pot")
  enter(tab, "Middle pot", "xx")
  tab.visit("/?pots=salt.1-audio.1-pot.1")
  expect card(tab) == "20, best 20, AUDIO"
  tab.click("Your best: 20")
  expect card(tab) == "20, best 20"
  tab.click("Undo")
  expect card(tab) == "20, best 20, AUDIO"
}

test "pots that an older page saved are the player's own, and Undo to them sets no best" {
  tab = open_blank_tab()
  tab.store(
    :local,
    "pots",
    `{"pots":[{"word":"salt","start":0},{"word":"audio","start":0},{"word":"pot","start":0}]}`,
  )
  tab.visit("/")
  expect words(tab) == "salt audio pot" and card(tab) == "20, best 12"
  enter(tab, "Middle pot", "xx")
  tab.click("Undo")
  expect card(tab) == "20, best 12"
  tab.click("Left pot later")
  expect card(tab) == "20, best 20"
}

test "another tab knows a friend's words too, and neither lowers the other's best" {
  (first, second) = (open_link("salt.1-audio.1-trumpet.1"), open_tab("/"))
  first.click("Left pot later")
  second.click("Left pot earlier")
  expect card(second) == "28, best 20, TRUMPET"
  enter(second, "Right pot", "tadpole")
  enter(first, "Right pot", "thunder")
  expect card(first) == "28, best 32" and card(second) == "28, best 32"
}

test "a friend's words stay theirs when nothing can be saved" {
  tab = open_link("salt.1-audio.1-trumpet.1")
  tab.set_storage_full(true)
  tab.click("Left pot later")
  expect card(tab) == "28, best 20, TRUMPET"
  enter(tab, "Right pot", "tadpole")
  enter(tab, "Right pot", "thunder")
  expect card(tab) == "28, best 32"
}

test "the note about a friend's words moves no button as it goes" {
  tab = open_link("salt.1-audio.1-trumpet.1")
  before = tab.bounding_box("Undo")
  enter(tab, "Right pot", "thunder")
  expect card(tab) == "28, best 28" and tab.bounding_box("Undo") == before
}

// The player's own pots are ZED 2, OASIS 1, MUD 1.
fn nudge_a_friends_pots() -> BrowserTab {
  tab = open_tab("/")
  enter(tab, "Left pot", "zed")
  expect pots_in(tab) == "zed.2-oasis.1-mud.1" and not tab.is_visible(back)
  tab.visit("/?pots=hot.1-lava.1-steam.1")
  tab.click("Left pot later")
  tab.reload()
  expect pots_in(tab) == "hot.2-lava.1-steam.1"
  tab
}

test "the player can go back to their pots after a reload, and Undo takes that back" {
  tab = nudge_a_friends_pots()
  tab.click(back)
  expect pots_in(tab) == "zed.2-oasis.1-mud.1" and card(tab) == "2, best 12"
  expect not tab.is_visible(back) and tab.count(css(".friends")) == 0
  tab.click("Undo")
  expect pots_in(tab) == "hot.2-lava.1-steam.1" and tab.is_visible(back)
  expect tab.texts(css(".friends b")) == ["HOT", "LAVA", "STEAM"]
}

test "the player can go back to their pots after a second link, on a small phone too" {
  tab = nudge_a_friends_pots()
  tab.visit("/?pots=broth.1-sequoia.1-drumbeat.1")
  enter(tab, "Left pot", "salt")
  tab.reload()
  tab.resize(340, 700)
  expect not tab.overflows_horizontally(css("html, [aria-label=Score]"))
  tab.click(back)
  expect pots_in(tab) == "zed.2-oasis.1-mud.1"
  tab.reload()
  expect pots_in(tab) == "zed.2-oasis.1-mud.1" and card(tab) == "2, best 12"
}

test "a new player goes back to the opening pots, from a link that they haven't changed" {
  tab = open_tab("/?pots=hot.1-lava.1-steam.1")
  tab.click(back)
  expect pots_in(tab) == "warm.2-oasis.1-mud.1" and tab.address() == "/"
  tab.click("Undo")
  expect pots_in(tab) == "hot.1-lava.1-steam.1" and tab.is_visible(back)
}

test "the last own pots are those that were saved last, even if Undo has taken them back" {
  tab = open_link("salt.1-audio.1-trumpet.1")
  enter(tab, "Right pot", "thunder")
  tab.click("Undo")
  tab.reload()
  tab.click(back)
  expect words(tab) == "salt audio thunder"
}

test "the last own pots may be another tab's, even if its save hasn't been heard of" {
  tab = nudge_a_friends_pots()
  tab.click("Left pot later")
  tab.store(:local, "pots", json.encode(Trio("bat", "aa", "tent")), is_heard: false)
  for step in each(back, "Left pot later,{back}", "Undo").split(',') { tab.click(step) }
  tab.reload()
  expect pots_in(tab) == "bat.1-aa.1-tent.1"
}

test "the player can go back to their pots when nothing can be saved" {
  tab = open_link("hot.1-lava.1-steam.1")
  tab.set_storage_full(true)
  tab.click("Left pot later")
  tab.click(back)
  expect words(tab) == "salt audio pot"
  tab.click("Undo")
  expect pots_in(tab) == "hot.2-lava.1-steam.1"
}

test "an older save that has lost the player's pots opens, with no way back to them" {
  tab = open_blank_tab()
  pots = `[{"word":"hot","start":1},{"word":"lava","start":0},{"word":"steam","start":0}]`
  tab.store(:local, "pots", `{"pots":` + pots + `,"is_friends":[false,true,false]}`)
  tab.visit("/")
  expect pots_in(tab) == "hot.2-lava.1-steam.1" and tab.texts(css(".friends b")) == ["LAVA"]
  expect not tab.is_visible(back)
  tab.click("Left pot later")
  expect not tab.is_visible(back)
  enter(tab, "Middle pot", "aa")
  tab.click("Undo")
  tab.click(back)
  expect pots_in(tab) == "hot.3-aa.1-steam.1"
}
