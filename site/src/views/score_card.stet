// Free play's score, and the buttons that act on all three pots.
import icons { Icon }
import ../free_play
import ../game
import ../lexicon { capitals }
import ../link
import ../player
import ../sharing
import ../trio { Word }

table Rank | title: Str         | from: Int {
  damp     | "Damp patch"       | 0
  murmur   | "Murmuring puddle" | 5
  chatty   | "Chatty mud"       | 10
  babble   | "Babbling spring"  | 20
  orator   | "Steaming orator"  | 30
  poet     | "Geyser poet"      | 45
  legend   | "Old Wordful"      | 60
}

fn standing(score: Size) -> Text {
  reached = Rank.all.count(rank => rank.from <= score)
  title = Rank.all[reached - 1].title
  next = Rank.all.get(reached) else return "{title}. There's no higher rank."
  "{title}. {next.from - score} more for {next.title}."
}

expect standing(0) == "Damp patch. 5 more for Murmuring puddle."
expect standing(59) == "Geyser poet. 1 more for Old Wordful."
expect standing(60) == "Old Wordful. There's no higher rank."

pub view ScoreCard() {
  live score = player.cycle.score()
  live so_far = player.cycle.score_after(player.position + 1)

  <section class="panel" aria-label="Score" tabindex="-1">
    <p class="score" role="status">
      <b>"{@score}"</b>if @score == 1 { " word a cycle" } else { " words a cycle" }
    </p>
    <p class="standing">{standing(@score)}</p>
    <p class="tallies">
      <span class="so-far">"{@so_far} so far this cycle"</span>
      <button
        class="link"
        data-tip="Put those words back in the pots"
        on.click={free_play.restore_best()}
      >
        "Your best: {free_play.best_score}"
      </button>
    </p>
    <div class="buttons">
      <button class="small" on.click={free_play.surprise()}>
        <Icon name={icons.dices}/>"Surprise me"
      </button>
      <button class="small" disabled={not free_play.can_undo} on.click={free_play.step_back()}>
        <Icon name={icons.undo_2}/>"Undo"
      </button>
      <button class="small" on.click={sharing.share("pots={link.encode(game.pots)}", "these pots")}>
        <Icon name={icons.link}/>"Share"
      </button>
    </div>
    // These come last, so that no button moves from under a click that enters a word.
    if free_play.can_restore_own {
      <button class="small" on.click={free_play.restore_own()}>
        <Icon name={icons.house}/>"Back to your pots"
      </button>
    }
    if not free_play.friends_words.is_empty() { <FriendsNote words={free_play.friends_words}/> }
  </section>
}

view FriendsNote(words: [Word]) {
  <p class="friends">
    "These pots don't count toward your best. "
    if words.size == 1 { "A friend's word: " } else { "A friend's words: " }
    for order, word in words key order {
      if order > 0 { ", " }
      <b>{capitals(word)}</b>
    }
  </p>
}
