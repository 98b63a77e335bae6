// The open challenge: its tray, how the pots stand against par, and the way to the others.
import icons { Icon }
import widgets/toasts
import ../challenge_attempt
import ../challenge
import ../challenge_book { Number, last_number }
import ../challenge_play
import ../game
import ../sharing
import ../trio { Trio }
import ./challenge_list { ChallengeList }
import ./hints
import ./medals { Medals }
import ./tray { Tray }
import ./ways_back { StartOverButton, UndoButton }

pub view ChallengeCard() {
  live current = challenge_play.current
  live standing = challenge_play.standing
  live score = game.cycle.score()

  <section class="panel" class.solved={game.is_solved} aria-label="Challenge" tabindex="-1">
    <ChallengeNav/>
    <h2>"Challenge {challenge_play.number}"</h2>
    <p class="muted">
      "Pick three of these with different lengths, and move their starting beats to score all you can."
    </p>
    <Tray words={game.tray} pots={game.pots} shows_lengths={true}/>
    <div class="figures">
      <p class="score" role="status">
        <b>"{@score}"</b>if @score == 1 { " word a cycle" } else { " words a cycle" }
      </p>
      <p class="par">"Par: {@current.par}"</p>
      <p class="limit">"Limit: {@current.limit} beats"</p>
    </div>
    <p class="verdict" class.warning={not @current.counts(game.pots)} role="status">
      if game.is_solved { "That's par!" } else { {verdict(game.pots, @current.limit)} }
    </p>
    <Medals standing={@standing}/>
    <div class="standing">
      <p class="next-medal">
        if challenge_attempt.medals.first_where(medal => not @standing.has(medal)) is some(medal) {
          "{medal.label} needs {medal.needs(@current.par)}."
        } else {
          "There's no higher medal."
        }
      </p>
      <BestButton/>
    </div>
    <footer>
      <HintButton/>
      <button
        class="small"
        on.click={sharing.share("challenge={challenge_play.number}", "this challenge")}
      >
        <Icon name={icons.link}/>"Share"
      </button>
      <UndoButton within={:challenges}/>
      <StartOverButton opening={@current.opening()}/>
    </footer>
  </section>
}

fn verdict(pots: Trio, limit: Size) -> Text {
  var reasons = List<Text>()
  if not pots.has_different_lengths() { reasons.push("the three lengths must differ") }
  if pots.cycle() > limit {
    reasons.push("the cycle of {pots.cycle()} beats is over the limit")
  }

  if reasons.is_empty() {
    return "These pots count, with a cycle of {pots.cycle()} beats."
  }

  "These pots don't count: {reasons.join(", and ")}."
}

expect verdict(Trio("lagoon", "shrimp", "lobster"), 24)
  == "These pots don't count: the three lengths must differ, and the cycle of 42 beats is over the limit."

view ChallengeNav() {
  var typed = ""

  fn open_typed() {
    if challenge_book.read_number(@typed.trim()) is some(number) {
      game.open_challenge(number)
      @typed = ""
    } else {
      toasts.show("Choose a number from 1 to {last_number}.", kind: :warning)
    }
  }

  <nav aria-label="Other challenges">
    <form on.submit={open_typed()}>
      <input
        inputmode="numeric"
        aria-label="Challenge number"
        placeholder="1 to {last_number}"
        value={edit @typed}
      />
      <button class="small">"Open"</button>
    </form>
    <ChallengeList/>
    <button
      class="small"
      class.primary={game.is_solved}
      aria-label="Next challenge"
      disabled={challenge_play.number == last_number}
      on.click={game.open_challenge(Number.of(challenge_play.number + 1) else return)}
    >
      "Next"<Icon name={icons.arrow_right}/>
    </button>
  </nav>
}

view BestButton() {
  <button
    class="link best"
    data-tip="Put those words back in the pots"
    on.click={game.arrange(challenge_play.standing.best)}
  >
    "Your best: {challenge.score(challenge_play.standing.best)}"
  </button>
}

view HintButton() {
  <button
    class="small"
    disabled={game.is_solved}
    on.click={hints.give(challenge_play.current.hint(game.pots))}
  >
    <Icon name={icons.lightbulb}/>"Hint"
  </button>
}
