// The open puzzle: what it asks for, how near the pots are, and the way to the others.
import icons { Icon }
import ../game
import ../lexicon { capitals }
import ../player
import ../puzzle { Mark }
import ../puzzle_book { written_count }
import ../puzzle_play
import ./hints
import ./tray { Tray }
import ./ways_back { StartOverButton, UndoButton }

pub view PuzzleCard() {
  live current = puzzle_play.current
  live hits = @current.marks.count(mark => mark.is_hit(game.cycle))

  <section class="panel" class.solved={game.is_solved} aria-label="Puzzle" tabindex="-1">
    <PuzzleNav/>
    <h2>"{puzzle_play.number}. {@current.title}"</h2>
    <p class="muted">
      if puzzle_play.number == 1 {
        "These are the right words, but one pot is out of step. Move its starting beat until every marked beat spells its word."
      } else {
        "Put three of these in the pots, and move their starting beats until every marked beat spells its word."
      }
      if @current.marks.any(mark => mark.clue.has(none)) {
        " Each “?” can be any letter that makes a word."
      }
    </p>
    <Tray words={game.tray} pots={game.pots}/>
    <ul class="marks" aria-label="Marked beats">
      for mark in @current.marks key mark.beat { <li><MarkButton mark={mark}/></li> }
    </ul>
    <footer>
      <p class="progress" role="status">
        if game.is_solved { "Solved!" } else { "{@hits} of {@current.marks.size} marks hit" }
      </p>
      if game.is_solved { <NextButton/> } else { <HintButton/> }
    </footer>
    // These have their own row, so that Undo stays under the pointer as a solution comes and goes.
    <div class="ways-back">
      <UndoButton within={:puzzles}/>
      <StartOverButton opening={@current.opening()}/>
    </div>
  </section>
}

// Each letter of the clue takes its pot's color once that pot says it on the marked beat.
view MarkButton(mark: Mark) {
  live is_hit = mark.is_hit(game.cycle)
  live verdict = if @is_hit { "hit" } else { "missed" }
  live letters = game.pots.letters_at(mark.beat)

  <button
    class="plain mark"
    class.hit={@is_hit}
    aria-label="Beat {mark.beat + 1} wants {mark.text()}, {@verdict}"
    on.click={if mark.beat < game.cycle.beats.size { player.go_to(mark.beat) }}
  >
    <small>"beat {mark.beat + 1}"</small>
    <b>
      for seat, letter in mark.clue key seat {
        <span class="seat-{seat}" class.matched={letter == @letters[seat]}>
          {capitals([letter else '?'])}
        </span>
      }
    </b>
  </button>
}

view PuzzleNav() {
  <nav aria-label="Puzzles by number">
    for number in 1..=written_count {
      medal = puzzle_play.medal(number)
      <button
        class="plain pip medal-{medal.name}"
        aria-label="Puzzle {number}, {medal.label}"
        aria-current={number == puzzle_play.number}
        on.click={game.open_puzzle(number)}
      >
        "{number}"
      </button>
    }
    <button
      class="plain pip endless"
      aria-current={puzzle_play.number > written_count}
      on.click={open_unsolved(max(puzzle_play.number, written_count) + 1)}
    >
      "More"
    </button>
  </nav>
}

view NextButton() {
  <button class="primary small" on.click={open_unsolved(puzzle_play.number + 1)}>
    "Next puzzle"<Icon name={icons.arrow_right}/>
  </button>
}

view HintButton() {
  <button class="small" on.click={hints.give(puzzle_play.current.hint(game.pots))}>
    <Icon name={icons.lightbulb}/>"Hint"
  </button>
}

fn open_unsolved(from: Int) { game.open_puzzle(puzzle_play.first_unsolved(from)) }
