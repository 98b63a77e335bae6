import widgets/tabs
import widgets/toasts
import widgets/tooltips
import ./audio/notes
import ./audio/speaker { Speaker }
import ./audio/web_audio { WebAudio }
import ./collection
import ./game
import ./keys
import ./player
import ./views/basin { Basin }
import ./views/beat_chart { BeatChart }
import ./views/challenge_card { ChallengeCard }
import ./views/help { Help }
import ./views/in_sight { KeepInSight }
import ./views/pot_controls { PotControls }
import ./views/prop { Prop }
import ./views/puzzle_card { PuzzleCard }
import ./views/score_card { ScoreCard }
import ./views/transport { Transport }
import ./views/vocabulary { Vocabulary }
import ./views/ways_back
import ./views/word_list { WordList }

with Speaker = WebAudio {}

// Whatever is played was chosen by `notes.sounds_at`, and only one line says for which chart and
// marks. A swap always leaves a plop for each pot, so it can't silence a beat.
claim before Speaker.play(sounds, _) { notes.sounds_at returned sounds }
claim before Speaker.replace(_, sounds) { notes.sounds_at returned sounds and sounds.size >= 3 }
claim never uses notes.sounds_at except [player.sounds_at]

// A beat that has begun is only cut off by Pause, by picking a beat, or by going back to beat 1, as
// another game, puzzle or challenge does.
claim never uses Speaker.cancel except [player.toggle, player.rewind, player.go_to]

// Only these controls can do any of those. None of them edits a pot, so nothing that does can cut
// off a beat, however it goes about it. Keep them small, since each is let off all that it does.
claim never uses Speaker.cancel except [
  Transport,
  keys.press,
  GameTabs,
  PlayableChart,
  PlayableVocabulary,
  puzzle_card.MarkButton,
  puzzle_card.PuzzleNav,
  puzzle_card.NextButton,
  challenge_card.ChallengeNav,
]

// Nor can it take a beat away by another road, or add one.
claim never uses Speaker.withdraw except [Transport]
claim never uses Speaker.set_muted except [Transport, keys.press]
claim never uses Speaker.play except [player.cue_beats, player.go_to]

// Apart from the words that are heard, nothing that's saved changes unless the player changes a pot
// by one of these controls. None of them is among those that may cancel a beat.
claim never uses Storage.set except [
  PotControls,
  ScoreCard,
  puzzle_card.HintButton,
  challenge_card.BestButton,
  challenge_card.HintButton,
  ways_back.UndoButton,
  ways_back.StartOverButton,
  collection.hear,
]

view Page() {
  <div class="page dark" on.keydown={if not event.in_text_field { keys.press(event) }}>
    <header>
      <hgroup>
        <h1>"Mud Pots Spell Together"</h1>
        <p>"Each pot repeats its word. When their letters read across as another, they sing."</p>
      </hgroup>
      <GameTabs/>
      <WordList/>
      <Help/>
    </header>
    <main><tabs.Panel id="modes"><Board/></tabs.Panel></main>
    <toasts.ToastList/>
    <tooltips.Tooltips/>
  </div>
}

view GameTabs() {
  <tabs.Tabs
    id="modes"
    aria-label="Game"
    items={game.Mode.all}
    selected={game.mode}
    on.select={game.set_mode(value)}
  >
    view label(mode) { {mode.label} }
  </tabs.Tabs>
}

view Board() {
  <div class="board">
    <section id="stage" class="stage" aria-label="The pots">
      <Basin
        chart={player.cycle}
        at={player.position}
        pulse={player.pulse}
        is_erupting={game.is_solved}
      />
      <PotControls on.shortcut_key={keys.press(value)}/>
      <Transport/>
    </section>
    <div class="cards">
      match game.mode {
        :free => <ScoreCard/>
        :puzzles => <PuzzleCard/>
        :challenges => <ChallengeCard/>
      }
      <div class="vocabulary">
        <PlayableVocabulary/>
      </div>
    </div>
    <PlayableChart/>
    <KeepInSight/>
    <Prop/>
  </div>
}

view PlayableVocabulary() {
  <Vocabulary chart={player.cycle} at={player.position} on.pick={player.go_to(value)}/>
}

view PlayableChart() {
  <BeatChart
    chart={player.cycle}
    marks={game.marks}
    at={player.position}
    on.toggle={player.toggle()}
    on.pick={player.go_to(value)}
  />
}
