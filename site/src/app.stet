import widgets/toasts
import widgets/tooltips
import ./audio/speaker { Speaker }
import ./audio/web_audio { WebAudio }
import ./game
import ./player
import ./views/basin { Basin }
import ./views/beat_chart { BeatChart }
import ./views/pot_controls { PotControls }
import ./views/score_card { ScoreCard }
import ./views/transport { Transport }
import ./views/vocabulary { Vocabulary }

with Speaker = WebAudio {}

view Page() {
  <div class="page dark">
    <header>
      <hgroup>
        <h1>"Mud Pots Spell Together"</h1>
        <p>"Each pot repeats its word. When their letters read across as another, they sing."</p>
      </hgroup>
    </header>
    <main>
      <div class="lane">
        <section class="stage" aria-label="The pots">
          <Basin chart={game.cycle} at={player.position} pulse={player.pulse}/>
          <PotControls/>
          <Transport/>
        </section>
        <BeatChart chart={game.cycle} at={player.position} on.pick={player.go_to(value)}/>
      </div>
      <div class="lane">
        <ScoreCard/>
        <Vocabulary chart={game.cycle} at={player.position} on.pick={player.go_to(value)}/>
      </div>
    </main>
    <toasts.ToastList/>
    <tooltips.Tooltips/>
  </div>
}
