import widgets/tooltips
import ./audio/speaker { Speaker }
import ./audio/web_audio { WebAudio }
import ./game
import ./player
import ./views/basin { Basin }
import ./views/transport { Transport }

with Speaker = WebAudio {}

view Page() {
  <div class="page dark">
    <header>
      <hgroup>
        <h1>"Mud Pots Spell Together"</h1>
        <p>"Each pot repeats its word. When their letters read across as another, they sing."</p>
      </hgroup>
    </header>
    <main>
      <section class="stage" aria-label="The pots">
        <Basin chart={game.cycle} at={player.position} pulse={player.pulse}/>
        <Transport/>
      </section>
    </main>
    <tooltips.Tooltips/>
  </div>
}
