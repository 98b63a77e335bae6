import ./game
import ./views/basin { Basin }

view Page() {
  <div class="page dark">
    <header>
      <hgroup>
        <h1>"Mud Pots Spell Together"</h1>
        <p>"Each pot repeats its word. When their letters read across as another, they sing."</p>
      </hgroup>
    </header>
    <main>
      <section class="stage" aria-label="The pots">
        <Basin chart={game.cycle} at={0}/>
      </section>
    </main>
  </div>
}
