// A button that opens the instructions.
import icons { Icon }
import widgets/dialog
import widgets/shortcuts
import ../keys

pub view Help() {
  var is_open = false

  <button
    class="ghost icon"
    aria-label="How to play"
    data-tip="How to play"
    on.click={@is_open = true}
  >
    <Icon name={icons.circle_question_mark}/>
  </button>
  if @is_open {
    <dialog.Dialog aria-label="Instructions" on.close={@is_open = false}>
      <h2 tabindex="-1" autofocus>"How to play"</h2>
      <p>
        "Give each pot a word of 2 to 8 letters. It plops one letter a beat, over and over. "
        "When the three letters read across as a word from the word list, the pots sing a chord."
      </p>
      <p>
        <b>"In free play, "</b>
        "each different word scores once a cycle. Vowels do well in the middle pot. "
        "Lengths that share no factor, such as 3, 4 and 5, bring round every mix of their letters, "
        "so starting beats change only the rhythm. With lengths such as 4 and 6, they can change the words too."
      </p>
      <p>
        <b>"In a puzzle, "</b>
        "some beats are marked, and three of the words on offer can hit them all. "
        "A clue's letter is underlined once its pot says it on the right beat."
      </p>
      <p>
        <b>"In a challenge, "</b>
        "pick three of the words on offer and their starting beats, to score as high as you can. "
        "Pots count only if their three lengths differ and their cycle is within the limit. "
        "Par is the most that such pots can score. Half of it earns bronze, three quarters silver, and par itself gold. "
        "Three hints reach par, but medals that come by or after a hint are marked as hinted for good."
      </p>
      <p>
        <b>"Undo "</b>
        "takes back your last change to the pots, and pressing it again goes further back. "
        "Each puzzle and challenge remembers its own changes until you reload. "
        "Your best and your medals stay, and a hint that's taken back still counts as used."
      </p>
      <p>"Click any beat of the chart to hear it. There, the arrow keys step and Space plays."</p>
      <shortcuts.Sheet commands={keys.commands}/>
      <p>"On a pot's chooser that you've reached by keyboard, P, R and M choose words instead."</p>
      <footer><button on.click={@is_open = false}>"Close"</button></footer>
    </dialog.Dialog>
  }
}
