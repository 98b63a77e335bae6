// A button that opens the list of the challenges that have been begun, with their medals.
import fields
import icons { Icon }
import extra/data_table
import widgets/dialog
import ../challenge_book { Number, last_number }
import ../challenge_play
import ../game
import ./medals { Medals }

pub data Entry { number: Number, medals: Int }
pub Entry is fields.Fields

pub view ChallengeList() {
  var is_open = false

  <button class="small" aria-label="List of challenges begun" on.click={@is_open = true}>
    <Icon name={icons.list}/>"List"
  </button>
  if @is_open {
    <dialog.Dialog aria-label="Challenges begun" on.close={@is_open = false}>
      <header>
        <h2>"Challenges begun"</h2>
        <button class="ghost icon" aria-label="Close" on.click={@is_open = false}>
          <Icon name={icons.x}/>
        </button>
      </header>
      <Begun
        on.pick={
          game.open_challenge(value)
          @is_open = false
        }
      />
    </dialog.Dialog>
  }
}

fn entries() -> List<Entry> {
  var found = List<Entry>()
  for number in 1..=last_number {
    saved = challenge_play.saved(number) else continue
    found.push(Entry { number, medals: Int(saved.medal) })
  }

  found
}

view Begun(on.pick: Number) {
  // One page has room for every challenge.
  var query = data_table.Query { page_size: last_number }
  live columns = [data_table.column("number", "Challenge"), data_table.column("medals", "Medals")]
  live table = data_table.table(
    entries(),
    entry => "{entry.number}",
    @columns,
    @query,
    default_sort: "number",
    on.query: @query = value,
  )

  <data_table.Table
    table={@table}
    label="Challenges begun"
    class="begun"
    cards={false}
    empty="None yet. Change a pot to begin a challenge."
  >
    view cell(entry, field) {
      if field == "number" {
        <button
          class="link"
          aria-label="Open challenge {entry.number}"
          on.click={on.pick(entry.number)}
        >
          "{entry.number}"
        </button>
      } else if challenge_play.saved(entry.number) is some(saved) {
        <Medals standing={saved}/>
      }
    }
  </data_table.Table>
}
