// A field for a pot's word. The pot goes on saying its old word until the new one is entered.
import browser
import widgets/combobox
import ../lexicon { capitals }
import ../pantry { Problem }
import ../trio { Seat, Trio, Word }
import ./focus

pub view WordField(pots: Trio, seat: Seat, label: Str, on.enter: Word) {
  var draft: Text? = none
  var problem: Problem? = none

  // Whether the tab or the window has been left with the focus here.
  var is_away = false
  live options = pantry.suggestions(pots, seat, @draft else "")

  fn enter(typed: Str) {
    word = pantry.read_word(typed) catch reason {
      @problem = reason
      return
    }

    discard()
    on.enter(word)
  }

  fn enter_draft() {
    if @draft is some(draft) { enter(draft) }
  }

  fn discard() {
    @draft = none
    @problem = none
  }

  fn leave(blur: EventHandle) {
    @is_away = focus.is_only_away(blur)
    if not @is_away { enter_draft() }
  }

  fn arrive(arrival: EventHandle) {
    if not @is_away { select_all(arrival) }
    @is_away = false
  }

  // A draft that was refused mustn't hide a word that comes from elsewhere, as from Undo.
  task follow_pot {
    restart on pots.pots[seat].word

    if not @is_away { discard() }
  }

  <form on.submit={enter_draft()} on.focusout={leave(event.handle)} on.keydown.escape={discard()}>
    <combobox.Combobox
      class="pot-word"
      aria-label={label}
      aria-invalid={@problem is not none}
      autocapitalize="characters"
      spellcheck="false"
      text={@draft else pots.pots[seat].word}
      options={@options}
      no_options=""
      on.input={
        @draft = value
        @problem = none
      }
      on.focus={arrive(event.handle)}
      on.pick={enter(value.word)}
    >
      view row(option) {
        <span class="option">
          <b>{capitals(option.word)}</b>" "<small>{option.score.with_noun("word", "words")}</small>
        </span>
      }
    </combobox.Combobox>
    if @problem is some(problem) {
      <small class="danger" role="alert">{problem.message}</small>
    }
  </form>
}

// A new word nearly always replaces the old one whole.
fn select_all(arrival: EventHandle) {
  if browser.event_of(arrival)?.target?.as<HTMLInputElement>() is some(field) { field.select() }
}
