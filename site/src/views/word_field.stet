// A field for a pot's word. The pot goes on saying its old word until the new one is entered.
import browser
import widgets/combobox
import ../lexicon { capitals }
import ../pantry { Problem }
import ../trio { Seat, Trio, Word }

pub view WordField(pots: Trio, seat: Seat, label: Str, on.enter: Word) {
  var draft: Text? = none
  var problem: Problem? = none
  live options = pantry.suggestions(pots, seat, @draft else "")

  fn enter(typed: Str) {
    word = pantry.read_word(typed) catch reason {
      @problem = reason
      return
    }

    discard()
    on.enter(word)
  }

  fn enter_draft() {
    if @draft is some(draft) { enter(draft) }
  }

  fn discard() {
    @draft = none
    @problem = none
  }

  // A draft that was refused mustn't hide a word that comes from elsewhere, as from Undo.
  task follow_pot {
    restart on pots.pots[seat].word

    discard()
  }

  <form on.submit={enter_draft()} on.focusout={enter_draft()} on.keydown.escape={discard()}>
    <combobox.Combobox
      class="pot-word"
      aria-label={label}
      aria-invalid={@problem is not none}
      autocapitalize="characters"
      spellcheck="false"
      text={@draft else pots.pots[seat].word}
      options={@options}
      no_options=""
      on.input={
        @draft = value
        @problem = none
      }
      on.focus={select_all(event.handle)}
      on.pick={enter(value.word)}
    >
      view row(option) {
        <span class="option">
          <b>{capitals(option.word)}</b>" "<small>{option.score.with_noun("word", "words")}</small>
        </span>
      }
    </combobox.Combobox>
    if @problem is some(problem) {
      <small class="danger" role="alert">{problem.message}</small>
    }
  </form>
}

// A new word nearly always replaces the old one whole.
fn select_all(focus: EventHandle) {
  if browser.event_of(focus)?.target?.as<HTMLInputElement>() is some(field) { field.select() }
}
