// The words on offer, as labels that say which pot has each.
import ../lexicon { capitals }
import ../trio { Trio, Word }

const places: List<Text> = ["left pot", "middle pot", "right pot"]

pub view Tray(words: [Word], pots: Trio, shows_lengths: Bool = false) {
  <ul class="tray" class.with-lengths={shows_lengths} aria-label="Tray">
    for word in words {
      holder = trio.seats.first_where(seat => pots.pots[seat].word == word)
      <li class={if holder is some(seat) { "taken seat-{seat}" }}>
        <b>{capitals(word)}</b>
        if shows_lengths { " "<small class="length">"{word.size} letters"</small> }
        if holder is some(seat) { " "<small>{places[seat]}</small> }
      </li>
    }
  </ul>
}
