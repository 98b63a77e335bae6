// The words on offer, as labels that say which pot has each.
import ../lexicon { capitals }
import ../trio { Trio, Word }

const places: List<Text> = ["left pot", "middle pot", "right pot"]

pub view Tray(words: [Word], pots: Trio) {
  <ul class="tray" aria-label="Tray">
    for word in words {
      if trio.seats.first_where(seat => pots.pots[seat].word == word) is some(seat) {
        <li class="taken seat-{seat}"><b>{capitals(word)}</b>" "<small>{places[seat]}</small></li>
      } else {
        <li><b>{capitals(word)}</b></li>
      }
    }
  </ul>
}
