// Writes three pots as text for a link, such as "warm.2-oasis.1-mud.1", and reads them back.
import ./trio { Pot, Trio, Word }

pub fn encode(pots: Trio) -> Text { pots.pots.map(pot => "{pot.word}.{pot.start + 1}").join("-") }

pub fn decode(code: Str) -> Trio? {
  [left, middle, right] = code.split('-').list() else return none
  Trio { pots: [try decode_pot(left), try decode_pot(middle), try decode_pot(right)] }
}

fn decode_pot(code: Str) -> Pot? {
  (letters, some(number)) = code.cut('.') else return none
  word = try Word.of(letters)
  beat = try number.to_int()
  if 1 <= beat <= word.size { Pot { word, start: beat - 1 } } else { none }
}

expect encode(Trio("hot", "lava", "steam")) == "hot.1-lava.1-steam.1"
expect decode("hot.3-lava.1-steam.2").map(encode) == "hot.3-lava.1-steam.2"
expect decode(each("", "hot.1-lava.1", "hot.1-lava.1-mud.1-mud.1")) is none
expect decode("{each("hot", "hot.0", "hot.4", "h.1", "h0t.1", "hot.x")}-lava.1-steam.1") is none

test "any pots come back from their link" (
  letters: [[u8; 8]; 3],
  lengths: [trio.Length; 3],
  starts: [u8; 3],
) {
  var pots = Trio("aa", "aa", "aa")
  for seat in trio.seats {
    text = letters[seat][..lengths[seat]].map(byte => 'a' + byte % 26).utf8_lossy()
    word = Word.of(text) else panic("not a word")
    pots = pots.with_pot(seat, Pot { word, start: starts[seat] % word.size })
  }

  expect decode(encode(pots)) == pots
}
