// The built-in words that the pots have ever sung for this player.
import storage
import ./chart { Beat }

live saved = storage.slot("collection", List<Text>())

pub live heard = Set.of(@saved.value)

pub fn hear(beat: Beat) {
  word = beat.text()
  if beat.is_word() and not @heard.has(word) { @saved.change(it => it.push(copy word)) }
}
