// The built-in words that the pots have ever sung for this player.
import json { Json }
import storage
import ./chart { Beat }

data Collection { words: List<Text> = [] }
Collection is Json

live saved = storage.slot("collection", Collection {})

pub live heard = Set.of(@saved.value.words)

pub fn hear(beat: Beat) {
  word = beat.text()
  if beat.is_word() and not @heard.has(word) { @saved.change(it => it.words.push(copy word)) }
}
