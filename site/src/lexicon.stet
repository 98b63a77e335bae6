// The built-in words, which are the only ones that the pots can spell between them.
import ./trio { Letters }

const source: Str = embed "words/built_in.txt"

// In alphabetical order.
pub const words: Set<Letters> = Set.of(source.words().list().map(letters_of))

pub fn is_word(letters: Letters) -> Bool { words.has(letters) }

pub fn letters_of(text: Str) -> Letters {
  require text.size == 3

  [text[0], text[1], text[2]]
}

// The page writes every word in capitals.
pub fn capitals(letters: [u8]) -> Text { letters.upper_ascii().utf8_lossy() }

expect is_word(letters_of("mud")) and is_word(letters_of("ace")) and is_word(letters_of("zoo"))
expect not is_word(letters_of("dum"))

test "the list is in order, with only small letters and no word twice" {
  listed = source.words().list()
  expect listed == listed.sorted() and listed.size == words.size
  expect listed.all(word => word.bytes.all(trio.is_letter))
}
