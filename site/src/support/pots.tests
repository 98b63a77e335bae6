// Reads pots as the tests write them. The rules' tests use this, so it mustn't import the page.
import ../link
import ../trio { Trio }

pub fn pots_of(code: Str) -> Trio { link.decode(code) else panic("{code} isn't three pots") }
