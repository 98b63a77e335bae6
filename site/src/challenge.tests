import ./link
import ./pantry
import ./support/pots { pots_of }

fn made_from(words: Str, limit: Size) -> Challenge? { Challenge(pantry.words_in(words), limit) }

fn seaside() -> Challenge {
  made_from("net tide lagoon boat shrimp lobster", 42) else panic("it isn't a challenge")
}

test "par is the highest score of pots that count" {
  expect made_from("pot peat crater", 12)?.par == 6
  expect made_from("tea taco butter soup macaroni", 24)?.par == 11
  expect seaside().par == 12
}

test "pots count up to the limit itself, if their lengths differ and they're from the tray" {
  expect seaside().counts(pots_of("lobster.1-lagoon.1-net.1"))
  for code in ["lobster.1-lagoon.1-boat.1", "tide.1-boat.1-net.1", "mud.1-tide.1-lagoon.1"] {
    expect not seaside().counts(pots_of(code))
  }
}

test "a tray has to open on pots that count" {
  expect made_from(each("", "pot peat", "pot tea crater peat", "pot peat steam crater"), 59) is none
}

test "a hint sets one pot, trades as a pick does, and isn't given at par" {
  var pots = pots_of("net.2-lobster.3-lagoon.4")
  for expected in [
    "lobster.1-net.3-lagoon.4", "lobster.1-lagoon.1-net.1", "lobster.1-lagoon.1-net.3",
  ] {
    (_, hinted) = seaside().hint(pots) else panic("there's no hint")
    pots = hinted
    expect link.encode(pots) == expected
  }

  expect seaside().is_at_par(pots) and seaside().hint(pots) is none
  expect seaside().hint(pots_of("lobster.1-lagoon.5-net.1")) is none
}
