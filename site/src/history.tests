const first = Trio("frog", "eel", "otter")
const second = Trio("snail", "eel", "otter")
const third = Trio("eel", "snail", "otter")

// Number 3 has gone from the first pots to the third, and number 4 from the third to the second.
fn two_trails() -> History {
  var history = History()
  history.record(3, first, second)
  history.record(4, third, second)
  history.record(3, second, third)
  history
}

test "each number's changes are taken back in turn, until there are none" {
  var history = two_trails()
  expect history.undo(3, third) == second
  expect history.undo(3, second) == first
  expect not history.can_undo(3, first) and history.undo(3, first) is none
  expect history.undo(4, second) == third
  expect not history.can_undo(5, first)
}

test "leaving the pots as they were isn't a change" {
  var history = two_trails()
  history.record(3, third, third)
  expect history.undo(3, third) == second
}

test "a change after Undo goes on from the pots that were put back" {
  var history = two_trails()
  expect history.undo(3, third) == second
  history.record(3, second, first)
  expect history.undo(3, first) == second
  expect history.undo(3, second) == first
}

test "Undo never goes back past pots that came from somewhere else" {
  var history = two_trails()
  expect not history.can_undo(3, first)
  history.record(3, first, second)
  expect history.undo(3, second) == first
  expect not history.can_undo(3, first)
}

test "only a number whose saved pots have changed is forgotten" {
  var history = two_trails()
  history.forget_changed(which => if which == 3 { first } else { second })
  expect not history.can_undo(3, third) and history.can_undo(4, second)
}

test "a run of keys is one change, or none if it comes back to the pots that it found" {
  var history = two_trails()
  history.record(3, third, first, run_origin: third)
  history.record(3, first, second, run_origin: third)
  var stopped = copy history
  expect stopped.undo(3, second) == third
  history.record(3, second, third, run_origin: third)
  expect history.undo(3, third) == second
}

test "a run of keys doesn't replace a change that began from other pots" {
  var history = two_trails()
  history.record(3, third, second, run_origin: first)
  expect history.undo(3, second) == third
}
