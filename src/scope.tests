import ./draft { Staged }

test "a network may be as large as the limit, but no larger" {
  var state = State(), changes = Changes {}
  for (id, from, to) in [("ab", "A", "B"), ("bc", "B", "C"), ("ca", "C", "A")] {
    state.put_reading(Name(id), Observation { from, to, rise: 0, sigma: 1 }, false)
  }

  changes.holds["A"] = 0
  expect gather(state, changes, max_size: 3).edges.size == 3

  changes.holds["D"] = 0
  expect gather(state, changes, max_size: 3) fails Refusal { reason: :too_large, .. }

  changes.holds.swap_remove("D")
  changes.observations["ba"] = Staged {
    observation: Observation { from: "B", to: "A", rise: 0, sigma: 1 },
  }

  expect gather(state, changes, max_size: 3) fails Refusal { reason: :too_large, .. }
}
