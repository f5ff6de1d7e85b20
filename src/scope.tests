test "a network may be as large as the limit, but no larger" {
  var state = State(), changes = Changes {}
  for (id, from, to) in [("ab", "A", "B"), ("bc", "B", "C"), ("ca", "C", "A")] {
    state.put_reading(Name(id), Observation { from, to, rise: 0, sigma: 1 }, false)
  }

  changes.holds["A"] = 0
  expect gather(state, changes, :plain, max_size: 3).edges.size == 3

  changes.holds["D"] = 0
  expect gather(state, changes, :plain, max_size: 3) fails Refusal { reason: :too_large, .. }

  changes.holds.swap_remove("D")
  changes.observations["ba"] = Staged {
    observation: Observation { from: "B", to: "A", rise: 0, sigma: 1 },
  }

  expect gather(state, changes, :plain, max_size: 3) fails Refusal { reason: :too_large, .. }
}

test "a network reaches through fixed markers, and stops at excluded observations" {
  var state = State(), changes = Changes {}
  for id in ["AB", "CB", "CD", "BE", "BF", "FG", "XY"] {
    observation = Observation { from: Name(id[..1]), to: Name(id[1..]), rise: 0, sigma: 1 }
    is_excluded = id is "BE" | "CD"
    state.put_reading(Name(id), observation, is_excluded)
    if id is "CD" | "BF" {
      changes.observations[Name(id)] = Staged {
        observation,
        is_excluded: not is_excluded,
        seen_edition: 0,
      }
    }
  }

  state.put_marker("A", :fitted(1))
  state.put_marker("B", :fixed(2))
  changes.holds["D"] = 4

  // F is there although it's cut off, since it has to lose any height that it had.
  network = gather(state, changes, :plain)
  expect network.edges.map(edge => edge.id) == ["AB", "CB", "CD", "FG"]
  expect network.nodes.map(node => node.name) == ["A", "B", "C", "D", "F", "G"]
  expect network.nodes.map(node => node.fixed) == [none, 2, none, 4, none, none]
}

test "a draft can't pass another measurement off as a published one" {
  var state = State(), changes = Changes {}
  observation = Observation { from: "A", to: "B", rise: 5, sigma: 1 }
  state.put_reading("ab", observation, false)
  changes.observations["ab"] = Staged { observation, is_excluded: true, seen_edition: 0 }
  expect check_against_published(state, changes) succeeds

  changes.observations["ab"] = Staged {
    observation: Observation { ..observation, rise: 6 },
    seen_edition: 0,
  }

  expect check_against_published(state, changes) fails Refusal { reason: :duplicate, .. }
}
