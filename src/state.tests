// These tests break each rule in `State.rules` on purpose, which a commit never does.

const ab: Observation = Observation { from: "A", to: "B", rise: 5, sigma: 1 }

fn State.begin_edition(edit self) {
  @add_edition(Edition { title: "campaign", surveyor: "ann", time: Moment.epoch() })
}

fn State.put_ab(edit self, observation: Observation, is_excluded: Bool) {
  @put_reading("ab", observation, is_excluded)
  @put_marker("A", :fixed(100))
  @put_marker("B", :fitted(105))
}

// Returns whether the rules allow these edits as a new edition.
fn is_allowed(make_edits: fn(edit State)) -> Bool {
  var before = State()
  for is_excluded in [true, false] {
    before.begin_edition()
    before.put_ab(ab, is_excluded)
  }

  var after = copy before, tx = saved_state.fake_tx("", Moment.epoch())
  after.begin_edition()
  make_edits(edit after)
  saved_state.run_rules(before, after, edit tx)
  tx.broken_rule is none
}

test "a fitted height may change, but a fixed one can't move or be let go" {
  expect is_allowed(state => state.put_marker("B", :fitted(106)))
  expect is_allowed(state => state.put_marker("A", :fixed(100)))
  expect not is_allowed(state => state.put_marker("A", :fixed(101)))
  expect not is_allowed(state => state.put_marker("A", :fitted(100)))
}

test "an observation may be excluded, but not altered" {
  expect is_allowed(state => state.put_ab(ab, true))
  expect not is_allowed(state => state.put_ab(Observation { ..ab, rise: 6 }, false))
}

test "a change to an observation has to mark both of its markers" {
  for (name, standing) in [("A", Standing.fixed(100)), ("B", Standing.untied)] {
    expect not is_allowed(state => {
      state.put_reading("ab", ab, true)
      state.put_marker(Name(name), standing)
    })
  }
}

test "the past can't be dropped or rewritten" {
  expect not is_allowed(state => state.markers.put("B", Marker { standing: :untied, edition: 3 }))
  expect not is_allowed(state => state.past_markers.remove(("B", 1)))
  expect not is_allowed(state => state.past_readings.remove(("ab", 1)))
  expect not is_allowed(state => {
    _ = state.editions.update(1, it => { it.surveyor = "bo" })
  })
}
