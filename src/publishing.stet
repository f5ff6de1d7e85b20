// Turns a proposal into an edition.
import error
import tasks
import server/rules
import ./draft { Changes, Staged }
import ./fit { Fit }
import ./local
import ./network { is_connected, Node }
import ./proposal { Proposal }
import ./refusal { Refusal }
import ./scope
import ./state { database, Edition, Reading, Standing, State }
import ./survey { Method, Name }
import ./ties { heights_are_tied }

// Returns the edition's number once it's on disk. It's isolated so that the session, and its draft,
// outlast a commit that runs out of memory.
pub fn commit(proposal: Frozen<Proposal>, title: Name, surveyor: Str) -> Int {
  tasks.isolated(() => save(proposal, title, surveyor)) catch tasks.StopReport(report) {
    Log.line("a commit was stopped: {report}")
    fail Refusal(if report.had_side_effect { :outcome_unknown } else { :not_saved })
  }
}

// This is the only change to the store. Its claims carry those of `publish` over to what's saved.
// They aren't in `State.rules`, which can't name the proposal.
fn save(proposal: Frozen<Proposal>, title: Name, surveyor: Str) -> Int {
  database.change(rules.no_caller(), (state, tx) => {
    // What's saved is what was proposed, and undoes nothing that its surveyor hadn't seen.
    claim if succeeds {
      writes_heights(old state, state, proposal.fit)
        and writes_observations(old state, state, proposal.changes)
        and state.editions.row(result)?.is_local == proposal.is_local()
        and leaves_out_hold(old state, state, proposal.method)
        and keeps_unseen_decisions(old state, state, proposal.changes)
    }

    // These need the condition that `publish` calls `is_later`, which a closure can't name.
    claim if succeeds and (old state).follows(proposal.base) {
      fixes_only_holds(old state, state, proposal.changes)
        and (not proposal.is_local() or leaves_heights_alone(old state, state, proposal))
        and (not heights_are_tied(old state) or heights_are_tied(state))
    }

    edition = Edition { title, surveyor, time: tx.now, is_local: proposal.is_local() }
    publish(edit state, proposal, edition)
  }) catch error.Error(failure) {
    Log.line("can't save an edition: {failure}")
    fail Refusal(if failure.had_no_effect() { :not_saved } else { :outcome_unknown })
  }
}

// If this fails, the state has to be discarded, as the store does.
pub fn publish(edit state: State, proposal: Proposal, edition: Edition) -> Int {
  // A proof can't see that the store's state is a later one than the fit read, so the claims that
  // need that have it as a condition.
  spec is_later = (old state).follows(proposal.base)

  // **A fit is never published if its connected network has changed since it was calculated.**
  claim if succeeds { not is_stale(old state, proposal) }
  claim if succeeds and is_later {
    is_unchanged(proposal.base, old state, proposal.fit.network.nodes)
  }

  claim if succeeds and is_later {
    scope.is_network_of(proposal.whole, old state, proposal.changes, proposal.method)
  }

  // **All of the fit's heights and the draft's observations are published, and no others.**
  claim if succeeds { writes_heights(old state, state, proposal.fit) }
  claim if succeeds { writes_observations(old state, state, proposal.changes) }
  claim if succeeds {
    state.is_edition_after(old state)
      and result == state.edition_count()
      and state.editions.row(result) == edition
  }

  // Afterward, the connected network's observations are just those included at its markers.
  claim if succeeds and is_later { scope.has_edges_of(proposal.whole, state, Changes {}) }

  // **A commit never reverses a decision that its surveyor hadn't seen.**
  claim if succeeds { keeps_unseen_decisions(old state, state, proposal.changes) }

  // **It fixes just the draft's holds,** so never a marker that's only kept. A hold that the fit
  // left out is neither published nor taken out of an edition.
  claim if succeeds and is_later {
    every name, height in proposal.changes.holds {
      proposal.method == :without(name) or state.markers.row(name)?.standing == :fixed(height)
    }
  }

  claim if succeeds and is_later { fixes_only_holds(old state, state, proposal.changes) }
  claim if succeeds { leaves_out_hold(old state, state, proposal.method) }

  // **A local fit never moves a published height that wasn't loosened or fixed.**
  claim if succeeds and is_later and proposal.is_local() {
    leaves_heights_alone(old state, state, proposal)
  }

  // **A marker with no connection to a fixed one never has a published height.**
  claim if succeeds and is_later and heights_are_tied(old state) { heights_are_tied(state) }

  // A commit is refused for just four reasons.
  claim if is_later {
    fails
      == (is_stale(old state, proposal)
        or scope.contradicts_published(old state, proposal.changes)
        or releases_a_hold(old state, proposal)
        or (writes_heights(old state, old state, proposal.fit)
          and writes_observations(old state, old state, proposal.changes)))
  }

  proof fresh_is_current(state, proposal)
  check_is_fresh(state, proposal)
  scope.check_against_published(state, proposal.changes)
  check_releases_nothing(state, proposal)
  state.add_edition(edition)
  touched = put_readings(edit state, proposal.changes)
  prove every name in touched { scope.has_node(proposal.whole.nodes, name) }
  prove every name in touched { scope.has_node(proposal.fit.network.nodes, name) }
  has_changed = put_markers(edit state, proposal.fit, touched)
  prove every name in touched { state.markers.row(name)?.edition == state.edition_count() }
  if not has_changed { fail Refusal(:unchanged) }
  prove if is_later and heights_are_tied(old state) { heights_are_tied(state) } by {
    ties.network_is_tied(state, proposal.whole)
    ties.others_stay_tied(old state, state, proposal.whole)
  }

  prove if is_later and proposal.is_local() {
    leaves_heights_alone(old state, state, proposal)
  } by {
    local_fit_leaves_heights_alone(old state, state, proposal)
  }

  state.latest_edition()
}

// Returns the markers at the ends of the observations that it has added, excluded or included.
fn put_readings(edit state: State, changes: Changes) -> Set<Name> {
  proved require not scope.contradicts_published(state, changes)
  claim writes_observations(old state, state, changes)
  claim state.has_put_readings(old state)
  claim every id, staged in changes.observations {
    if is_saved(old state, id, staged) { state.readings.row(id) == (old state).readings.row(id) }
  }

  claim every name: Name {
    result.has(name) == any id, staged in changes.observations {
      staged.observation.touches(name) and not is_saved(old state, id, staged)
    }
  }

  var touched = Set<Name>()
  for id, staged in changes.observations {
    invariant state.has_put_readings(old state)
    invariant every other: Name {
      if changes.observations.get(other) is some(it)
          and not _rest.has(other)
          and not is_saved(old state, other, it) {
        is_saved(state, other, it)
      } else {
        state.readings.row(other) == (old state).readings.row(other)
      }
    }

    invariant every name: Name {
      touched.has(name) == any done, it in changes.observations {
        not _rest.has(done) and it.observation.touches(name) and not is_saved(old state, done, it)
      }
    }

    if state.readings.get(id)?.is_excluded == staged.is_excluded { continue }
    state.put_reading(id, staged.observation, staged.is_excluded)
    touched.add(staged.observation.from)
    touched.add(staged.observation.to)
  }

  touched
}

// Writes the fit's markers that are touched or have a new standing. Returns whether there were any.
fn put_markers(edit state: State, fit: Fit, touched: Set<Name>) -> Bool {
  proved require fit.network.nodes.all_distinct(node => node.name)
  claim fails == any node in fit.network.nodes { changes_fixed_height(old state, node) }
  claim if succeeds { writes_heights(old state, state, fit) }
  claim state.has_put_markers(old state)
  claim if succeeds {
    every node in fit.network.nodes {
      if touched.has(node.name) {
        state.markers.row(node.name)?.edition == state.edition_count()
      }
    }
  }

  claim if succeeds {
    result == any number, node in fit.network.nodes {
      touched.has(node.name) or not has_height_of(old state, fit, number)
    }
  }

  var has_changed = false
  for number, node in fit.network.nodes {
    invariant every done in fit.network.nodes[..number] {
      if touched.has(done.name) {
        state.markers.row(done.name)?.edition == state.edition_count()
      }
    }

    invariant every done in fit.network.nodes[..number] {
      not changes_fixed_height(old state, done)
    }

    // The markers so far have the fit's heights, and no others have been written.
    invariant every done in 0..number { has_height_of(state, fit, done) }
    invariant every name: Name {
      state.markers.row(name) == (old state).markers.row(name)
        or any done in 0..number { fit.network.nodes[done].name == name }
    }

    invariant has_changed == any done in 0..number {
      touched.has(fit.network.nodes[done].name) or not has_height_of(old state, fit, done)
    }

    standing = standing_in(fit, number)
    published = state.standing_of(node.name)

    // **A fixed height is never overwritten.** A fit that would do so has been refused by now, but
    // the proof of the store's rule can't see that the state is a later one than the fit read.
    if published is some(:fixed(height)) and node.fixed != height {
      fail Refusal(:stale, node.name)
    }

    if published != standing or touched.has(node.name) {
      state.put_marker(node.name, standing)
      has_changed = true
    }
  }

  has_changed
}

// Nothing can join a network, leave it or change within it without marking one of its markers.
fn check_is_fresh(state: State, proposal: Proposal) {
  claim fails == is_stale(state, proposal)

  for node in proposal.fit.network.nodes {
    marker = state.markers.get(node.name) else continue
    if marker.edition > proposal.base_edition { fail Refusal(:stale, node.name) }
  }
}

// A fit without a published hold is only a preview. Even if it gave the marker just its fixed
// height, it would publish that as a fitted one, which the next edition could move.
fn check_releases_nothing(state: State, proposal: Proposal) {
  if proposal.method is :without(marker) and state.fixed_height(marker) is not none {
    fail Refusal(:already_fixed, marker)
  }
}

fn standing_in(fit: Fit, node: Size) -> Standing {
  if fit.network.nodes[node].fixed is some(height) { return :fixed(height) }
  if fit.estimates[node] is some(estimate) { :fitted(estimate.height) } else { :untied }
}

// ## Terms for claims

spec fn is_stale(state: State, proposal: Proposal) -> Bool {
  any node in proposal.fit.network.nodes { state.is_marked(node.name, proposal.base_edition) }
}

spec fn changes_fixed_height(state: State, node: Node) -> Bool {
  state.markers.row(node.name)?.standing is some(:fixed(height)) and node.fixed != height
}

spec fn releases_a_hold(state: State, proposal: Proposal) -> Bool {
  proposal.method is :without(marker) and state.markers.row(marker)?.standing is some(:fixed(_))
}

// These markers are as they were, and so is each observation that touches one, or used to.
spec fn is_unchanged(before: State, after: State, nodes: [Node]) -> Bool {
  every node in nodes {
    after.markers.row(node.name) == before.markers.row(node.name)
  }
    and every id: Name {
      was = before.readings.row(id)
      now = after.readings.row(id)
      was == now or not (touches_any(was, nodes) or touches_any(now, nodes))
    }
}

spec fn touches_any(reading: Reading?, nodes: [Node]) -> Bool {
  observation = reading?.observation else return false
  scope.has_node(nodes, observation.from) or scope.has_node(nodes, observation.to)
}

// The edition numbers are enough to show that nothing has changed.
proof fn fresh_is_current(state: State, proposal: Proposal) {
  spec is_fresh = state.follows(proposal.base) and not is_stale(state, proposal)
  claim if is_fresh {
    is_unchanged(proposal.base, state, proposal.fit.network.nodes)
  }

  claim if is_fresh {
    scope.is_network_of(proposal.whole, state, proposal.changes, proposal.method)
  }
}

spec fn writes_heights(before: State, after: State, fit: Fit) -> Bool {
  every number in 0..fit.network.nodes.size { has_height_of(after, fit, number) }
    and every name: Name {
      scope.has_node(fit.network.nodes, name) or after.markers.row(name) == before.markers.row(name)
    }
}

spec fn has_height_of(state: State, fit: Fit, number: Int) -> Bool {
  node = fit.network.nodes.get(number) else return false
  match state.markers.row(node.name)?.standing {
    none => false
    some(:untied) => fit.estimates[number] is none
    some(:fitted(height)) => node.fixed is none and fit.estimates[number]?.height == height
    some(:fixed(height)) => node.fixed == height
  }
}

spec fn writes_observations(before: State, after: State, changes: Changes) -> Bool {
  every id: Name {
    match changes.observations.get(id) {
      some(staged) => is_saved(after, id, staged)
      none => after.readings.row(id) == before.readings.row(id)
    }
  }
}

// A published height only moves if the draft loosened or fixed its marker, and is only taken away
// from one that's cut off.
spec fn leaves_heights_alone(before: State, after: State, proposal: Proposal) -> Bool {
  every name: Name {
    if before.markers.row(name)?.standing is some(:fitted(was)) {
      match after.markers.row(name)?.standing {
        some(:fitted(now)) => now == was or any number, node in proposal.whole.nodes {
          node.name == name
            and local.is_loosened(proposal.whole, proposal.changes.loosened, number, 0)
        }
        some(:fixed(now)) => proposal.changes.holds.get(name) == now
        some(:untied) => not ties.is_tied(after, name)
        none => false
      }
    }
  }
}

proof fn local_fit_leaves_heights_alone(before: State, after: State, proposal: Proposal) {
  require proposal.is_local()
  require scope.is_network_of(proposal.whole, before, proposal.changes, proposal.method)
  require writes_heights(before, after, proposal.fit)
  require scope.has_edges_of(proposal.whole, after, Changes {})
  claim leaves_heights_alone(before, after, proposal)

  ties.only_connected_are_tied(after, proposal.whole)
}

spec fn fixes_only_holds(before: State, after: State, changes: Changes) -> Bool {
  every name: Name {
    if after.markers.row(name)?.standing is some(:fixed(height)) {
      before.markers.row(name)?.standing == :fixed(height) or changes.holds.get(name) == height
    }
  }
}

// A marker whose hold was left out wasn't fixed before, and is published without the hold.
spec fn leaves_out_hold(before: State, after: State, method: Method) -> Bool {
  if method is :without(marker) {
    before.markers.row(marker)?.standing is not some(:fixed(_))
      and after.markers.row(marker)?.standing is some(:fitted(_) | :untied)
  }
}

// A published observation is as it was, unless the draft decided on it after its last change.
spec fn keeps_unseen_decisions(before: State, after: State, changes: Changes) -> Bool {
  every id: Name {
    if before.readings.row(id) is some(was) {
      after.readings.row(id)?.is_excluded == was.is_excluded
        or (changes.observations.get(id)?.seen_edition is some(seen) and was.edition <= seen)
    }
  }
}

spec fn is_saved(state: State, id: Name, staged: Staged) -> Bool {
  state.readings.row(id) is some(reading)
    and reading.observation == staged.observation
    and reading.is_excluded == staged.is_excluded
}
