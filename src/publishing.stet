// Turns a proposal into an edition.
import error
import server/rules
import ./fit { Fit }
import ./proposal { Proposal }
import ./refusal { Refusal }
import ./scope
import ./state { database, Edition, Standing, State }
import ./survey { Name }

// Returns the edition's number once it's on disk.
pub fn commit(proposal: Frozen<Proposal>, title: Name, surveyor: Str) -> Int {
  database.change(rules.no_caller(), (state, tx) => {
    publish(edit state, proposal, Edition { title, surveyor, time: tx.now })
  }) catch error.Error(failure) {
    Log.line("can't save an edition: {failure}")
    fail Refusal(if failure.had_no_effect() { :not_saved } else { :outcome_unknown })
  }
}

// If this fails, the state has to be discarded, as the store does.
pub fn publish(edit state: State, proposal: Proposal, edition: Edition) -> Int {
  // **A stale fit is never published.**
  claim if succeeds {
    every node in proposal.fit.network.nodes {
      if (old state).markers.row(node.name) is some(marker) {
        marker.edition <= proposal.base_edition
      }
    }
  }

  // The only markers that it writes are the fit's, and it gives them the fit's heights.
  claim every name: Name { is_kept_or_fitted(old state, state, proposal.fit, name) }

  check_is_fresh(state, proposal)
  scope.check_conflicts(state, proposal.changes)
  state.add_edition(edition)

  var touched = Set<Name>()
  for id, staged in proposal.changes.observations {
    if state.readings.get(id)?.is_excluded == staged.is_excluded { continue }
    state.put_reading(id, staged.observation, staged.is_excluded)
    touched.add(staged.observation.from)
    touched.add(staged.observation.to)
  }

  var has_changed = false
  for number, node in proposal.fit.network.nodes {
    invariant every name: Name { is_kept_or_fitted(old state, state, proposal.fit, name) }

    standing = standing_in(proposal.fit, number)
    if touched.has(node.name) or state.standing_of(node.name) != standing {
      state.put_marker(node.name, standing)
      has_changed = true
    }
  }

  if not has_changed { fail Refusal(:unchanged) }
  state.latest_edition()
}

// Nothing can join a network, leave it or change within it without marking one of its markers.
fn check_is_fresh(state: State, proposal: Proposal) {
  for node in proposal.fit.network.nodes {
    if state.markers.get(node.name) is some(marker) and marker.edition > proposal.base_edition {
      fail Refusal(:stale, node.name)
    }
  }
}

fn standing_in(fit: Fit, node: Size) -> Standing {
  if fit.network.nodes[node].fixed is some(height) { return :fixed(height) }
  if fit.estimates[node] is some(estimate) { :fitted(estimate.height) } else { :untied }
}

spec fn is_kept_or_fitted(before: State, after: State, fit: Fit, name: Name) -> Bool {
  if after.markers.row(name) == before.markers.row(name) { return true }
  marker = after.markers.row(name) else return false
  any number, node in fit.network.nodes {
    node.name == name and match marker.standing {
      :untied => fit.estimates[number] is none
      :fitted(height) => node.fixed is none and fit.estimates[number]?.height == height
      :fixed(height) => node.fixed == height
    }
  }
}
