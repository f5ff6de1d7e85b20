// A fit, together with the changes that it was calculated for.
import cores
import tasks
import server/slots
import ./draft { Changes }
import ./fit { Fit }
import ./local
import ./memory
import ./network { is_connected, Network, reaches_connected }
import ./refusal { Refusal }
import ./scope { Scope }
import ./state { database, State }
import ./survey { Method }

const max_fits_at_once = 4
const max_wait_for_turn = 2m

// The largest grid takes about a tenth of this time. A network whose observations join markers at
// random, as no survey's do, could take hours.
const max_fit_time = 2m
const max_fit_memory = 1 << 30

pub type Proposal {
  pub readonly changes: Changes,
  pub readonly base_edition: Int,  // The latest one when its network was gathered.
  pub readonly method: Method,
  pub readonly fit: Fit,
  pub readonly base: ProofOnly<State>,     // What was published then.
  pub readonly whole: ProofOnly<Network>,  // The connected network, with no marker kept.
}
  claim @base_edition == @base.edition_count()
  claim scope.is_network_of(@whole, @base, @changes, @method)
  claim scope.is_all_reached(@whole, @base, @changes, @method)
  claim local.has_same_markers(@fit.network.nodes, @whole.nodes)
  claim if @method is :local {
    local.is_local_part(@fit.network, @whole, @changes)
  } else {
    identical(@fit.network, @whole)
  }

  // **Keeping a marker never stands in for a connection to a fixed one.**
  claim every node, estimate in @fit.estimates {
    (estimate is not none) == is_connected(@whole, node)
  }

pub fn Proposal.new(gathered: Scope) -> Proposal {
  claim result.method == gathered.method

  Scope { changes, method, base_edition, network, base } = gathered
  fit = Fit(if method is :local { local.narrow(network, changes) } else { network })
  proof reaches_connected(fit.network, fit.estimates.map(estimate => estimate is not none))
  prove every node, estimate in fit.estimates {
    (estimate is not none) == is_connected(network, node)
  } by {
    if method is :local { local.keeps_connections(fit.network, network, changes) }
  }

  Proposal { changes, base_edition, method, fit, base, whole: proof_only(network) }
}

pub fn Proposal.is_local(self) -> Bool { @method is :local }

// Other sessions are served meanwhile.
pub fn calculate(changes: Changes, method: Method) -> Frozen<Proposal> {
  if changes.size() == 0 and method is not :without(_) { fail Refusal(:empty_draft) }
  slots.run_when_free("fits", () => max_fits_at_once, max_wait_for_turn, () => {
    calculate_within_limits(changes, method)
  }) else fail Refusal(:busy)
}

fn calculate_within_limits(changes: Changes, method: Method) -> Frozen<Proposal> {
  allowance = min(max_fit_memory, memory.spare_bytes())
  if allowance == 0 { fail Refusal(:full) }
  tasks.isolated(limits: tasks.Limits { cpu: :total(max_fit_time), memory: allowance }, () => {
    published = database.state()

    // Work that reads the store has to stay on this core, so the long part is a call of its own.
    gathered =
      cores.compute(() => Frozen.of(Scope(published, changes, method))) else fail Refusal(:busy)
    cores.compute(() => Frozen.of(Proposal(gathered))) else fail Refusal(:busy)
  }) catch tasks.StopReport(report) {
    Log.line("a fit was stopped: {report}")
    fail match report.reason {
      :cpu => Refusal(:too_large)
      :memory if report.out_of_shared_memory or allowance < max_fit_memory => Refusal(:full)
      :memory => Refusal(:too_large)
      :canceled | :shutdown => Refusal(:busy)
      :panic => Refusal(:internal_error)
    }
  }
}
