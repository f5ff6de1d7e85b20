// A fit, together with the changes that it was calculated for.
import cores
import tasks
import server/config
import server/slots
import ./draft { Changes }
import ./fit { Fit }
import ./network { Network }
import ./refusal { Refusal }
import ./scope
import ./state { database }

const max_fits_at_once = 4
const max_wait_for_turn = 2m

// The largest grid takes about a tenth of this time. A network whose observations join markers at
// random, as no survey's do, could take hours.
const fit_limits: tasks.Limits = tasks.Limits { cpu: :total(2m), memory: 1 << 30 }

pub type Proposal {
  pub readonly changes: Changes,
  pub readonly base_edition: Int,  // The latest one when its network was gathered.
  pub readonly fit: Fit,
}

pub fn Proposal.new(take changes: Changes, base_edition: Int, take network: Network) -> Proposal {
  Proposal { changes, base_edition, fit: Fit(network) }
}

// Other sessions are served meanwhile.
pub fn calculate(changes: Changes) -> Frozen<Proposal> {
  if changes.size() == 0 { fail Refusal(:empty_draft) }
  if not config.has_memory_for_growth() { fail Refusal(:full) }
  slots.run_when_free("fits", () => max_fits_at_once, max_wait_for_turn, () => {
    calculate_within_limits(changes)
  }) else fail Refusal(:busy)
}

fn calculate_within_limits(changes: Changes) -> Frozen<Proposal> {
  tasks.isolated(limits: fit_limits, () => {
    published = database.state()
    base_edition = published.latest_edition()

    // Work that reads the store has to stay on this core, so the long part is a call of its own.
    network = cores.compute(() => scope.gather(published, changes)) else fail Refusal(:busy)
    cores.compute(() => Frozen.of(Proposal(changes, base_edition, network)))
      else fail Refusal(:busy)
  }) catch tasks.StopReport(report) {
    Log.line("a fit was stopped: {report}")
    fail match report.reason {
      :cpu => Refusal(:too_large)
      :memory => Refusal(if report.out_of_shared_memory { :full } else { :too_large })
      :canceled | :shutdown => Refusal(:busy)
      :panic => Refusal(:internal_error)
    }
  }
}
