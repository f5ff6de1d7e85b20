// A session's private changes to the network, which nobody else sees until they're committed.
import ./refusal { Refusal }
import ./survey { Height, Name, Observation }

// The most observations and holds, together, that one draft may have.
pub const max_size = 100_000

// An excluded observation is kept on record, but takes no part in a fit.
pub data Staged { observation: Observation, is_excluded: Bool = false }

pub type Draft {
  pub readonly observations: Map<Name, Staged> = Map(),
  pub readonly holds: Map<Name, Height> = Map(),
}

pub fn Draft.new() -> Draft { Draft {} }

// Sets one entry of a draft, or removes it if the value is none.
pub type Edit = observation(id: Name, staged: Staged?) | hold(marker: Name, height: Height?)

pub fn Draft.apply(edit self, change: Edit) {
  if @would_grow(change) and @observations.size + @holds.size >= max_size {
    fail Refusal(:draft_full)
  }

  match change {
    :observation(id, staged) => set(edit @observations, id, staged)
    :hold(marker, height) => set(edit @holds, marker, height)
  }
}

fn Draft.would_grow(self, change: Edit) -> Bool {
  match change {
    :observation(id, staged) => staged is not none and not @observations.has(id)
    :hold(marker, height) => height is not none and not @holds.has(marker)
  }
}

fn set<V: Copy + Owned>(edit entries: Map<Name, V>, name: Name, value: V?) {
  if value is some(present) { entries[name] = present } else { entries.swap_remove(name) }
}
