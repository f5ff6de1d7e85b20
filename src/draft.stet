// A session's private changes to the network, which nobody else sees until they're committed.
import ./refusal { Refusal }
import ./survey { Height, Name, Observation }

// The most observations and holds, together, that one draft may have.
pub const max_size = 100_000
const max_undo_size = 2 * max_size
const max_savepoints = 1_000

pub data Staged {
  observation: Observation,
  is_excluded: Bool = false,  // It's kept on record, but takes no part in a fit.
  is_new: Bool = true,        // Otherwise it's a published one that's being excluded or included.
}

pub data Changes { observations: Map<Name, Staged> = Map(), holds: Map<Name, Height> = Map() }

pub fn Changes.size(self) -> Int { @observations.size + @holds.size }

pub type Draft {
  pub readonly changes: Changes = Changes {},
  savepoints: List<Savepoint> = [],
  undo: List<Edit> = [],  // The opposite of each edit since the oldest savepoint.
}

type Savepoint { name: Name, undo_size: Size }

pub fn Draft.new() -> Draft { Draft {} }

// Sets one entry of a draft, or removes it if the value is none.
pub type Edit = observation(id: Name, staged: Staged?) | hold(marker: Name, height: Height?)

pub fn Draft.apply(edit self, change: Edit) {
  if @changes.would_grow(change) and @changes.size() >= max_size { fail Refusal(:draft_full) }

  if @undo.size >= max_undo_size { fail Refusal(:undo_full) }
  opposite = @changes.exchange(change)
  if not @savepoints.is_empty() { @undo.push(opposite) }
}

// Makes an edit, and returns the one that undoes it.
fn Changes.exchange(edit self, change: Edit) -> Edit {
  match change {
    :observation(id, staged) => :observation(id, exchange_entry(edit @observations, id, staged))
    :hold(marker, height) => :hold(marker, exchange_entry(edit @holds, marker, height))
  }
}

fn Changes.would_grow(self, change: Edit) -> Bool {
  match change {
    :observation(id, staged) => staged is not none and not @observations.has(id)
    :hold(marker, height) => height is not none and not @holds.has(marker)
  }
}

fn exchange_entry<V: Copy + Owned>(edit entries: Map<Name, V>, name: Name, value: V?) -> V? {
  previous = entries.swap_remove(name)
  if value is some(present) { entries[name] = present }
  previous
}

// ## Savepoints
// As in SQL, a name can be used again, and then means the latest savepoint that has it.

pub fn Draft.save(edit self, name: Name) {
  if @savepoints.size >= max_savepoints { fail Refusal(:too_many_savepoints) }
  @savepoints.push(Savepoint { name, undo_size: @undo.size })
}

// Undoes all that came after a savepoint, which stays.
pub fn Draft.roll_back(edit self, name: Name) {
  position = @find_savepoint(name)
  @savepoints.truncate(position + 1)
  undone = @undo.split_off(@savepoints[position].undo_size)
  for change in reverse undone { _ = @changes.exchange(change) }
}

// Forgets a savepoint and those after it, and keeps the edits.
pub fn Draft.release(edit self, name: Name) {
  @savepoints.truncate(@find_savepoint(name))
  if @savepoints.is_empty() { @undo.clear() }
}

fn Draft.find_savepoint(self, name: Name) -> Size {
  @savepoints.find_last_where(savepoint => savepoint.name == name)
    else fail Refusal(:no_such_savepoint, name)
}
