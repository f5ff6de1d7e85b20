// A session's private changes to the network, which nobody else sees until they're committed.
import ./refusal { Refusal }
import ./survey { Height, Name, Observation, Radius }

// The most observations, holds and loosened markers, together, that one draft may have.
pub const max_size = 100_000
const max_undo_size = 2 * max_size
const max_savepoints = 1_000

pub data Staged {
  observation: Observation,
  is_excluded: Bool = false,  // It's kept on record, but takes no part in a fit.

  // A published observation is here because the surveyor has excluded or included it. This is the
  // edition that had last changed it when they did. A new observation has none.
  seen_edition: Int? = none,
}

pub fn Staged.is_new(self) -> Bool { @seen_edition is none }

pub data Changes {
  observations: Map<Name, Staged> = Map(),
  holds: Map<Name, Height> = Map(),
  loosened: Map<Name, Radius> = Map(),  // What a local fit may move. It's never published.
}

pub fn Changes.size(self) -> Int { @observations.size + @holds.size + @loosened.size }

// The markers that the changes name, even by an observation that's excluded.
pub fn Changes.mentioned(self) -> Set<Name> {
  claim every name: Name { result.has(name) == mentions(self, name) }

  var markers = Set.of(@holds.keys() + @loosened.keys())
  for _, staged in @observations {
    invariant every name: Name {
      markers.has(name)
        == (@holds.has(name)
          or @loosened.has(name)
          or any done, it in @observations { not _rest.has(done) and it.observation.touches(name) })
    }

    markers.add(staged.observation.from)
    markers.add(staged.observation.to)
  }

  markers
}

pub type Draft {
  pub readonly changes: Changes = Changes {},
  savepoints: List<Savepoint> = [],
  undo: List<Edit> = [],  // The opposite of each edit since the oldest savepoint.
  versions: ProofOnly<List<Changes>> = proof_only([]),  // The changes before each of those edits.
}
  claim @versions.size == @undo.size and (@undo.is_empty() or not @savepoints.is_empty())
  // Each undo leads back one version, and each savepoint is at the version that it was made on.
  claim every i, change in @undo {
    is_edited(version_at(@versions, @changes, i + 1), change, @versions[i])
  }
  claim every savepoint in @savepoints {
    savepoint.undo_size <= @undo.size
      and is_same(savepoint.changes, version_at(@versions, @changes, savepoint.undo_size))
  }
  claim every j in 0..@savepoints.size {
    every i in 0..j { @savepoints[i].undo_size <= @savepoints[j].undo_size }
  }

// Only proofs keep a copy of the changes. The code gets back to them by undoing edits.
type Savepoint { name: Name, undo_size: Size, changes: ProofOnly<Changes> }

pub fn Draft.new() -> Draft { Draft {} }

// Sets one entry of a draft, or removes it if the value is none.
pub type Edit =
  | observation(id: Name, staged: Staged?)
  | hold(marker: Name, height: Height?)
  | loosening(marker: Name, radius: Radius?)

pub fn Draft.apply(edit self, change: Edit) {
  claim if succeeds { is_edited(old @changes, change, @changes) } else { identical(self, old self) }
  claim identical(@savepoints, old @savepoints)

  if @changes.would_grow(change) and @changes.size() >= max_size { fail Refusal(:draft_full) }

  if @undo.size >= max_undo_size { fail Refusal(:undo_full) }
  spec before = @changes
  opposite = @changes.exchange(change)
  if not @savepoints.is_empty() {
    @undo.push(opposite)
    @versions = proof_only(@versions + [before])
  }
}

// Makes an edit, and returns the one that undoes it.
fn Changes.exchange(edit self, change: Edit) -> Edit {
  claim is_edited(old self, change, self) and is_edited(self, result, old self)

  match change {
    :observation(id, staged) => :observation(id, exchange_entry(edit @observations, id, staged))
    :hold(marker, height) => :hold(marker, exchange_entry(edit @holds, marker, height))
    :loosening(marker, radius) => :loosening(marker, exchange_entry(edit @loosened, marker, radius))
  }
}

fn Changes.would_grow(self, change: Edit) -> Bool {
  match change {
    :observation(id, staged) => staged is not none and not @observations.has(id)
    :hold(marker, height) => height is not none and not @holds.has(marker)
    :loosening(marker, radius) => radius is not none and not @loosened.has(marker)
  }
}

fn exchange_entry<V: Copy + Owned>(edit entries: Map<Name, V>, name: Name, value: V?) -> V? {
  previous = entries.swap_remove(name)
  if value is some(present) { entries[name] = present }
  previous
}

// ## Savepoints
// As in SQL, a name can be used again, and then means the latest savepoint that has it.

pub fn Draft.save(edit self, name: Name) {
  claim identical(@changes, old @changes)
  claim if succeeds {
    @savepoints.last() is some(added)
      and added.name == name
      and identical(added.changes, @changes)
      and identical(@savepoints, old @savepoints + [added])
  }

  if @savepoints.size >= max_savepoints { fail Refusal(:too_many_savepoints) }
  @savepoints.push(Savepoint { name, undo_size: @undo.size, changes: proof_only(@changes) })
}

// Undoes all that came after a savepoint, which stays.
pub fn Draft.roll_back(edit self, name: Name) {
  // **It restores exactly what the draft had then.**
  claim match (old @savepoints).find_last_where(savepoint => savepoint.name == name) {
    some(at) => succeeds
      and @changes == (old @savepoints)[at].changes
      and identical(@savepoints, (old @savepoints)[..at + 1])
    none => fails and identical(self, old self)
  }

  position = @find_savepoint(name)
  @savepoints.truncate(position + 1)
  undone = @undo.split_off(@savepoints[position].undo_size)
  for at, change in reverse undone {
    invariant is_same(@changes, version_at(@versions, old @changes, @undo.size + at))

    _ = @changes.exchange(change)
  }

  @versions = proof_only(@versions[..@undo.size])
}

// Forgets a savepoint and those after it, and keeps the edits.
pub fn Draft.release(edit self, name: Name) {
  claim identical(@changes, old @changes)
  claim match (old @savepoints).find_last_where(savepoint => savepoint.name == name) {
    some(at) => succeeds and identical(@savepoints, (old @savepoints)[..at])
    none => fails and identical(self, old self)
  }

  @savepoints.truncate(@find_savepoint(name))
  if @savepoints.is_empty() {
    @undo.clear()
    @versions = proof_only([])
  }
}

pub fn Draft.savepoint_count(self) -> Size { @savepoints.size }

fn Draft.find_savepoint(self, name: Name) -> Size {
  @savepoints.find_last_where(savepoint => savepoint.name == name)
    else fail Refusal(:no_such_savepoint, name)
}

// ## Terms for claims

pub spec fn mentions(changes: Changes, name: Name) -> Bool {
  changes.holds.has(name)
    or changes.loosened.has(name)
    or any _, staged in changes.observations { staged.observation.touches(name) }
}

// The edit has set its entry, and left all the others alone.
spec fn is_edited(before: Changes, change: Edit, after: Changes) -> Bool {
  every name: Name {
    after.observations.get(name)
      == if change is :observation(id, staged) and id == name {
        staged
      } else {
        before.observations.get(name)
      }
  }
    and every name: Name {
      after.holds.get(name)
        == if change is :hold(marker, height) and marker == name {
          height
        } else {
          before.holds.get(name)
        }
    }
    and every name: Name {
      after.loosened.get(name)
        == if change is :loosening(marker, radius) and marker == name {
          radius
        } else {
          before.loosened.get(name)
        }
    }
}

spec fn is_same(one: Changes, other: Changes) -> Bool {
  every name: Name { one.observations.get(name) == other.observations.get(name) }
    and every name: Name { one.holds.get(name) == other.holds.get(name) }
    and every name: Name { one.loosened.get(name) == other.loosened.get(name) }
}

// The changes as they were after this many of the edits that can be undone.
spec fn version_at(versions: [Changes], latest: Changes, edits: Int) -> Changes {
  versions.get(edits) else latest
}
