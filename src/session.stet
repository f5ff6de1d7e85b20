// One surveyor's session, and the commands that change it. Nothing here waits.
import ./draft { Changes, Draft, Edit, Staged }
import ./proposal { Proposal }
import ./protocol { Command, Revision }
import ./refusal { Refusal }
import ./reports { Cursor, Report }
import ./scope
import ./state { State }
import ./survey { Name }

const max_cursors = 16

pub type Session {
  pub readonly draft: Draft = Draft(),
  last_fit: LastFit? = none,  // There's none once a rollback has gone back past it.
  cursors: Map<Name, OpenCursor> = Map(),

  // Work was refused for memory, and the surveyor hasn't yet said that they've seen that. So a
  // COMMIT gets ERR incomplete. `talk.when_short` says which requests count.
  pub readonly is_incomplete: Bool = false,
}

type LastFit {
  proposal: Frozen<Proposal>,

  // How many of the draft's savepoints were set before the fit. Savepoints form a stack, so those
  // are the first ones.
  older_savepoints: Size,
}

// A cursor goes on reading its fit, even once that can't be committed.
type OpenCursor { cursor: Cursor, proposal: Frozen<Proposal> }

pub fn Session.new() -> Session { Session {} }

// Returns the reply.
pub fn Session.run(edit self, state: State, command: Command) -> Text {
  // A refused command changes nothing.
  claim if fails { identical(self, old self) }

  match command {
    :revise(revision) => @draft.apply(edit_for(revision, state, @draft.changes))
    :savepoint(name) => @draft.save(name)
    :rollback(name) => @roll_back(name)
    :release(name) => @release(name)
    :open(name, report) => return "OK {@open(name, report)}"
    :fetch(name, count) => return protocol.listing(@fetch(name, count))
    :close(name) => if @cursors.swap_remove(name) is none { fail Refusal(:no_such_cursor, name) }
    :carry_on => @is_incomplete = false
    :abort => self = Session()
    :status => return @status()
  }

  "OK"
}

pub fn Session.adopt(edit self, take proposal: Frozen<Proposal>) {
  @last_fit = LastFit { proposal, older_savepoints: @draft.savepoint_count() }
  @cursors.clear()
}

pub fn Session.mark_incomplete(edit self) { @is_incomplete = true }

// Returns the last fit, if the draft is as it was then.
pub fn Session.current_proposal(self) -> Frozen<Proposal>? {
  claim if result is some(current) { current.changes == @draft.changes }

  proposal = (try @last_fit).proposal
  if proposal.changes == @draft.changes { proposal } else { none }
}

// A fit from after the savepoint is forgotten, even if it's of the same draft.
fn Session.roll_back(edit self, name: Name) {
  @draft.roll_back(name)
  last_fit = @last_fit else return

  // The savepoint that was rolled back to stays, and is now the last one.
  position = @draft.savepoint_count() - 1
  is_older_than_fit = position < last_fit.older_savepoints
  if is_older_than_fit { @last_fit = none }
}

fn Session.release(edit self, name: Name) {
  @draft.release(name)

  // A savepoint that takes a released one's place in the stack will be newer than the fit.
  edit last_fit = @last_fit else return
  last_fit.older_savepoints = min(last_fit.older_savepoints, @draft.savepoint_count())
}

// Returns the number of rows. A cursor of the same name is replaced.
fn Session.open(edit self, name: Name, report: Report) -> Size {
  proposal = @current_proposal() else fail Refusal(:no_fit)
  if @cursors.size >= max_cursors and not @cursors.has(name) { fail Refusal(:too_many_cursors) }
  cursor = Cursor(proposal.fit, report)
  size = cursor.size()
  @cursors[name] = OpenCursor { cursor, proposal }
  size
}

fn Session.fetch(edit self, name: Name, count: Size) -> List<Text> {
  edit open = @cursors.get(name) else fail Refusal(:no_such_cursor, name)
  open.cursor.fetch(open.proposal.fit, count)
}

fn Session.status(self) -> Text {
  Changes { observations, holds, loosened } = @draft.changes
  excluded = observations.count((_, staged) => staged.is_excluded)
  fitted = if @current_proposal() is none { "no" } else { "yes" }
  reply =
    "OK observations={observations.size} excluded={excluded} holds={holds.size} fitted={fitted}"
  if loosened.is_empty() { reply } else { "{reply} loosened={loosened.size}" }
}

// Checks a revision, and returns the edit that makes it.
fn edit_for(revision: Revision, state: State, changes: Changes) -> Edit {
  // Only deciding on an observation counts as seeing it, and only as it's published now.
  claim if succeeds and result is :observation(id, some(staged)) and not staged.is_new() {
    (revision == :exclude(id) or revision == :include(id))
      and staged.seen_edition == state.readings.row(id)?.edition
  }

  match revision {
    :add(id, observation) => {
      if changes.observations.has(id) { fail Refusal(:duplicate, id) }
      scope.check_new_id(state, id)
      :observation(id, Staged { observation })
    }
    :drop(id) => {
      if not changes.observations.has(id) { fail Refusal(:not_in_draft, id) }
      :observation(id, none)
    }
    :exclude(id) => :observation(id, decision_on(id, state, changes, is_excluded: true))
    :include(id) => :observation(id, decision_on(id, state, changes, is_excluded: false))
    :fix(marker, height) => {
      scope.check_hold(state, marker, height)
      :hold(marker, height)
    }
    :free(marker) => {
      if not changes.holds.has(marker) { fail Refusal(:not_in_draft, marker) }
      :hold(marker, none)
    }
    :loosen(marker, radius) => {
      if not state.markers.has(marker) { fail Refusal(:no_such_marker, marker) }
      :loosening(marker, radius)
    }
    :tighten(marker) => {
      if not changes.loosened.has(marker) { fail Refusal(:not_in_draft, marker) }
      :loosening(marker, none)
    }
  }
}

// A published observation is read again even if the draft has it, so that the decision is made
// anew.
fn decision_on(id: Name, state: State, changes: Changes, is_excluded: Bool) -> Staged {
  if changes.observations.get(id) is some(staged) and staged.is_new() {
    return Staged { ..staged, is_excluded }
  }

  reading = state.readings.get(id) else fail Refusal(:no_such_observation, id)
  Staged { observation: reading.observation, is_excluded, seen_edition: reading.edition }
}
