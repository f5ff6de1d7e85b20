// One surveyor's session, and the commands that change it. Nothing here waits.
import ./draft { Changes, Draft, Edit, Staged }
import ./proposal { Proposal }
import ./protocol { Command, Revision }
import ./refusal { Refusal }
import ./survey { Name }

pub type Session { pub readonly draft: Draft = Draft(), proposal: Frozen<Proposal>? = none }

pub fn Session.new() -> Session { Session {} }

// Returns the reply.
pub fn Session.run(edit self, command: Command) -> Text {
  match command {
    :revise(revision) => @draft.apply(edit_for(revision, @draft.changes))
    :savepoint(name) => @draft.save(name)
    :rollback(name) => @draft.roll_back(name)
    :release(name) => @draft.release(name)
    :abort => self = Session()
    :status => return @status()
  }

  "OK"
}

pub fn Session.adopt(edit self, take proposal: Frozen<Proposal>) { @proposal = proposal }

fn Session.has_current_fit(self) -> Bool {
  @proposal is some(proposal) and proposal.changes == @draft.changes
}

fn Session.status(self) -> Text {
  Changes { observations, holds } = @draft.changes
  excluded = observations.count((_, staged) => staged.is_excluded)
  fitted = if @has_current_fit() { "yes" } else { "no" }
  "OK observations={observations.size} excluded={excluded} holds={holds.size} fitted={fitted}"
}

// Checks a revision, and returns the edit that makes it.
fn edit_for(revision: Revision, changes: Changes) -> Edit {
  match revision {
    :add(id, observation) => {
      if changes.observations.has(id) { fail Refusal(:duplicate, id) }
      :observation(id, Staged { observation })
    }
    :drop(id) => {
      if not changes.observations.has(id) { fail Refusal(:not_in_draft, id) }
      :observation(id, none)
    }
    :exclude(id) => :observation(id, Staged { ..find_observation(id, changes), is_excluded: true })
    :include(id) => :observation(id, Staged { ..find_observation(id, changes), is_excluded: false })
    :fix(marker, height) => :hold(marker, height)
    :free(marker) => {
      if not changes.holds.has(marker) { fail Refusal(:not_in_draft, marker) }
      :hold(marker, none)
    }
  }
}

fn find_observation(id: Name, changes: Changes) -> Staged {
  changes.observations.get(id) else fail Refusal(:no_such_observation, id)
}
