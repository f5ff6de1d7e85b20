// One surveyor's session, and the commands that change it. Nothing here waits.
import ./draft { Draft, Edit, Staged }
import ./protocol { Command, Revision }
import ./refusal { Refusal }
import ./survey { Name }

pub type Session { draft: Draft = Draft() }

pub fn Session.new() -> Session { Session {} }

// Returns the reply.
pub fn Session.run(edit self, command: Command) -> Text {
  match command {
    :revise(revision) => @draft.apply(edit_for(revision, @draft))
    :savepoint(name) => @draft.save(name)
    :rollback(name) => @draft.roll_back(name)
    :release(name) => @draft.release(name)
    :abort => self = Session()
    :status => return @status()
  }

  "OK"
}

fn Session.status(self) -> Text {
  excluded = @draft.observations.count((_, staged) => staged.is_excluded)
  "OK observations={@draft.observations.size} excluded={excluded} holds={@draft.holds.size}"
}

// Checks a revision, and returns the edit that makes it.
fn edit_for(revision: Revision, draft: Draft) -> Edit {
  match revision {
    :add(id, observation) => {
      if draft.observations.has(id) { fail Refusal(:duplicate, id) }
      :observation(id, Staged { observation })
    }
    :drop(id) => {
      if not draft.observations.has(id) { fail Refusal(:not_in_draft, id) }
      :observation(id, none)
    }
    :exclude(id) => :observation(id, Staged { ..find_observation(id, draft), is_excluded: true })
    :include(id) => :observation(id, Staged { ..find_observation(id, draft), is_excluded: false })
    :fix(marker, height) => :hold(marker, height)
    :free(marker) => {
      if not draft.holds.has(marker) { fail Refusal(:not_in_draft, marker) }
      :hold(marker, none)
    }
  }
}

fn find_observation(id: Name, draft: Draft) -> Staged {
  draft.observations.get(id) else fail Refusal(:no_such_observation, id)
}
