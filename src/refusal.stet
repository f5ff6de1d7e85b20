// Why a request was refused. A refused request changes nothing, unless its outcome is unknown, or
// it's work that got `full`, which leaves its session incomplete.
import ./survey { Name }

// The client is sent the name of the case.
pub type Reason =
  | login_required       // The first line wasn't a LOGIN.
  | bad_token            // No surveyor has that token.
  | busy                 // The request may work later.
  | line_too_long        // The line was skipped.
  | unknown_command      // The first word isn't a command.
  | bad_arguments        // An argument is missing, extra, malformed or out of range.
  | no_such_marker       // No edition has that marker.
  | no_such_observation  // No observation has that id.
  | no_such_edition      // No edition has that number.
  | not_in_draft         // The session has no such observation, hold or LOOSEN to take back.
  | duplicate            // An observation already has that id.
  | draft_full           // The session has as many changes as it may.
  | no_such_savepoint    // The session has no savepoint of that name.
  | too_many_savepoints  // Release one first.
  | undo_full            // Too much was changed since the oldest savepoint, so release that.
  | empty_draft          // There's nothing to fit.
  | not_fixed            // Neither the draft nor an edition has a hold on that marker to leave out.
  | no_fit               // The draft hasn't been fitted as it is now, or that was rolled back.
  | incomplete           // Some work was refused for memory, so send CONTINUE or ABORT first.
  | no_such_cursor       // It was never opened, or has been closed.
  | too_many_cursors     // Close one first.
  | too_large            // The network is more than one fit may cover.
  | already_fixed        // An edition has fixed that marker, and this would move or release it.
  | stale                // An edition has changed the network at that marker since the fit.
  | conflict             // An edition has since excluded or included that one the other way.
  | unchanged            // The edition would be the same as the last one.
  | not_saved            // The edition couldn't be saved.
  | outcome_unknown      // Saving failed partway, so the edition may or may not have been saved.
  | full                 // The server is short of memory.
  | internal_error       // The server has a bug, and its log says where.

// The subject is the marker, the observation or the other thing that the reason is about.
pub data Refusal { reason: Reason, subject: Name? }

pub fn Refusal.new(reason: Reason, take subject: Name? = none) -> Refusal {
  Refusal { reason, subject }
}

pub fn Refusal.reply(self) -> Text {
  if @subject is some(name) { "ERR {@reason.name} {name}" } else { "ERR {@reason.name}" }
}
