// Why a request was refused. A refused request changes nothing.
import ./survey { Name }

pub type Refusal = unknown_command | bad_arguments | no_such_marker(Name)

// Returns the words that follow "ERR" in the reply.
pub fn Refusal.words(self) -> Text {
  match self {
    :unknown_command => "unknown_command"
    :bad_arguments => "bad_arguments"
    :no_such_marker(name) => "no_such_marker {name}"
  }
}
