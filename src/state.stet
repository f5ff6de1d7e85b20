// The published data, and the rules that every change to it has to follow.
import server/saved_state
import server/store
import ./survey { Name }

// A marker has no height until it's connected to a fixed one.
pub data Marker { height: Int? }

pub type State { pub readonly markers: store.Table<Name, Marker> = store.Table() }

pub State is store.Tables

pub const database = saved_state.Database<State>.new()

pub State is saved_state.Stored {
  fn rules(_before: State, _after: State, edit _tx: saved_state.Tx) {}
}
