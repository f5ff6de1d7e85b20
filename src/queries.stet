// Answers questions about what has been published.
import ./protocol { Query }
import ./refusal { Refusal }
import ./state { State }

pub fn answer(state: State, query: Query) -> Text {
  match query {
    :height(name) => {
      marker = state.markers.get(name) else fail Refusal(:no_such_marker, name)
      if marker.height is some(height) { "OK {height}" } else { "OK none" }
    }
  }
}
