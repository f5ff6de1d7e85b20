// Answers questions about what has been published.
import ./protocol { Query }
import ./refusal { Refusal }
import ./state { Marker, State }

pub fn answer(state: State, query: Query) -> Text {
  match query {
    :height(name) => {
      marker = state.markers.get(name) else fail Refusal(:no_such_marker, name)
      "OK {marker_text(marker)}"
    }
  }
}

fn marker_text(marker: Marker) -> Text {
  match marker.standing {
    :untied => "none untied {marker.edition}"
    :fitted(height) => "{height} fitted {marker.edition}"
    :fixed(height) => "{height} fixed {marker.edition}"
  }
}
