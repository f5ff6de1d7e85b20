// Answers questions about what has been published.
import ./protocol { Query }
import ./refusal { Refusal }
import ./state { Marker, Reading, State }
import ./survey { Observation }

pub fn answer(state: State, query: Query) -> Text {
  match query {
    :height(name, edition) => {
      marker = state.marker_in(name, edition_or_latest(state, edition))
        else fail Refusal(:no_such_marker, name)
      "OK {marker_text(marker)}"
    }
    :observation(id, edition) => {
      reading = state.reading_in(id, edition_or_latest(state, edition))
        else fail Refusal(:no_such_observation, id)
      "OK {reading_text(reading)}"
    }
    :edition(asked) => {
      number = edition_or_latest(state, asked)
      edition = state.editions.get(number) else fail Refusal(:no_such_edition)
      reply = "OK {number} {edition.title} {edition.time} {edition.surveyor}"
      if edition.is_local { "{reply} local" } else { reply }
    }
    :markers(after) => {
      walk = if after is some(name) { state.markers.all().after(name) } else { state.markers.all() }
      page = walk.limit(protocol.max_rows).to_list()
      protocol.listing(page.map(((name, marker)) => "{name} {marker_text(marker)}"))
    }
  }
}

fn edition_or_latest(state: State, edition: Int?) -> Int {
  number = edition else return state.latest_edition()
  if not state.editions.has(number) { fail Refusal(:no_such_edition) }
  number
}

fn reading_text(reading: Reading) -> Text {
  Observation { from, to, rise, sigma } = reading.observation
  status = if reading.is_excluded { "excluded" } else { "included" }
  "{from} {to} {rise} {sigma} {status} {reading.edition}"
}

fn marker_text(marker: Marker) -> Text {
  match marker.standing {
    :untied => "none untied {marker.edition}"
    :fitted(height) => "{height} fitted {marker.edition}"
    :fixed(height) => "{height} fixed {marker.edition}"
  }
}
