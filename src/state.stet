// The published data, and the rules that every change to it has to follow.
import server/saved_state
import server/store
import ./survey { Height, Name, Observation }

pub type Standing = untied | fitted(Int) | fixed(Height)

pub fn Standing.height(self) -> Int? {
  match self {
    :untied => none
    :fitted(height) => height
    :fixed(height) => height
  }
}

// `edition` is the last one that changed the marker, or any observation that touches it. That's how
// a fit is known to be out of date.
pub data Marker { standing: Standing, edition: Int }

// `edition` is the last one that added, excluded or included the observation.
pub data Reading { observation: Observation, is_excluded: Bool, edition: Int }

// Editions are numbered from 1. A local one came from a local fit.
pub data Edition { title: Name, surveyor: Text, time: Moment, is_local: Bool = false }

// Finds the observations that touch a marker, apart from those that are excluded.
pub data ReadingIndexes { marker: store.Index<Name> }

pub ReadingIndexes is store.Indexes<Name, Reading> {
  fn add_keys(edit self, _id: Name, reading: Reading) {
    if reading.is_excluded { return }
    @marker.add(reading.observation.from)
    @marker.add(reading.observation.to)
  }
}

pub type State {
  pub readonly markers: store.Table<Name, Marker> = store.Table(),
  pub readonly readings: store.Table<Name, Reading, store.InMemory, ReadingIndexes> = store.Table(),
  pub readonly editions: store.Table<Int, Edition> = store.Table(),

  // A row that's replaced is kept here, under its name and its own edition.
  past_markers: store.Table<(Name, Int), Marker> = store.Table(),
  past_readings: store.Table<(Name, Int), Reading> = store.Table(),
}

pub State is store.Tables

pub const database = saved_state.Database<State>.new()

pub fn State.new() -> State { State {} }

pub State is saved_state.Stored {
  // This runs after every change, and nothing is saved if a rule is broken. Where a rule has a
  // `proved require`, it's also proved that no change in the program could break it.
  fn rules(before: State, after: State, edit tx: saved_state.Tx) {
    kept_fixed = tx.keeps_rule("a fixed height never moves", keeps_fixed_heights(before, after))
    proved require kept_fixed

    kept_measurements =
      tx.keeps_rule("what was measured never changes", keeps_measurements(before, after))
    proved require kept_measurements

    kept_marks =
      tx.keeps_rule("every change marks the markers that it affects", marks_changes(before, after))
    proved require kept_marks

    kept_history = tx.keeps_rule("an edition is never rewritten", keeps_history(before, after))
    proved require kept_history

    if not tx.skips_proof {
      proved require after.follows(before)
    }
  }
}

fn keeps_fixed_heights(before: State, after: State) -> Bool {
  after.markers.all_changes(before.markers, (_, was, now) => {
    was?.standing is not some(:fixed(_)) or now?.standing == was?.standing
  })
}

fn keeps_measurements(before: State, after: State) -> Bool {
  after.readings.all_changes(before.readings, (_, was, now) => {
    was is none or now?.observation == was?.observation
  })
}

// A commit relies on these marks to notice that its network has changed.
fn marks_changes(before: State, after: State) -> Bool {
  edition = after.latest_edition()
  is_new = edition > before.latest_edition()
  after.markers.all_changes(before.markers, (_, _, now) => is_new and now?.edition == edition)
    and after.readings.all_changes(before.readings, (_, _, now) => {
      is_new
        and now is some(reading)
        and reading.edition == edition
        and after.markers.get(reading.observation.from)?.edition == edition
        and after.markers.get(reading.observation.to)?.edition == edition
    })
}

fn keeps_history(before: State, after: State) -> Bool {
  after.editions.all_old_rows(before.editions, _ => false)
    and after.past_markers.all_old_rows(before.past_markers, _ => false)
    and after.past_readings.all_old_rows(before.past_readings, _ => false)
    and after.markers.all_changes(before.markers, (name, was, _) => {
      marker = was else return true
      after.past_markers.get((name, marker.edition)) == marker
    })
    and after.readings.all_changes(before.readings, (id, was, _) => {
      reading = was else return true
      after.past_readings.get((id, reading.edition)) == reading
    })
}

// This is 0 before the first one.
pub fn State.latest_edition(self) -> Int { @editions.size() }

pub fn State.standing_of(self, marker: Name) -> Standing? { @markers.get(marker)?.standing }

pub fn State.fixed_height(self, marker: Name) -> Height? {
  if @standing_of(marker) is some(:fixed(height)) { height } else { none }
}

// Returns a marker as it was in an edition, or none if it came later.
pub fn State.marker_in(self, name: Name, edition: Int) -> Marker? {
  marker = try @markers.get(name)
  if marker.edition <= edition { marker } else { last_version(@past_markers, name, edition) }
}

pub fn State.reading_in(self, id: Name, edition: Int) -> Reading? {
  reading = try @readings.get(id)
  if reading.edition <= edition { reading } else { last_version(@past_readings, id, edition) }
}

fn last_version<V: Copy + Owned>(
  past: store.Table<(Name, Int), V>,
  name: Name,
  edition: Int,
) -> V? {
  past.all().under(name).through((name, edition)).reversed().limit(1).values().first()
}

// ## Writing an edition
// Add the edition first, and the rows that are put after it are marked as part of it.

pub fn State.add_edition(edit self, edition: Edition) {
  @editions.insert(@latest_edition() + 1, edition)
}

pub fn State.put_marker(edit self, name: Name, standing: Standing) {
  if @markers.get(name) is some(last) { @past_markers.insert((name, last.edition), last) }
  @markers.put(name, Marker { standing, edition: @latest_edition() })
}

pub fn State.put_reading(edit self, id: Name, observation: Observation, is_excluded: Bool) {
  if @readings.get(id) is some(last) { @past_readings.insert((id, last.edition), last) }
  @readings.put(id, Reading { observation, is_excluded, edition: @latest_edition() })
}

// ## Terms for claims

pub spec fn State.edition_count(self) -> Int { @editions.contents().size() }

// The published observation that has this id, unless it's excluded.
pub spec fn State.included(self, id: Name) -> Observation? {
  reading = try @readings.row(id)
  if reading.is_excluded { none } else { reading.observation }
}

// All that differs from the earlier state shows in the edition numbers of the markers concerned.
pub spec fn State.follows(self, earlier: State) -> Bool {
  since = earlier.edition_count()
  @edition_count() >= since
    and every name: Name {
      @markers.row(name) == earlier.markers.row(name) or @is_marked(name, since)
    }
    and every id: Name {
      was = earlier.readings.row(id)
      @readings.row(id) == was
        or (@readings.row(id) is some(now)
          and (was is none or was?.observation == now.observation)
          and @is_marked(now.observation.from, since)
          and @is_marked(now.observation.to, since))
    }
}

pub spec fn State.is_marked(self, name: Name, since: Int) -> Bool {
  @markers.row(name) is some(marker) and marker.edition > since
}

// `rules` shows that each change follows the state before it. So a state follows any that came
// before it, however many changes ago, or none.
pub proof fn later_states_follow(first: State, second: State, third: State) {
  claim first.follows(first)
  claim if second.follows(first) and third.follows(second) { third.follows(first) }
}

// There's one more edition, and it has marked each row that differs, and each such observation's
// ends.
pub spec fn State.is_edition_after(self, before: State) -> Bool {
  edition = @edition_count()
  edition == before.edition_count() + 1
    and every name: Name {
      @markers.row(name) == before.markers.row(name) or @markers.row(name)?.edition == edition
    }
    and every id: Name {
      @readings.row(id) == before.readings.row(id)
        or (@readings.row(id) is some(reading)
          and reading.edition == edition
          and @markers.row(reading.observation.from)?.edition == edition
          and @markers.row(reading.observation.to)?.edition == edition)
    }
}

// Each observation is as it was, or has been replaced in the latest edition, as `put_reading` does.
pub spec fn State.has_put_readings(self, before: State) -> Bool {
  identical(@markers, before.markers)
    and identical(@past_markers, before.past_markers)
    and identical(@editions, before.editions)
    and keeps_rows(before.past_readings, @past_readings)
    and every id: Name {
      @readings.row(id) == before.readings.row(id)
        or (@readings.row(id)?.edition == @edition_count()
          and if before.readings.row(id) is some(was) {
            @past_readings.row((id, was.edition)) == was
          })
    }
}

pub spec fn State.has_put_markers(self, before: State) -> Bool {
  identical(@readings, before.readings)
    and identical(@past_readings, before.past_readings)
    and identical(@editions, before.editions)
    and keeps_rows(before.past_markers, @past_markers)
    and every name: Name {
      @markers.row(name) == before.markers.row(name)
        or (@markers.row(name)?.edition == @edition_count()
          and if before.markers.row(name) is some(was) {
            @past_markers.row((name, was.edition)) == was
          })
    }
}

spec fn keeps_rows<V: Copy + Owned + Equal>(
  before: store.Table<(Name, Int), V>,
  after: store.Table<(Name, Int), V>,
) -> Bool {
  every key: (Name, Int) { before.row(key) is none or after.row(key) == before.row(key) }
}
