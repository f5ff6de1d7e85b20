test "a full draft takes no more entries, but its entries can be changed or removed" {
  var draft = Draft()
  for i in 0..max_size { draft.apply(:hold("M{i}", 0)) }

  observation = Observation { from: "A", to: "B", rise: 1, sigma: 1 }
  expect draft.apply(:hold("extra", 0)) fails Refusal { reason: :draft_full, .. }
  expect draft.apply(:observation("extra", Staged { observation })) fails Refusal {
    reason: :draft_full,
    ..,
  }

  draft.apply(:hold("M0", 5))
  draft.apply(:hold("M1", none))
  draft.apply(:hold("extra", 0))
  expect draft.changes.size() == max_size
}

test "a loosened marker counts toward the draft's limit" {
  var draft = Draft()
  for i in 0..max_size { draft.apply(:loosening("M{i}", 0)) }
  expect draft.apply(:loosening("extra", 0)) fails Refusal { reason: :draft_full, .. }
  expect draft.apply(:hold("M0", 0)) fails Refusal { reason: :draft_full, .. }

  draft.apply(:loosening("M0", 5))
  draft.apply(:loosening("M1", none))
  draft.apply(:hold("M0", 0))
  expect draft.changes.size() == max_size
}

test "savepoints and their undo list are limited, and a release makes room again" {
  var draft = Draft()
  for _ in 0..max_savepoints { draft.save("again") }
  expect draft.save("extra") fails Refusal { reason: :too_many_savepoints, .. }

  for _ in 0..max_undo_size { draft.apply(:hold("A", 1)) }
  expect draft.apply(:hold("A", 2)) fails Refusal { reason: :undo_full, .. }

  for _ in 0..max_savepoints { draft.release("again") }
  draft.apply(:hold("A", 2))
}

// With only two names, random steps often use the same one.
type Word = a | b

type Step =
  | stage(Word, Staged?)
  | hold(Word, Height?)
  | loosen(Word, Radius?)
  | save(Word)
  | back(Word)
  | release(Word)

fn name_of(word: Word) -> Name { word.name }

test "savepoints act like whole copies of the draft" (steps: List<Step>) {
  var draft = Draft(), model = Changes {}, copies = List<(Word, Changes)>()
  for step in steps {
    match step {
      :stage(id, staged) => {
        draft.apply(:observation(name_of(id), staged))
        model.observations.swap_remove(name_of(id))
        if staged is some(present) { model.observations[name_of(id)] = present }
      }
      :hold(marker, height) => {
        draft.apply(:hold(name_of(marker), height))
        model.holds.swap_remove(name_of(marker))
        if height is some(present) { model.holds[name_of(marker)] = present }
      }
      :loosen(marker, radius) => {
        draft.apply(:loosening(name_of(marker), radius))
        model.loosened.swap_remove(name_of(marker))
        if radius is some(present) { model.loosened[name_of(marker)] = present }
      }
      :save(word) => {
        draft.save(name_of(word))
        copies.push((word, model))
      }
      :back(word) => if copies.find_last_where(saved => saved.0 == word) is some(at) {
        draft.roll_back(name_of(word))
        model = copies[at].1
        copies.truncate(at + 1)
      } else {
        expect draft.roll_back(name_of(word)) fails Refusal { reason: :no_such_savepoint, .. }
      }
      :release(word) => if copies.find_last_where(saved => saved.0 == word) is some(at) {
        draft.release(name_of(word))
        copies.truncate(at)
      } else {
        expect draft.release(name_of(word)) fails Refusal { reason: :no_such_savepoint, .. }
      }
    }

    expect draft.changes == model
  }
}
