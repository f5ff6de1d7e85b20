test "a full draft takes no more entries, but its entries can be changed or removed" {
  var draft = Draft()
  for i in 0..max_size { draft.apply(:hold("M{i}", 0)) }

  observation = Observation { from: "A", to: "B", rise: 1, sigma: 1 }
  expect draft.apply(:hold("extra", 0)) fails Refusal { reason: :draft_full, .. }
  expect draft.apply(:observation("extra", Staged { observation })) fails Refusal {
    reason: :draft_full,
    ..,
  }

  draft.apply(:hold("M0", 5))
  draft.apply(:hold("M1", none))
  draft.apply(:hold("extra", 0))
  expect draft.holds.size == max_size
}
