// A slow, plain model of a survey, written from the spec. It calls none of the program's code.

pub const marker_count = 7

pub data Measurement { from: Int, to: Int, rise: Int, sigma: Int, is_excluded: Bool = false }

pub data Survey {
  measurements: Map<Text, Measurement> = Map(),
  fixed: Map<Int, Int> = Map(),
  loosened: Map<Int, Int> = Map(),  // Only a draft has any.
}

pub fn Survey.with_changes(self, changes: Survey) -> Survey {
  var merged = copy self
  for id, measurement in changes.measurements { merged.measurements[id] = measurement }
  for marker, height in changes.fixed { merged.fixed[marker] = height }
  merged
}

// The survey as it would be if this marker had never been fixed.
pub fn Survey.without_hold(self, marker: Int?) -> Survey {
  var rest = copy self
  rest.fixed.retain((held, _) => marker != held)
  rest
}

pub fn Survey.mentioned(self) -> Set<Int> {
  Set.of(@fixed.keys() + @loosened.keys() + @measurements.values().flat_map(it => [it.from, it.to]))
}

fn Survey.used(self) -> List<Measurement> {
  @measurements.values().filter(it => not it.is_excluded)
}

pub fn Survey.connected_to(self, starts: Set<Int>, sections: Int = marker_count) -> Set<Int> {
  var found = copy starts
  for _ in 0..min(sections, marker_count) {
    nearer = copy found
    for it in @used() {
      if nearer.has(it.from) or nearer.has(it.to) { found.extend([it.from, it.to]) }
    }
  }

  found
}

// Returns all that's recorded about these markers.
pub fn Survey.around(self, markers: Set<Int>) -> Survey {
  var part = copy self
  part.measurements.retain((_, it) => markers.has(it.from) or markers.has(it.to))
  part.fixed.retain((marker, _) => markers.has(marker))
  part
}

// The ids of the included observations that join the same two markers as this one, in rank order.
pub fn Survey.runs_beside(self, run: Measurement) -> List<Text> {
  @measurements
    .filter_map((id, it) => {
      is_beside = Set.of([it.from, it.to]) == Set.of([run.from, run.to])
      if is_beside and not it.is_excluded { some((it.sigma, copy id)) } else { none }
    })
    .sorted()
    .map(ranked => ranked.1)
}

// What a local fit of the draft uses: its observations, with each held marker as a fixed one. This
// survey already has the draft applied.
pub fn Survey.local_part(self, draft: Survey, published: [Int?]) -> Survey {
  network = @connected_to(draft.mentioned())
  tied = @connected_to(Set.of(@fixed.keys()))
  var part = Survey { fixed: @around(network).fixed }
  for marker in network {
    is_loosened = draft.loosened.any((start, n) => @connected_to(Set.of([start]), n).has(marker))
    height = published[marker] else continue
    if not @fixed.has(marker) and not is_loosened and tied.has(marker) {
      part.fixed[marker] = height
    }
  }

  for id, it in @around(network).measurements {
    is_wanted = @runs_beside(it).any(run => draft.measurements.has(run))
      or [it.from, it.to].any(end => not part.fixed.has(end) or draft.fixed.has(end))
    if is_wanted and not it.is_excluded { part.measurements[id] = it }
  }

  part
}

// The least squares heights are those at which each free marker is at the weighted average of what
// its observations say, so this moves each one there until they settle.
pub fn Survey.heights(self) -> List<F64?> {
  tied = @connected_to(Set.of(@fixed.keys()))
  used = @used()
  var heights = List.filled_by(marker_count, marker => F64(@fixed.get(marker) else 0))
  loop {
    var largest_step = 0.0
    for marker in tied {
      if @fixed.has(marker) { continue }
      var total = 0.0, weights = 0.0
      for it in used {
        weight = 1.0 / F64(it.sigma * it.sigma)
        if it.to == marker { total += weight * (heights[it.from] + F64(it.rise)) }
        if it.from == marker { total += weight * (heights[it.to] - F64(it.rise)) }
        if it.from == marker or it.to == marker { weights += weight }
      }

      largest_step = max(largest_step, (total / weights - heights[marker]).abs())
      heights[marker] = total / weights
    }

    if largest_step < 1e-7 { break }
  }

  List<F64?>.filled_by(marker_count, marker => if tied.has(marker) {
    heights[marker]
  } else {
    none
  })
}

// The number of observations among these markers, beyond those that it takes to reach each of them
// from a fixed marker, or from one marker in each part that has none.
pub fn Survey.redundancy(self, markers: Set<Int>) -> Int {
  var count = @around(markers).used().size, reached = @connected_to(Set.of(@fixed.keys()))
  for marker in markers {
    if not reached.has(marker) {
      reached.add_all(@connected_to(Set.of([marker])))
    } else if not @fixed.has(marker) {
      count -= 1
    }
  }

  count
}
