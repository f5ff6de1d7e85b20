// Two surveyors work at random on a few markers, and every fit and commit is compared with a model.
import random { Rng }
import ./model { marker_count, Measurement, Survey }
import ./protocol
import ./queries
import ./session { Session }

// The model's own name for FIT, FIT LOCAL and FIT WITHOUT a marker.
type Sort = plain | local | without(Int)

fn Sort.request(self) -> Text {
  match self {
    :plain => "FIT"
    :local => "FIT LOCAL"
    :without(marker) => "FIT WITHOUT {marker}"
  }
}

fn Sort.left_out(self) -> Int? {
  if self is :without(marker) { marker } else { none }
}

// What the model remembers of a fit, to judge its commit by.
data Fitted {
  sort: Sort,
  network: Set<Int>,    // The markers that it had to cover.
  used: Survey,         // Its observations, with each marker that it held as a fixed one.
  preview: List<Text>,  // Its MOVES.
  is_stale: Bool = false,
}

data Surveyor {
  session: Session = Session(),
  changes: Survey = Survey {},
  decided: Map<Text, Int> = Map(),  // How many editions there were at each INCLUDE or EXCLUDE.
  savepoint: (Survey, Map<Text, Int>)? = none,
  last_fit: Fitted? = none,
}

const step_count = 60

data World {
  state: State = State(),
  published: Survey = Survey {},
  markers: Set<Int> = Set(),  // Those that are published, even with no observation or hold.
  surveyors: List<Surveyor> = [Surveyor {}, Surveyor {}],
  editions: List<List<Text>> = [],   // What each one said when it was new.
  reversals: List<List<Text>> = [],  // The published observations that each excluded or included.
  local_work: Set<Int> = Set(),      // The markers whose network was last published by a local fit.
}

// Routes a request as `talk.carry_out` does, but with no server around it, which lets a test make
// thousands of fits. The scenes cover what this leaves out:
// - Memory is never short, so nothing gets `ERR full` or `ERR incomplete`.
// - A fit runs at once, with no queue and no limits. Its reply is a bare OK, since the model judges
//   its reports.
// - The state is a plain value. So a commit works on a copy, which a refusal discards, as the store
//   would.
fn World.send(edit self, who: Int, line: Str) -> Text {
  edit session = @surveyors[who].session
  match protocol.parse(line) {
    :query(query) => queries.answer(@state, query)
    :command(command) => session.run(@state, command)
    :fit(method) => {
      session.adopt(Frozen.of(Proposal(scope.Scope(@state, session.draft.changes, method))))
      "OK"
    }
    :commit(title) => {
      fitted = session.current_proposal() else fail Refusal(:no_fit)
      var after = copy @state
      edition = Edition { title, surveyor: "", time: Moment.epoch(), is_local: fitted.is_local() }
      number = publish(edit after, fitted, edition)
      @state = after
      session = Session()
      "OK {number}"
    }
  } catch refusal {
    refusal.reply()
  }
}

fn World.rows(edit self, who: Int, report: Str) -> List<Text> {
  expect @send(who, "OPEN c {report}").starts_with("OK")
  @send(who, "FETCH c 1000").lines()[1..].map(line => copy line)
}

fn World.height(self, marker: Int) -> Int? { @state.standing_of("{marker}")?.height() }

fn World.heights(self) -> List<Int?> { List.filled_by(marker_count, marker => @height(marker)) }

// ## Changing a draft

fn World.revise(edit self, who: Int, edit rng: Rng, new_id: Str) {
  known = @published.with_changes(@surveyors[who].changes).measurements
  kind = rng.below(10)
  if kind == 0 {
    @hold(who, rng.below(marker_count), rng.below(1_000))
  } else if kind < 6 and not known.is_empty() {
    // A conflict comes first, since no fit is possible until it's settled.
    id = @conflicts(who).first() else known.keys()[rng.below(known.size)]
    @decide(who, id, kind < 5)
  } else {
    @observe(who, edit rng, new_id)
  }
}

fn World.decide(edit self, who: Int, id: Text, is_excluded: Bool) {
  changes = @surveyors[who].changes
  is_repeat =
    changes.measurements.get(id)?.is_excluded == is_excluded and not @is_overtaken(who, id)
  status = @send(who, "STATUS")
  expect @send(who, "{if is_excluded { "EXCLUDE" } else { "INCLUDE" }} {id}") == "OK"
  if is_repeat { expect @send(who, "STATUS") == status }

  measurement = @published.with_changes(changes).measurements.get(id) else panic("it's known")
  @surveyors[who].changes.measurements[id] = Measurement { ..measurement, is_excluded }
  @surveyors[who].decided[id] = @editions.size
}

// An edition has excluded or included the observation since this surveyor last did.
fn World.is_overtaken(self, who: Int, id: Text) -> Bool {
  since = @surveyors[who].decided.get(id) else return false
  @reversals[since..].any(ids => ids.has(id))
}

// The published observations that this surveyor's draft has the other way.
fn World.reversed_by(self, who: Int) -> List<Text> {
  @surveyors[who].changes.measurements.filter_map((id, mine) => {
    if @published.measurements.get(id)?.is_excluded == (not mine.is_excluded) {
      some(copy id)
    } else {
      none
    }
  })
}

fn World.conflicts(self, who: Int) -> List<Text> {
  @reversed_by(who).filter(id => @is_overtaken(who, id))
}

fn World.hold(edit self, who: Int, marker: Int, height: Int) {
  is_free = (@published.fixed.get(marker) else height) == height
  expect (@send(who, "FIX {marker} {height}") == "OK") == is_free
  if is_free { @surveyors[who].changes.fixed[marker] = height }
}

fn World.observe(edit self, who: Int, edit rng: Rng, id: Str) {
  from = rng.below(marker_count)
  to = (from + [1, 2, -1, -2][rng.below(4)]).floor_mod(marker_count)
  (rise, sigma) = (rng.below(2_000) - 1_000, 1 + rng.below(3))
  expect @send(who, "OBS {id} {from} {to} {rise} {sigma}") == "OK"
  @surveyors[who].changes.measurements[id] = Measurement { from, to, rise, sigma }
}

// Sends a LOOSEN, or takes one back.
fn World.loosen(edit self, who: Int, edit rng: Rng) {
  (marker, radius) = (rng.below(marker_count), [0, 0, 1, 1, 2, 3, 1_000][rng.below(7)])
  if rng.below(4) == 0 {
    had_one = @surveyors[who].changes.loosened.swap_remove(marker) is not none
    expect @send(who, "TIGHTEN {marker}")
      == if had_one { "OK" } else { "ERR not_in_draft {marker}" }
  } else if @markers.has(marker) {
    expect @send(who, "LOOSEN {marker} {radius}") == "OK"
    @surveyors[who].changes.loosened[marker] = radius
  } else {
    expect @send(who, "LOOSEN {marker} {radius}") == "ERR no_such_marker {marker}"
  }
}

// Takes a decision back, or sets or returns to the surveyor's savepoint.
fn World.reconsider(edit self, who: Int, edit rng: Rng, id: Text) {
  surveyor = @surveyors[who]
  kind = rng.below(3)
  if kind == 0 and surveyor.decided.has(id) {
    expect @send(who, "DROP {id}") == "OK"
    @surveyors[who].changes.measurements.swap_remove(id)
    @surveyors[who].decided.swap_remove(id)
  } else if kind == 1 and surveyor.savepoint is some((changes, decided)) {
    expect @send(who, "ROLLBACK s") == "OK"
    @surveyors[who] = Surveyor { ..@surveyors[who], changes, decided }
  } else {
    expect @send(who, "SAVEPOINT s") == "OK"
    @surveyors[who].savepoint = (surveyor.changes, surveyor.decided)
  }
}

fn World.start_again(edit self, who: Int) {
  expect @send(who, "ABORT") == "OK"
  @surveyors[who] = Surveyor {}
}

// ## Fitting

fn World.fit(edit self, who: Int, sort: Sort = :plain) {
  changes = @surveyors[who].changes
  draft = copy @surveyors[who].session.draft.changes
  reply = @send(who, sort.request())
  expect @surveyors[who].session.draft.changes == draft

  refusals = @fit_refusals(who, sort)
  if not refusals.is_empty() {
    expect refusals.has(reply)
    if reply.starts_with("ERR already_fixed") { @start_again(who) }
    return
  }

  expect reply == "OK"
  whole = @published.with_changes(changes).without_hold(sort.left_out())
  var mentioned = changes.mentioned()
  if sort is :without(marker) { mentioned.add(marker) }
  network = whole.connected_to(mentioned)
  used = if sort is :local { whole.local_part(changes, @heights()) } else { whole }
  if sort is :plain {
    expect @rows(who, "HEIGHTS").size == network.size
  } else {
    @check_reports(who, used.around(network), mentioned)
  }

  check_loops(used, network, @rows(who, "LOOPS"))
  preview = @rows(who, "MOVES")
  @surveyors[who].last_fit = Fitted { sort, network, used, preview }
}

// The replies that a fit may be refused with. There are none if it has to succeed.
fn World.fit_refusals(self, who: Int, sort: Sort) -> List<Text> {
  changes = @surveyors[who].changes
  if sort is :without(marker) and not @published.with_changes(changes).fixed.has(marker) {
    return ["ERR not_fixed {marker}"]
  }

  conflicts = @conflicts(who)
  if not conflicts.is_empty() { return conflicts.map(id => "ERR conflict {id}") }

  changes.fixed.filter_map((marker, height) => {
    is_moved = (@published.fixed.get(marker) else height) != height
    if is_moved { some("ERR already_fixed {marker}") } else { none }
  })
}

// The reports are those of a plain fit on an empty server, where just the held markers are fixed.
fn World.check_reports(edit self, who: Int, part: Survey, mentioned: Set<Int>) {
  changes = @surveyors[who].changes
  var plain = World {}, listed = copy mentioned
  for marker, height in part.fixed { plain.hold(0, marker, height) }
  for id, it in part.measurements {
    if it.is_excluded { continue }
    listed.extend([it.from, it.to])
    expect plain.send(0, "OBS {id} {it.from} {it.to} {it.rise} {it.sigma}") == "OK"
  }

  expect plain.send(0, "FIT") == "OK"
  for report in ["LOOPS", "RESIDUALS", "SUSPECTS"] {
    expect @rows(who, report) == plain.rows(0, report)
  }

  plain_heights = plain.rows(0, "HEIGHTS")
  expect @rows(who, "HEIGHTS") == listed.keys().sorted().map(marker => {
    row = plain_heights.first_where(it => it.starts_with("{marker} "))
      else return "{marker} none none untied"
    is_fixed = changes.fixed.has(marker) or @published.fixed.has(marker)
    if is_fixed { copy row } else { row.replace("fixed", "kept") }
  })
}

fn check_loops(survey: Survey, network: Set<Int>, lines: [Text]) {
  expect lines.size == survey.redundancy(network)
  for line in lines { check_loop(survey, line) }
  check_independent(lines)
  check_runs(survey.around(network), lines)
}

// Walks a loop as it's printed.
fn check_loop(survey: Survey, line: Str) {
  words = line.words().list()
  [error, tolerance, start, end] =
    words[1..5].map(word => word.to_int() else panic("a number")) else panic("there are four")
  var at = start, sum = 0, variance = 0
  for leg in words[5..] {
    it = survey.measurements.get(leg[1..]) else panic("a leg is an observation")
    is_forward = leg.starts_with("+")
    expect not it.is_excluded and at == if is_forward { it.from } else { it.to }
    at = if is_forward { it.to } else { it.from }
    sum += if is_forward { it.rise } else { -it.rise }
    variance += it.sigma * it.sigma
  }

  expect at == end
  if start == end {
    expect error == sum
  } else {
    expect survey.fixed.get(start)?.checked_add(sum - error) == survey.fixed.get(end)
    expect survey.fixed.has(end)
  }

  expect tolerance * tolerance <= 9 * variance < (tolerance + 1) * (tolerance + 1)
  expect words[0] == if error * error > 9 * variance { "fails" } else { "closes" }
}

fn ids_in(line: Str) -> List<Text> { line.words().list()[5..].map(leg => copy leg[1..]).sorted() }

// Each run but the first is in a loop with the one ranked before it. Other loops use first runs.
fn check_runs(survey: Survey, lines: [Text]) {
  var others = lines.map(line => ids_in(line)), first_runs = Set<Text>()
  for _, run in survey.measurements {
    runs = survey.runs_beside(run)
    if runs.is_empty() or not first_runs.add(runs[0]) { continue }
    for rank in 1..runs.size {
      pair = runs[rank - 1..rank + 1].sorted()
      expect others.has(pair)
      _ = others.remove(others.find(pair) else panic("it's there"))
    }
  }

  for ids in others { expect ids.all(id => first_runs.has(id)) }
}

// No loop can be put together from the others. With one for each redundant observation, that leaves
// no loop that can't be put together from them. This is Gaussian elimination modulo 2.
fn check_independent(lines: [Text]) {
  var pivots = List<(Text, Set<Text>)>()
  for line in lines {
    var rest = Set<Text>()
    for id in ids_in(line) { toggle(edit rest, id) }
    for (pivot, ids) in pivots {
      if rest.has(pivot) {
        for id in ids { toggle(edit rest, id) }
      }
    }

    expect not rest.is_empty()
    pivots.push((rest.keys()[0], rest))
  }
}

fn toggle(edit ids: Set<Text>, id: Text) {
  if not ids.add(id) { ids.swap_remove(id) }
}

// ## Committing

fn World.commit(edit self, who: Int) {
  if @send(who, "STATUS").contains("fitted=no") { return }
  changes = @surveyors[who].changes
  fitted = @surveyors[who].last_fit else panic("STATUS says that there's a fit")
  heights_before = @heights()
  reply = @send(who, "COMMIT campaign")
  if fitted.is_stale {
    expect reply.starts_with("ERR stale")
    return
  }

  // A fixed height never moves, so a published hold is never let go.
  if fitted.sort is :without(marker) and @published.fixed.has(marker) {
    expect reply == "ERR already_fixed {marker}" and @heights() == heights_before
    return
  }

  after = @published.with_changes(changes.without_hold(fitted.sort.left_out()))
  is_change = @would_change(fitted, after)
  expect reply == if is_change { "OK {@editions.size + 1}" } else { "ERR unchanged" }
  @check_published(fitted, after)
  if fitted.sort is :local { @check_left_alone(changes, after, heights_before) }
  moved = @moved_since(heights_before)
  @check_preview(fitted.preview, moved, heights_before)

  if is_change { @record_edition(who) }
  @mark_if_stale(1 - who, fitted, after, moved)
  @advance(fitted, after)
  @start_again(who)
}

// The same observations give the same heights, unless this fit or an earlier one was local.
fn World.would_change(self, fitted: Fitted, after: Survey) -> Bool {
  may_move = fitted.sort is :local or @local_work.has_any(fitted.network)
  after != @published
    or not @markers.has_all(fitted.network)
    or (may_move and not fitted.preview.is_empty())
}

// Apart from local work, the published heights are always the fit of all that's published, not just
// of the last campaign.
fn World.check_published(self, fitted: Fitted, after: Survey) {
  if fitted.sort is :local {
    @check_heights(fitted.used, marker => fitted.network.has(marker))
  }

  local_work = @local_work_after(fitted)
  @check_heights(after, marker => not local_work.has(marker))
  for marker in 0..marker_count {
    expect @state.fixed_height("{marker}") == after.fixed.get(marker)
  }
}

fn World.moved_since(self, heights_before: [Int?]) -> List<Int> {
  markers = List.filled_by(marker_count, marker => marker)
  markers.filter(marker => @height(marker) != heights_before[marker])
}

// What moved is exactly what the preview said would.
fn World.check_preview(self, preview: [Text], moved: [Int], heights_before: [Int?]) {
  expect preview.size == moved.size
  for marker in moved {
    start = "{marker} {text_of(heights_before[marker])} {text_of(@height(marker))} "
    expect preview.any(row => row.starts_with(start))
  }
}

fn text_of(height: Int?) -> Text {
  if height is some(known) { "{known}" } else { "none" }
}

// The harm that a local commit must never do, which doesn't depend on which observations it used.
fn World.check_left_alone(self, changes: Survey, after: Survey, heights_before: [Int?]) {
  tied = after.connected_to(Set.of(after.fixed.keys()))
  for marker, before in heights_before {
    expect (@height(marker) is not none) == tied.has(marker)
    may_move = changes.fixed.has(marker)
      or changes.loosened.any((start, n) => after.connected_to(Set.of([start]), n).has(marker))
    if before is not none and tied.has(marker) and not may_move { expect @height(marker) == before }
  }
}

fn World.check_heights(self, survey: Survey, is_covered: fn(Int) -> Bool) {
  for marker, exact in survey.heights() {
    if not is_covered(marker) { continue }
    match (@height(marker), exact) {
      (some(height), some(best)) => expect (F64(height) - best).abs() < 0.501
      (height, best) => expect height is none and best is none
    }
  }
}

// ## Keeping the model up with a commit
// `fitted` is the fit that was committed, and `after` is all that's published with it.

fn World.record_edition(edit self, who: Int) {
  // No commit reverses what was published after its surveyor decided.
  expect @conflicts(who).is_empty()
  @editions.push(@read_edition(""))
  @reversals.push(@reversed_by(who))
}

fn World.mark_if_stale(edit self, colleague: Int, fitted: Fitted, after: Survey, moved: [Int]) {
  edit theirs = @surveyors[colleague].last_fit else return
  if after.around(theirs.network) != @published.around(theirs.network)
      or moved.any(marker => theirs.network.has(marker))
      or theirs.network.has_any(fitted.network.difference(@markers)) {
    theirs.is_stale = true
  }
}

// This comes last, since the others compare with what was published before.
fn World.advance(edit self, fitted: Fitted, after: Survey) {
  @local_work = @local_work_after(fitted)
  @markers.add_all(fitted.network)
  @published = after
}

fn World.local_work_after(self, fitted: Fitted) -> Set<Int> {
  match fitted.sort {
    :local => @local_work.union(fitted.network)
    :plain | :without(_) => @local_work.difference(fitted.network)
  }
}

// Asks about every marker and observation that there could be. With no number, it's the latest.
fn World.read_edition(edit self, number: Str) -> List<Text> {
  var replies: List<Text> = [@send(0, "EDITION {number}")]
  for marker in 0..marker_count { replies.push(@send(0, "HEIGHT {marker} {number}")) }
  for step in 0..step_count { replies.push(@send(0, "OBSERVATION obs{step} {number}")) }
  replies
}

// ## Drawn tests

// At each step, one of the surveyors may commit, may change their draft, and then goes on to `fit`.
fn take_turns(seed: u32, fit: fn(edit World, Int, edit Rng)) {
  var world = World {}, rng = random.new(seed)
  for step in 0..step_count {
    who = rng.below(2)
    if rng.below(2) == 0 { world.commit(who) }
    if rng.below(4) > 0 { world.revise(who, edit rng, "obs{step}") }
    fit(edit world, who, edit rng)
  }

  // However many came after it, each edition reads as it did at first.
  for i in 0..world.editions.size { expect world.read_edition("{i + 1}") == world.editions[i] }
}

test "fits, previews and commits agree with a plain model" (seed: u32) {
  take_turns(seed, (world, who, rng) => {
    if rng.below(4) > 0 { world.fit(who) }
  })
}

test "local and plain fits, in any order, agree with the model" (seed: u32) {
  take_turns(seed, (world, who, rng) => {
    if rng.below(3) == 0 { world.loosen(who, edit rng) }
    if rng.below(4) > 0 {
      world.fit(who, if rng.below(4) > 0 { :local } else { :plain })
    }
  })
}

test "fits without a hold, among the other sorts, agree with the model" (seed: u32) {
  take_turns(seed, (world, who, rng) => {
    if rng.below(6) == 0 { world.loosen(who, edit rng) }

    // A new hold is often the one that's left out, since only such a fit can be committed.
    marker = rng.below(marker_count)
    if rng.below(3) == 0 {
      world.hold(who, marker, world.published.fixed.get(marker) else rng.below(1_000))
    }

    if rng.below(3) > 0 { world.fit(who, :without(marker)) }
    if rng.below(4) == 0 {
      world.fit(who, if rng.below(2) == 0 { :local } else { :plain })
    }
  })
}

test "a plain fit gives exactly the same heights, whatever local editions came before" (seed: u32) {
  [mixed, plain] = [Sort.local, :plain].map(sort => {
    var world = World {}, rng = random.new(seed)
    world.hold(0, 0, 0)
    for step in 0..12 {
      world.revise(0, edit rng, "obs{step}")
      world.loosen(0, edit rng)
      world.fit(0, sort)
      world.commit(0)
      world.start_again(0)
    }

    for marker in world.published.mentioned() { expect world.send(0, "LOOSEN {marker}") == "OK" }
    expect world.send(0, "FIT") == "OK"
    world.rows(0, "HEIGHTS")
  }) else panic("there are two")

  expect mixed == plain
}

test "loops agree with the model where most sections are leveled several times" (seed: u32) {
  var world = World {}, rng = random.new(seed)
  for marker in 0..marker_count {
    if rng.below(4) == 0 { world.hold(0, marker, rng.below(1_000)) }
  }

  for campaign in 0..3 {
    for i in 0..rng.below(16) { world.observe(0, edit rng, "run{i}.{campaign}") }
    for i in 0..6 { world.revise(0, edit rng, "obs{i}.{campaign}") }
    world.fit(0)
    world.commit(0)
  }
}

test "decisions on the same few observations conflict just when the model says" (seed: u32) {
  var world = World {}, rng = random.new(seed)
  ids: List<Text> = ["p", "q", "r"]
  world.hold(0, 0, 0)
  for id in ids { world.observe(0, edit rng, id) }
  world.fit(0)
  world.commit(0)

  // The first surveyor seldom commits, so several editions can come while one draft is open.
  for _ in 0..step_count {
    (who, id) = (rng.below(2), ids[rng.below(ids.size)])
    if rng.below(2) == 0 { world.reconsider(who, edit rng, id) }
    if rng.below(2) == 0 { world.decide(who, id, rng.below(2) == 0) }
    if rng.below(4) > 0 { world.fit(who) }
    if who == 1 or rng.below(4) == 0 { world.commit(who) }
  }
}

test "a fit that would move a fixed marker is refused, even if nothing marked it" {
  var world = World {}
  for line in ["FIX A 0", "OBS ab A B 5 1", "FIT"] { expect world.send(0, line) == "OK" }
  world.state.put_marker("B", :fixed(9))
  expect world.send(0, "COMMIT campaign") == "ERR stale B"
}
