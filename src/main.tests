// These tests run the real main on a simulated network, disk and clock.
import random
import runtime
import tasks
import server/scenarios { close, power_loss, set_disk_fault, start, write_bytes }
import ./scenes/samples {
  closing_fit, every_request, held_spur, loop_and_spur, triangle, two_runs, unpublished_work,
  wrong_hold,
}

with scenarios

pub fn with_server(scenario: fn()) {
  tokens = "TOKENS=ann:token-that-ann-uses,bo:token-that-bo-uses"
  scenarios.run(main, settings: ["--listen", "127.0.0.1:8090", tokens], scenario)
}

// Starts a server on which Ann has published this campaign as edition 1, and is still logged in.
pub fn with_edition(campaign: [Text], scenario: fn()) {
  with_server(() => {
    log_in("ann")
    expect publish("ann", campaign) == "OK 1"
    scenario()
  })
}

// Opens a connection that's named after the surveyor.
pub fn log_in(surveyor: Str) {
  expect send(surveyor, "LOGIN token-that-{surveyor}-uses") == "OK {surveyor}"
}

// Only what was synced is left, and every connection is gone.
pub fn log_in_after_power_loss(surveyor: Str) {
  power_loss()
  start([])
  log_in(surveyor)
}

// Sends a request on the named connection, which stays open. Returns the reply, which is empty if
// there wasn't one.
pub fn send(connection: Str, request: Str) -> Text {
  write_bytes(connection, "{request}\n", 10s).bytes().utf8_lossy().trim_end()
}

// Sends commands that each get a plain OK.
pub fn send_all(connection: Str, requests: [Text]) {
  expect send(connection, requests.join("\n")).lines() == requests.map(_ => "OK")
}

// Fits the draft and commits it, and returns the reply to that.
pub fn publish(connection: Str, requests: [Text]) -> Text {
  send_all(connection, requests)
  expect send(connection, "FIT").starts_with("OK")
  send(connection, "COMMIT campaign")
}

// Returns all the rows of a report.
pub fn report(connection: Str, kind: Str) -> List<Text> {
  opened = send(connection, "OPEN all {kind}")
  lines = send(connection, "FETCH all 1000").lines().map(line => copy line)
  expect lines[0] == opened
  copy lines[1..]
}

// A loop may start anywhere and go either way, so this leaves out its ends and its signs.
pub fn loop_rows(connection: Str) -> List<Text> {
  report(connection, "LOOPS").map(row => {
    words = row.words().list()
    ids = words[5..].map(leg => copy leg[1..]).sorted()
    "{words[0]} {words[1].trim_prefix("-")} {words[2]} {ids.join(" ")}"
  })
}

test "each connection has its own draft" {
  with_server(() => {
    for surveyor in ["ann", "bo"] { log_in(surveyor) }
    expect send("ann", "OBS ab A B 1000 100\nFIX A 5000") == "OK\nOK"
    expect send("ann", "STATUS") == "OK observations=1 excluded=0 holds=1 fitted=no"
    expect send("bo", "STATUS") == "OK observations=0 excluded=0 holds=0 fitted=no"
    expect send("bo", "HEIGHT A") == "ERR no_such_marker A"
  })
}

// ## Fitting without a hold

test "a fit without a hold shows where the leveling puts the marker, even on an empty draft" {
  with_edition(wrong_hold, () => {
    expect send("ann", "FIT WITHOUT D") == closing_fit
    expect report("ann", "MOVES")[..2] == ["D 3006000 3000000 -6000", "C 2004000 2000000 -4000"]
    heights = report("ann", "HEIGHTS")
    expect heights.has("A 0 0 fixed") and heights.has("D 3000000 548 fitted")
    expect loop_rows("ann") == ["closes 0 3354 ab bc cd de ea"]
    expect send("ann", "STATUS") == "OK observations=0 excluded=0 holds=0 fitted=yes"
    expect send("ann", "HEIGHT D") == "OK 3006000 fixed 1"
    expect send("ann", "FIT") == "ERR empty_draft"
  })
}

test "a hold is left out of both the draft and the editions, and no other is" {
  with_edition(wrong_hold, () => {
    send_all("ann", ["FIX D 3006000"])
    expect send("ann", "FIT WITHOUT D") == closing_fit
    expect send("ann", "STATUS") == "OK observations=0 excluded=0 holds=1 fitted=yes"
    expect send("ann", "FIT WITHOUT A") == closing_fit
    heights = report("ann", "HEIGHTS")
    expect heights.has("A 6000 548 fitted") and heights.has("D 3006000 0 fixed")
  })
}

test "the next fit uses the hold again" {
  with_edition(wrong_hold, () => {
    send_all("ann", ["OBS bd B D 2001000 500"])
    local = send("ann", "FIT LOCAL")
    expect send("ann", "FIT WITHOUT D")
      == "OK markers=6 observations=7 untied=0 loops=2 failing=0 suspects=0 moves=5 sigma0=0.95"
    expect report("ann", "HEIGHTS").has("D 3000364 477 fitted")
    expect send("ann", "FIT LOCAL") == local
    expect report("ann", "HEIGHTS").has("D 3006000 0 fixed")

    expect send("ann", "FIT WITHOUT D\nFIT").lines()[1]
      == "OK markers=6 observations=7 untied=0 loops=3 failing=1 suspects=6 moves=2 sigma0=6.87"
    expect send("ann", "COMMIT again") == "OK 2"
    expect send("ann", "HEIGHT D\nHEIGHT B") == "OK 3006000 fixed 2\nOK 1003200 fitted 2"
  })
}

test "a fit without a hold covers its marker's network and the draft's, and may leave one untied" {
  with_edition(loop_and_spur, () => {
    send_all("ann", ["FIX X 5", "OBS xy X Y 10 1"])
    expect send("ann", "FIT WITHOUT A")
      == "OK markers=8 observations=7 untied=6 loops=1 failing=0 suspects=0 moves=8 sigma0=0.00"
    expect report("ann", "MOVES")[0] == "A 0 none none"
    expect report("ann", "HEIGHTS").last() == "Y 15 1 fitted"
  })
}

test "FIT WITHOUT takes just one marker, which has to be fixed" {
  with_edition(wrong_hold, () => {
    expect send("ann", "FIT WITHOUT B\nFIT WITHOUT Z") == "ERR not_fixed B\nERR not_fixed Z"
    for rest in ["WITHOUT", "WITHOUT A D", "without D", "LOCAL WITHOUT D", "WITHOUT D LOCAL"] {
      expect send("ann", "FIT {rest}") == "ERR bad_arguments"
    }
  })
}

test "a fit without a draft's hold is committed as previewed, and the hold isn't published" {
  with_edition(wrong_hold, () => {
    send_all("ann", held_spur)
    expect send("ann", "FIT").ends_with(" moves=3 sigma0=34.90")
    expect send("ann", "FIT WITHOUT G")
      == "OK markers=7 observations=7 untied=0 loops=2 failing=1 suspects=5 moves=1 sigma0=7.75"
    expect report("ann", "HEIGHTS").has("G 2603000 791 fitted")
    expect send("ann", "STATUS") == "OK observations=1 excluded=0 holds=1 fitted=yes"
    expect send("ann", "COMMIT spur") == "OK 2"

    log_in_after_power_loss("bo")
    expect send("bo", "HEIGHT G") == "OK 2603000 fitted 2"
    expect send("bo", "EDITION").ends_with("Z ann")
  })
}

test "a marker that has only its hold is committed as untied, and the other holds as fixed" {
  with_server(() => {
    log_in("ann")
    send_all("ann", ["FIX X 1", "FIX Y 2"])
    expect send("ann", "FIT WITHOUT X\nCOMMIT y").ends_with("\nOK 1")
    expect send("ann", "MARKERS") == "OK 2\nX none untied 1\nY 2 fixed 1"
    expect send("ann", "STATUS") == "OK observations=0 excluded=0 holds=0 fitted=no"
  })
}

test "a fit without a published hold can't be committed, wherever it puts the marker" {
  // D is moved, put at just its fixed height, or cut off.
  height = each(3_006_000, 3_000_000)
  draft = each<List<Text>>([], ["FIX D {height}"], held_spur, ["EXCLUDE cd", "EXCLUDE de"])
  with_edition(loop_and_spur + ["FIX D {height}"], () => {
    markers = send("ann", "MARKERS")
    for line in draft { expect send("ann", line) == "OK" }
    expect send("ann", "FIT WITHOUT D").starts_with("OK")

    status = send("ann", "STATUS")
    expect send("ann", "COMMIT moved") == "ERR already_fixed D"
    expect send("ann", "STATUS") == status and send("ann", "MARKERS") == markers
    expect send("ann", "EDITION 2") == "ERR no_such_edition"
  })
}

// ## Work that's refused for memory

fn send_while_short(connection: Str, request: Str) -> Text {
  runtime.simulate_memory_shortage(true)
  reply = send(connection, request)
  runtime.simulate_memory_shortage(false)
  reply
}

test "a campaign with a gap isn't published until its surveyor continues" {
  with_edition(wrong_hold, () => {
    send_all("ann", ["OBS fg F G 100000 500"])
    expect send_while_short("ann", "OBS ag A G 2600000 500") == "ERR full"
    expect publish("ann", ["OBS gh G H 5000 500"]) == "ERR incomplete"
    expect send("ann", "COMMIT x") == "ERR incomplete"
    expect send("ann", "EDITION").starts_with("OK 1 ")

    expect publish("ann", ["OBS ag A G 2600000 500"]) == "ERR incomplete"
    expect send("ann", "CONTINUE\nCOMMIT x\nHEIGHT G") == "OK\nOK 2\nOK 2600857 fitted 2"
  })
}

test "a fit that's refused for memory stops commits through a rollback, until ABORT" {
  with_server(() => {
    log_in("ann")
    send_all("ann", ["FIX A 0", "SAVEPOINT s"])
    expect send_while_short("ann", "FIT") == "ERR full"
    expect send("ann", "ROLLBACK s\nCOMMIT x") == "OK\nERR incomplete"
    expect publish("ann", ["ABORT", "FIX A 0"]) == "OK 1"
    expect send("ann", "CONTINUE\nCONTINUE now") == "OK\nERR bad_arguments"
  })
}

test "a commit is incomplete just when its own work has been refused for memory" (seed: u32) {
  with_server(() => {
    surveyors: List<Text> = ["ann", "bo"]
    for surveyor in surveyors { log_in(surveyor) }
    expect publish("ann", triangle) == "OK 1"

    var rng = random.new(seed), refused = Set<Text>()
    for _ in 0..40 {
      who = surveyors[rng.below(2)]
      line = if rng.below(6) == 0 {
        "CONTINUE"
      } else {
        every_request[rng.below(every_request.size)]
      }

      reply = if rng.below(3) == 0 { send_while_short(who, line) } else { send(who, line) }
      if reply == "ERR full" and line.cut(' ').0 is not "OPEN" | "FETCH" { refused.add(who) }
      if line is "CONTINUE" | "ABORT" { refused.swap_remove(who) }

      // With a new fit, there's often no other reason to refuse it.
      if rng.below(2) == 0 { continue }
      if rng.below(2) == 0 { _ = send(who, "FIT") }
      before = send(who, "STATUS\nEDITION")
      expect (send(who, "COMMIT x") == "ERR incomplete") == refused.has(who)
      if refused.has(who) { expect send(who, "STATUS\nEDITION") == before }
    }
  })
}

// ## Privacy
// The same requests are sent to two servers. On just one of them, Ann is also working in private.

// "private" and "ann" are two connections of the same surveyor.
data Request { connection: Text, line: Text }

// Returns the replies to all but the private requests, from a server that has a store of its own.
fn public_replies(folder: Str, script: [Request]) -> List<Text> {
  start(["--listen", "127.0.0.1:8090", "--data", folder])
  for surveyor in ["ann", "bo"] { log_in(surveyor) }
  expect send("private", "LOGIN token-that-ann-uses") == "OK ann"
  expect publish("bo", triangle) == "OK 1"

  var replies = List<Text>()
  for Request { connection, line } in script {
    reply = send(connection, line)
    if connection == "private" {
      expect not (line.starts_with("COMMIT") and reply.starts_with("OK"))
    } else {
      // The two servers run at different times, and only an edition's time has a colon.
      replies.push("{line}: {reply.split(' ').filter(word => not word.contains(":")).join(" ")}")
    }
  }

  for connection in ["ann", "bo", "private"] { close(connection) }
  replies
}

fn expect_private(script: [Request]) {
  with_server(() => {
    alone = public_replies("alone", script.filter(request => request.connection != "private"))
    expect public_replies("beside", script) == alone
  })
}

fn sent_by(connection: Str, lines: [Text]) -> List<Request> {
  lines.map(line => Request { connection, line })
}

test "no reply depends on another session's draft, savepoints, fit or cursors" {
  // Each request gets to be first, since the outsider's own earlier ones could hide a leak.
  lines = [each(every_request)] + every_request
  expect_private(sent_by("private", unpublished_work) + sent_by(each("ann", "bo"), lines))
}

test "no reply depends on commits that were refused" {
  expect_private(
    sent_by("private", [
      "INCLUDE ab", "FIT", "COMMIT unchanged", "OBS ad A D 1 1", "FIX X 7", "FIT",
    ])
      + sent_by("bo", ["EXCLUDE ca", "FIT", "COMMIT first"])
      + sent_by("private", ["COMMIT stale"])
      + sent_by("bo", every_request)
  )
}

test "no reply depends on what another session does meanwhile" (seed: u32) {
  var rng = random.new(seed), script = List<Request>()
  for _ in 0..80 {
    connection = ["ann", "bo", "private", "private"][rng.below(4)]
    line = every_request[rng.below(every_request.size)]

    // Much of a session needs a current fit, which a random order would seldom have.
    if rng.below(3) == 0 { script.push(Request { connection, line: "FIT" }) }
    if connection != "private" or not line.starts_with("COMMIT") {
      script.push(Request { connection, line })
    }
  }

  expect_private(script)
}

// ## Races and failures

// Ann and Bo each send their fit and a COMMIT at the same time. Each tries twice, since the other's
// commit can make the first fit stale. Returns the reply to Ann's second COMMIT.
fn race_to_commit(anns_fit: Str, bos_fit: Str) -> Text {
  fits = [("ann", anns_fit), ("bo", bos_fit)]
  last_replies = simulate(only: [], () => tasks.map(fits, ((who, fit)) => {
    var reply = ""
    for _ in 0..2 {
      _ = send(who, fit)
      reply = send(who, "COMMIT race")
    }

    reply
  }))

  last_replies[0]
}

test "when two surveyors commit to one network at once, only one succeeds" {
  with_server(() => {
    for surveyor in ["ann", "bo"] { log_in(surveyor) }
    expect publish("ann", triangle) == "OK 1"
    for surveyor in ["ann", "bo"] {
      send_all(surveyor, ["OBS {surveyor} A B 1050 10"])
      _ = send(surveyor, "FIT")
    }

    replies = simulate(only: [], () => tasks.map(["ann", "bo"], who => send(who, "COMMIT race")))
    expect replies.sorted() == ["ERR stale A", "OK 2"]
    expect send("ann", "HEIGHT B") == "OK 6020 fitted 2"
  })
}

test "a commit during another's fit is either part of that fit, or makes it stale" {
  with_server(() => {
    for surveyor in ["ann", "bo"] { log_in(surveyor) }
    expect publish("ann", triangle) == "OK 1"
    for surveyor in ["ann", "bo"] { send_all(surveyor, ["OBS {surveyor} A B 1050 10"]) }

    _ = simulate(only: [], () => tasks.map(["ann", "bo"], who => send(who, "FIT\nCOMMIT race")))
    expect send("ann", "HEIGHT B") is "OK 6020 fitted 2" | "OK 6029 fitted 3"
  })
}

test "an exclusion that's committed during another's fit and commit is never undone" {
  with_server(() => {
    for surveyor in ["ann", "bo"] { log_in(surveyor) }
    expect publish("ann", two_runs) == "OK 1"
    send_all("ann", ["INCLUDE q", "OBS r B C 200000 500"])
    send_all("bo", ["EXCLUDE q"])
    _ = race_to_commit("FIT", "FIT")

    expect send("ann", "OBSERVATION q").contains(" excluded ")
    expect send("ann", "HEIGHT B").starts_with("OK 1000000 ")
  })
}

test "a local commit never puts back a height that a colleague has moved meanwhile" {
  with_edition(loop_and_spur, () => {
    log_in("bo")
    send_all("ann", ["OBS fg F G 100000 500"])
    send_all("bo", ["LOOSEN F", "OBS ef2 E F 502000 500"])
    _ = race_to_commit("FIT LOCAL", "FIT LOCAL")

    // If Ann's edition came first, then Bo's fit keeps G, which holds F back.
    expect send("ann", "HEIGHT F\nHEIGHT G")
      == if send("ann", "EDITION 2").ends_with(" ann local") {
        "OK 2500667 fitted 3\nOK 2600000 fitted 2"
      } else {
        "OK 2501000 fitted 3\nOK 2601000 fitted 3"
      }
  })
}

test "a fit without a draft's hold never releases one that a colleague publishes meanwhile" {
  with_edition(loop_and_spur, () => {
    log_in("bo")
    send_all("ann", ["FIX F 2500000", "OBS fg F G 100000 500"])
    send_all("bo", ["FIX F 2500000"])
    anns_reply = race_to_commit("FIT WITHOUT F", "FIT")

    expect (anns_reply, send("ann", "HEIGHT F\nHEIGHT G"))
      == if send("ann", "EDITION 2").ends_with(" ann") {
        ("ERR no_fit", "OK 2500000 fixed 3\nOK 2600000 fitted 2")
      } else {
        ("ERR already_fixed F", "OK 2500000 fixed 2\nERR no_such_marker G")
      }
  })
}

test "when two surveyors use one id in separate networks at once, only one succeeds" {
  with_server(() => {
    for surveyor in ["ann", "bo"] {
      log_in(surveyor)
      send_all(surveyor, ["OBS same {surveyor}1 {surveyor}2 5 10"])
      _ = send(surveyor, "FIT")
    }

    replies = simulate(only: [], () => tasks.map(["ann", "bo"], who => send(who, "COMMIT race")))
    expect replies.sorted() == ["ERR duplicate same", "OK 1"]
  })
}

test "a session's work ends with its connection, and editions survive a power failure" {
  with_edition(triangle, () => {
    send_all("ann", ["EXCLUDE ab"])
    close("ann")
    log_in("ann")
    expect publish("ann", ["EXCLUDE ca"]) == "OK 2"

    log_in_after_power_loss("bo")
    expect send("bo", "HEIGHT B 1\nHEIGHT B") == "OK 6000 fitted 1\nOK 6010 fitted 2"
    expect publish("bo", ["INCLUDE ca"]) == "OK 3"
    expect send("bo", "HEIGHT B") == "OK 6000 fitted 3"
  })
}

test "a commit that finds the disk full publishes nothing, and can be sent again" {
  with_server(() => {
    log_in("ann")
    set_disk_fault(:full)
    expect publish("ann", triangle) == "ERR not_saved"
    expect send("ann", "HEIGHT A") == "ERR no_such_marker A"

    set_disk_fault(:ok)
    expect send("ann", "COMMIT again") == "OK 1"
  })
}

// This runs many times, each with a different crash, power loss or disk fault during the commit.
test "whatever fails, an edition is saved whole or not at all, and the reply is true" {
  with_server(() => {
    log_in("ann")
    send_all("ann", triangle)
    _ = send("ann", "FIT")
    reply = simulate(() => send("ann", "COMMIT first"))

    log_in("bo")
    found = send("bo", "MARKERS\nOBSERVATION ca")
    was_saved =
      found == "OK 3\nA 5000 fixed 1\nB 6000 fitted 1\nC 6500 fitted 1\nOK C A -1490 10 included 1"
    was_dropped = found == "OK 0\nERR no_such_observation ca"
    expect (was_saved and reply != "ERR not_saved") or (was_dropped and reply != "OK 1")
  })
}

// The proofs take on trust that a commit is given the state that its fit read, or a later one.
test "whatever fails, a fit never rests on an edition that wasn't saved" {
  with_server(() => {
    for surveyor in ["ann", "bo"] { log_in(surveyor) }
    expect publish("ann", ["FIX A 0", "OBS ab A B 0 1"]) == "OK 1"
    send_all("ann", ["OBS ann A B 60 1"])
    _ = send("ann", "FIT")
    send_all("bo", ["OBS bo A B 600 1"])
    _ = simulate(() => tasks.all(() => send("ann", "COMMIT first"), () => send("bo", "FIT")))

    // If Ann's edition was lost, this one takes its number.
    expect send("other", "LOGIN token-that-ann-uses") == "OK ann"
    expect publish("other", ["FIX X 0"]).starts_with("OK")
    _ = send("bo", "COMMIT second")

    [has_ann, has_bo] = ["ann", "bo"].map(id => send("other", "OBSERVATION {id}").starts_with("OK"))
      else panic("there are two")
    mean = match (has_ann, has_bo) {
      (false, false) => 0
      (true, false) => 30
      (false, true) => 300
      (true, true) => 220
    }

    expect send("other", "HEIGHT B").starts_with("OK {mean} ")
  })
}
