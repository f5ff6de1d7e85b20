// These tests run the real main on a simulated network, disk and clock.
import tasks
import server/scenarios { close, power_loss, set_disk_fault, start, write_bytes }
import ./scenes/samples { loop_and_spur, triangle, two_runs }

with scenarios

pub fn with_server(scenario: fn()) {
  tokens = "TOKENS=ann:token-that-ann-uses,bo:token-that-bo-uses"
  scenarios.run(main, settings: ["--listen", "127.0.0.1:8090", tokens], scenario)
}

// Starts a server on which Ann has published this campaign as edition 1, and is still logged in.
pub fn with_edition(campaign: [Text], scenario: fn()) {
  with_server(() => {
    log_in("ann")
    expect publish("ann", campaign) == "OK 1"
    scenario()
  })
}

// Opens a connection that's named after the surveyor.
pub fn log_in(surveyor: Str) {
  expect send(surveyor, "LOGIN token-that-{surveyor}-uses") == "OK {surveyor}"
}

// Only what was synced is left, and every connection is gone.
pub fn log_in_after_power_loss(surveyor: Str) {
  power_loss()
  start([])
  log_in(surveyor)
}

// Sends a request on the named connection, which stays open. Returns the reply, which is empty if
// there wasn't one.
pub fn send(connection: Str, request: Str) -> Text {
  write_bytes(connection, "{request}\n", 10s).bytes().utf8_lossy().trim_end()
}

// Sends commands that each get a plain OK.
pub fn send_all(connection: Str, requests: [Text]) {
  expect send(connection, requests.join("\n")).lines() == requests.map(_ => "OK")
}

// Fits the draft and commits it, and returns the reply to that.
pub fn publish(connection: Str, requests: [Text]) -> Text {
  send_all(connection, requests)
  expect send(connection, "FIT").starts_with("OK")
  send(connection, "COMMIT campaign")
}

// Returns all the rows of a report.
pub fn report(connection: Str, kind: Str) -> List<Text> {
  opened = send(connection, "OPEN all {kind}")
  lines = send(connection, "FETCH all 1000").lines().map(line => copy line)
  expect lines[0] == opened
  copy lines[1..]
}

// A loop may start anywhere and go either way, so this leaves out its ends and its signs.
pub fn loop_rows(connection: Str) -> List<Text> {
  report(connection, "LOOPS").map(row => {
    words = row.words().list()
    ids = words[5..].map(leg => copy leg[1..]).sorted()
    "{words[0]} {words[1].trim_prefix("-")} {words[2]} {ids.join(" ")}"
  })
}

// ## Races and failures

// Ann and Bo each send their fit and a COMMIT at the same time. Each tries twice, since the other's
// commit can make the first fit stale. Returns the reply to Ann's second COMMIT.
fn race_to_commit(anns_fit: Str, bos_fit: Str) -> Text {
  fits = [("ann", anns_fit), ("bo", bos_fit)]
  last_replies = simulate(only: [], () => tasks.map(fits, ((who, fit)) => {
    var reply = ""
    for _ in 0..2 {
      _ = send(who, fit)
      reply = send(who, "COMMIT race")
    }

    reply
  }))

  last_replies[0]
}

test "when two surveyors commit to one network at once, only one succeeds" {
  with_server(() => {
    for surveyor in ["ann", "bo"] { log_in(surveyor) }
    expect publish("ann", triangle) == "OK 1"
    for surveyor in ["ann", "bo"] {
      send_all(surveyor, ["OBS {surveyor} A B 1050 10"])
      _ = send(surveyor, "FIT")
    }

    replies = simulate(only: [], () => tasks.map(["ann", "bo"], who => send(who, "COMMIT race")))
    expect replies.sorted() == ["ERR stale A", "OK 2"]
    expect send("ann", "HEIGHT B") == "OK 6020 fitted 2"
  })
}

test "a commit during another's fit is either part of that fit, or makes it stale" {
  with_server(() => {
    for surveyor in ["ann", "bo"] { log_in(surveyor) }
    expect publish("ann", triangle) == "OK 1"
    for surveyor in ["ann", "bo"] { send_all(surveyor, ["OBS {surveyor} A B 1050 10"]) }

    _ = simulate(only: [], () => tasks.map(["ann", "bo"], who => send(who, "FIT\nCOMMIT race")))
    expect send("ann", "HEIGHT B") is "OK 6020 fitted 2" | "OK 6029 fitted 3"
  })
}

test "an exclusion that's committed during another's fit and commit is never undone" {
  with_server(() => {
    for surveyor in ["ann", "bo"] { log_in(surveyor) }
    expect publish("ann", two_runs) == "OK 1"
    send_all("ann", ["INCLUDE q", "OBS r B C 200000 500"])
    send_all("bo", ["EXCLUDE q"])
    _ = race_to_commit("FIT", "FIT")

    expect send("ann", "OBSERVATION q").contains(" excluded ")
    expect send("ann", "HEIGHT B").starts_with("OK 1000000 ")
  })
}

test "a local commit never puts back a height that a colleague has moved meanwhile" {
  with_edition(loop_and_spur, () => {
    log_in("bo")
    send_all("ann", ["OBS fg F G 100000 500"])
    send_all("bo", ["LOOSEN F", "OBS ef2 E F 502000 500"])
    _ = race_to_commit("FIT LOCAL", "FIT LOCAL")

    // If Ann's edition came first, then Bo's fit keeps G, which holds F back.
    expect send("ann", "HEIGHT F\nHEIGHT G")
      == if send("ann", "EDITION 2").ends_with(" ann local") {
        "OK 2500667 fitted 3\nOK 2600000 fitted 2"
      } else {
        "OK 2501000 fitted 3\nOK 2601000 fitted 3"
      }
  })
}

test "a fit without a draft's hold never releases one that a colleague publishes meanwhile" {
  with_edition(loop_and_spur, () => {
    log_in("bo")
    send_all("ann", ["FIX F 2500000", "OBS fg F G 100000 500"])
    send_all("bo", ["FIX F 2500000"])
    anns_reply = race_to_commit("FIT WITHOUT F", "FIT")

    expect (anns_reply, send("ann", "HEIGHT F\nHEIGHT G"))
      == if send("ann", "EDITION 2").ends_with(" ann") {
        ("ERR no_fit", "OK 2500000 fixed 3\nOK 2600000 fitted 2")
      } else {
        ("ERR already_fixed F", "OK 2500000 fixed 2\nERR no_such_marker G")
      }
  })
}

test "when two surveyors use one id in separate networks at once, only one succeeds" {
  with_server(() => {
    for surveyor in ["ann", "bo"] {
      log_in(surveyor)
      send_all(surveyor, ["OBS same {surveyor}1 {surveyor}2 5 10"])
      _ = send(surveyor, "FIT")
    }

    replies = simulate(only: [], () => tasks.map(["ann", "bo"], who => send(who, "COMMIT race")))
    expect replies.sorted() == ["ERR duplicate same", "OK 1"]
  })
}

test "a session's work ends with its connection, and editions survive a power failure" {
  with_edition(triangle, () => {
    send_all("ann", ["EXCLUDE ab"])
    close("ann")
    log_in("ann")
    expect publish("ann", ["EXCLUDE ca"]) == "OK 2"

    log_in_after_power_loss("bo")
    expect send("bo", "HEIGHT B 1\nHEIGHT B") == "OK 6000 fitted 1\nOK 6010 fitted 2"
    expect publish("bo", ["INCLUDE ca"]) == "OK 3"
    expect send("bo", "HEIGHT B") == "OK 6000 fitted 3"
  })
}

test "a commit that finds the disk full publishes nothing, and can be sent again" {
  with_server(() => {
    log_in("ann")
    set_disk_fault(:full)
    expect publish("ann", triangle) == "ERR not_saved"
    expect send("ann", "HEIGHT A") == "ERR no_such_marker A"

    set_disk_fault(:ok)
    expect send("ann", "COMMIT again") == "OK 1"
  })
}

// This runs many times, each with a different crash, power loss or disk fault during the commit.
test "whatever fails, an edition is saved whole or not at all, and the reply is true" {
  with_server(() => {
    log_in("ann")
    send_all("ann", triangle)
    _ = send("ann", "FIT")
    reply = simulate(() => send("ann", "COMMIT first"))

    log_in("bo")
    found = send("bo", "MARKERS\nOBSERVATION ca")
    was_saved =
      found == "OK 3\nA 5000 fixed 1\nB 6000 fitted 1\nC 6500 fitted 1\nOK C A -1490 10 included 1"
    was_dropped = found == "OK 0\nERR no_such_observation ca"
    expect (was_saved and reply != "ERR not_saved") or (was_dropped and reply != "OK 1")
  })
}

// The proofs take on trust that a commit is given the state that its fit read, or a later one.
test "whatever fails, a fit never rests on an edition that wasn't saved" {
  with_server(() => {
    for surveyor in ["ann", "bo"] { log_in(surveyor) }
    expect publish("ann", ["FIX A 0", "OBS ab A B 0 1"]) == "OK 1"
    send_all("ann", ["OBS ann A B 60 1"])
    _ = send("ann", "FIT")
    send_all("bo", ["OBS bo A B 600 1"])
    _ = simulate(() => tasks.all(() => send("ann", "COMMIT first"), () => send("bo", "FIT")))

    // If Ann's edition was lost, this one takes its number.
    expect send("other", "LOGIN token-that-ann-uses") == "OK ann"
    expect publish("other", ["FIX X 0"]).starts_with("OK")
    _ = send("bo", "COMMIT second")

    [has_ann, has_bo] = ["ann", "bo"].map(id => send("other", "OBSERVATION {id}").starts_with("OK"))
      else panic("there are two")
    mean = match (has_ann, has_bo) {
      (false, false) => 0
      (true, false) => 30
      (false, true) => 300
      (true, true) => 220
    }

    expect send("other", "HEIGHT B").starts_with("OK {mean} ")
  })
}
