// Starts the real main on a simulated network, disk and clock, and talks to it as surveyors do.
// The tests that use this are in scenes/, in a file for each subject.
import server/scenarios { power_loss, start, write_bytes }

pub fn with_server(scenario: fn()) {
  tokens = "TOKENS=ann:token-that-ann-uses,bo:token-that-bo-uses"
  scenarios.run(main, settings: ["--listen", "127.0.0.1:8090", tokens], scenario)
}

// Starts a server on which Ann has published this campaign as edition 1, and is still logged in.
pub fn with_edition(campaign: [Text], scenario: fn()) {
  with_server(() => {
    log_in("ann")
    expect publish("ann", campaign) == "OK 1"
    scenario()
  })
}

// Opens a connection that's named after the surveyor.
pub fn log_in(surveyor: Str) {
  expect send(surveyor, "LOGIN token-that-{surveyor}-uses") == "OK {surveyor}"
}

// Only what was synced is left, and every connection is gone.
pub fn log_in_after_power_loss(surveyor: Str) {
  power_loss()
  start([])
  log_in(surveyor)
}

// Sends a request on the named connection, which stays open. Returns the reply, which is empty if
// there wasn't one.
pub fn send(connection: Str, request: Str) -> Text {
  write_bytes(connection, "{request}\n", 10s).bytes().utf8_lossy().trim_end()
}

// Sends commands that each get a plain OK.
pub fn send_all(connection: Str, requests: [Text]) {
  expect send(connection, requests.join("\n")).lines() == requests.map(_ => "OK")
}

// Fits the draft and commits it, and returns the reply to that.
pub fn publish(connection: Str, requests: [Text]) -> Text {
  send_all(connection, requests)
  expect send(connection, "FIT").starts_with("OK")
  send(connection, "COMMIT campaign")
}

// Returns all the rows of a report.
pub fn report(connection: Str, kind: Str) -> List<Text> {
  opened = send(connection, "OPEN all {kind}")
  lines = send(connection, "FETCH all 1000").lines().map(line => copy line)
  expect lines[0] == opened
  copy lines[1..]
}

// A loop may start anywhere and go either way, so this leaves out its ends and its signs.
pub fn loop_rows(connection: Str) -> List<Text> {
  report(connection, "LOOPS").map(row => {
    words = row.words().list()
    ids = words[5..].map(leg => copy leg[1..]).sorted()
    "{words[0]} {words[1].trim_prefix("-")} {words[2]} {ids.join(" ")}"
  })
}
