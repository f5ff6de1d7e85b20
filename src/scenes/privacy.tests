// Nobody sees a surveyor's work until it's committed.
import random
import server/scenarios { close, start }
import ../main { log_in, publish, send, with_server }
import ./samples { every_request, triangle, unpublished_work }

with scenarios

test "each connection has its own draft" {
  with_server(() => {
    for surveyor in ["ann", "bo"] { log_in(surveyor) }
    expect send("ann", "OBS ab A B 1000 100\nFIX A 5000") == "OK\nOK"
    expect send("ann", "STATUS") == "OK observations=1 excluded=0 holds=1 fitted=no"
    expect send("bo", "STATUS") == "OK observations=0 excluded=0 holds=0 fitted=no"
    expect send("bo", "HEIGHT A") == "ERR no_such_marker A"
  })
}

// ## Two servers
// The same requests are sent to both. On just one of them, Ann is also working in private.

// "private" and "ann" are two connections of the same surveyor.
data Request { connection: Text, line: Text }

// Returns the replies to all but the private requests, from a server that has a store of its own.
fn public_replies(folder: Str, script: [Request]) -> List<Text> {
  start(["--listen", "127.0.0.1:8090", "--data", folder])
  for surveyor in ["ann", "bo"] { log_in(surveyor) }
  expect send("private", "LOGIN token-that-ann-uses") == "OK ann"
  expect publish("bo", triangle) == "OK 1"

  var replies = List<Text>()
  for Request { connection, line } in script {
    reply = send(connection, line)
    if connection == "private" {
      expect not (line.starts_with("COMMIT") and reply.starts_with("OK"))
    } else {
      // The two servers run at different times, and only an edition's time has a colon.
      replies.push("{line}: {reply.split(' ').filter(word => not word.contains(":")).join(" ")}")
    }
  }

  for connection in ["ann", "bo", "private"] { close(connection) }
  replies
}

fn expect_private(script: [Request]) {
  with_server(() => {
    alone = public_replies("alone", script.filter(request => request.connection != "private"))
    expect public_replies("beside", script) == alone
  })
}

fn sent_by(connection: Str, lines: [Text]) -> List<Request> {
  lines.map(line => Request { connection, line })
}

test "no reply depends on another session's draft, savepoints, fit or cursors" {
  // Each request gets to be first, since the outsider's own earlier ones could hide a leak.
  lines = [each(every_request)] + every_request
  expect_private(sent_by("private", unpublished_work) + sent_by(each("ann", "bo"), lines))
}

test "no reply depends on commits that were refused" {
  expect_private(
    sent_by("private", [
      "INCLUDE ab", "FIT", "COMMIT unchanged", "OBS ad A D 1 1", "FIX X 7", "FIT",
    ])
      + sent_by("bo", ["EXCLUDE ca", "FIT", "COMMIT first"])
      + sent_by("private", ["COMMIT stale"])
      + sent_by("bo", every_request)
  )
}

test "no reply depends on what another session does meanwhile" (seed: u32) {
  var rng = random.new(seed), script = List<Request>()
  for _ in 0..80 {
    connection = ["ann", "bo", "private", "private"][rng.below(4)]
    line = every_request[rng.below(every_request.size)]

    // Much of a session needs a current fit, which a random order would seldom have.
    if rng.below(3) == 0 { script.push(Request { connection, line: "FIT" }) }
    if connection != "private" or not line.starts_with("COMMIT") {
      script.push(Request { connection, line })
    }
  }

  expect_private(script)
}
