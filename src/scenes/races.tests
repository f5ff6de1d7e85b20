// Two surveyors who fit and commit at the same time, with their tasks in many orders.
import tasks
import server/scenarios
import ../main { log_in, publish, send, send_all, with_edition, with_server }
import ./samples { loop_and_spur, spur, triangle, two_runs }

with scenarios

test "when two surveyors commit to one network at once, only one succeeds" {
  with_server(() => {
    for surveyor in ["ann", "bo"] { log_in(surveyor) }
    expect publish("ann", triangle) == "OK 1"
    for surveyor in ["ann", "bo"] {
      send_all(surveyor, ["OBS {surveyor} A B 1050 10"])
      _ = send(surveyor, "FIT")
    }

    replies = simulate(only: [], () => tasks.map(["ann", "bo"], who => send(who, "COMMIT race")))
    expect replies.sorted() == ["ERR stale A", "OK 2"]
    expect send("ann", "HEIGHT B") == "OK 6020 fitted 2"
  })
}

test "when two surveyors use one id in separate networks at once, only one succeeds" {
  with_server(() => {
    for surveyor in ["ann", "bo"] {
      log_in(surveyor)
      send_all(surveyor, ["OBS same {surveyor}1 {surveyor}2 5 10"])
      _ = send(surveyor, "FIT")
    }

    replies = simulate(only: [], () => tasks.map(["ann", "bo"], who => send(who, "COMMIT race")))
    expect replies.sorted() == ["ERR duplicate same", "OK 1"]
  })
}

test "a commit during another's fit is either part of that fit, or makes it stale" {
  with_server(() => {
    for surveyor in ["ann", "bo"] { log_in(surveyor) }
    expect publish("ann", triangle) == "OK 1"
    for surveyor in ["ann", "bo"] { send_all(surveyor, ["OBS {surveyor} A B 1050 10"]) }

    _ = simulate(only: [], () => tasks.map(["ann", "bo"], who => send(who, "FIT\nCOMMIT race")))
    expect send("ann", "HEIGHT B") is "OK 6020 fitted 2" | "OK 6029 fitted 3"
  })
}

// Ann and Bo each send their fit and a COMMIT at the same time. Each tries twice, since the other's
// commit can make the first fit stale. Returns the reply to Ann's second COMMIT.
fn race_to_commit(anns_fit: Str, bos_fit: Str) -> Text {
  fits = [("ann", anns_fit), ("bo", bos_fit)]
  last_replies = simulate(only: [], () => tasks.map(fits, ((who, fit)) => {
    var reply = ""
    for _ in 0..2 {
      _ = send(who, fit)
      reply = send(who, "COMMIT race")
    }

    reply
  }))

  last_replies[0]
}

test "an exclusion that's committed during another's fit and commit is never undone" {
  with_server(() => {
    for surveyor in ["ann", "bo"] { log_in(surveyor) }
    expect publish("ann", two_runs) == "OK 1"
    send_all("ann", ["INCLUDE q", "OBS r B C 200000 500"])
    send_all("bo", ["EXCLUDE q"])
    _ = race_to_commit("FIT", "FIT")

    expect send("ann", "OBSERVATION q").contains(" excluded ")
    expect send("ann", "HEIGHT B").starts_with("OK 1000000 ")
  })
}

test "a local commit never puts back a height that a colleague has moved meanwhile" {
  with_edition(loop_and_spur, () => {
    log_in("bo")
    send_all("ann", spur)
    send_all("bo", ["LOOSEN F", "OBS ef2 E F 502000 500"])
    _ = race_to_commit("FIT LOCAL", "FIT LOCAL")

    // If Ann's edition came first, then Bo's fit keeps G, which holds F back.
    expect send("ann", "HEIGHT F\nHEIGHT G")
      == if send("ann", "EDITION 2").ends_with(" ann local") {
        "OK 2500667 fitted 3\nOK 2600000 fitted 2"
      } else {
        "OK 2501000 fitted 3\nOK 2601000 fitted 3"
      }
  })
}

test "a fit without a draft's hold never releases one that a colleague publishes meanwhile" {
  with_edition(loop_and_spur, () => {
    log_in("bo")
    send_all("ann", ["FIX F 2500000", "OBS fg F G 100000 500"])
    send_all("bo", ["FIX F 2500000"])
    anns_reply = race_to_commit("FIT WITHOUT F", "FIT")

    expect (anns_reply, send("ann", "HEIGHT F\nHEIGHT G"))
      == if send("ann", "EDITION 2").ends_with(" ann") {
        ("ERR no_fit", "OK 2500000 fixed 3\nOK 2600000 fitted 2")
      } else {
        ("ERR already_fixed F", "OK 2500000 fixed 2\nERR no_such_marker G")
      }
  })
}
