// Lost connections, crashes, power failures and a bad disk.
import tasks
import server/scenarios { close, set_disk_fault }
import ../main {
  log_in, log_in_after_power_loss, publish, send, send_all, with_edition, with_server,
}
import ./samples { triangle }

with scenarios

test "a session's work ends with its connection, and editions survive a power failure" {
  with_edition(triangle, () => {
    send_all("ann", ["EXCLUDE ab"])
    close("ann")
    log_in("ann")
    expect publish("ann", ["EXCLUDE ca"]) == "OK 2"

    log_in_after_power_loss("bo")
    expect send("bo", "HEIGHT B 1\nHEIGHT B") == "OK 6000 fitted 1\nOK 6010 fitted 2"
    expect publish("bo", ["INCLUDE ca"]) == "OK 3"
    expect send("bo", "HEIGHT B") == "OK 6000 fitted 3"
  })
}

test "a commit that finds the disk full publishes nothing, and can be sent again" {
  with_server(() => {
    log_in("ann")
    set_disk_fault(:full)
    expect publish("ann", triangle) == "ERR not_saved"
    expect send("ann", "HEIGHT A") == "ERR no_such_marker A"

    set_disk_fault(:ok)
    expect send("ann", "COMMIT again") == "OK 1"
  })
}

// This runs many times, each with a different crash, power loss or disk fault during the commit.
test "whatever fails, an edition is saved whole or not at all, and the reply is true" {
  with_server(() => {
    log_in("ann")
    send_all("ann", triangle)
    _ = send("ann", "FIT")
    reply = simulate(() => send("ann", "COMMIT first"))

    log_in("bo")
    found = send("bo", "MARKERS\nOBSERVATION ca")
    was_saved =
      found == "OK 3\nA 5000 fixed 1\nB 6000 fitted 1\nC 6500 fitted 1\nOK C A -1490 10 included 1"
    was_dropped = found == "OK 0\nERR no_such_observation ca"
    expect (was_saved and reply != "ERR not_saved") or (was_dropped and reply != "OK 1")
  })
}

// The proofs take on trust that a commit is given the state that its fit read, or a later one.
test "whatever fails, a fit never rests on an edition that wasn't saved" {
  with_server(() => {
    for surveyor in ["ann", "bo"] { log_in(surveyor) }
    expect publish("ann", ["FIX A 0", "OBS ab A B 0 1"]) == "OK 1"
    send_all("ann", ["OBS ann A B 60 1"])
    _ = send("ann", "FIT")
    send_all("bo", ["OBS bo A B 600 1"])
    _ = simulate(() => tasks.all(() => send("ann", "COMMIT first"), () => send("bo", "FIT")))

    // If Ann's edition was lost, this one takes its number.
    expect send("other", "LOGIN token-that-ann-uses") == "OK ann"
    expect publish("other", ["FIX X 0"]).starts_with("OK")
    _ = send("bo", "COMMIT second")

    [has_ann, has_bo] = ["ann", "bo"].map(id => send("other", "OBSERVATION {id}").starts_with("OK"))
      else panic("there are two")
    mean = match (has_ann, has_bo) {
      (false, false) => 0
      (true, false) => 30
      (false, true) => 300
      (true, true) => 220
    }

    expect send("other", "HEIGHT B").starts_with("OK {mean} ")
  })
}
