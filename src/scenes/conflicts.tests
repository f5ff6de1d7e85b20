// Two surveyors who decide on one observation.
import server/scenarios
import ../main { log_in, publish, send, send_all, with_server }
import ./samples { two_runs }

with scenarios

// Ann has included q just to review the network, and then Bo excludes it.
fn overtake_a_review() {
  for surveyor in ["ann", "bo"] { log_in(surveyor) }
  expect publish("ann", two_runs) == "OK 1"
  send_all("ann", ["INCLUDE q", "OBS r B C 200000 500"])
  expect send("ann", "FIT").starts_with("OK")
  expect publish("bo", ["EXCLUDE q"]) == "OK 2"
  expect send("ann", "COMMIT spur") == "ERR stale A"
  expect send("ann", "FIT") == "ERR conflict q"
}

test "a colleague's later exclusion is a conflict, and DROP accepts it" {
  with_server(() => {
    overtake_a_review()
    expect send("ann", "STATUS") == "OK observations=2 excluded=0 holds=0 fitted=yes"
    expect send("ann", "COMMIT spur") == "ERR stale A"
    expect publish("ann", ["DROP q"]) == "OK 3"
    expect send("ann", "HEIGHT B") == "OK 1000000 fitted 3"
    expect send("ann", "OBSERVATION q") == "OK A B 1010000 500 excluded 2"
  })
}

test "deciding again settles a conflict, until that's rolled back" {
  with_server(() => {
    overtake_a_review()
    send_all("ann", ["SAVEPOINT s", "INCLUDE q"])
    expect send("ann", "FIT").starts_with("OK")
    send_all("ann", ["ROLLBACK s"])
    expect send("ann", "COMMIT spur") == "ERR no_fit"
    expect send("ann", "FIT") == "ERR conflict q"

    send_all("ann", ["INCLUDE q"])
    expect send("ann", "FIT").starts_with("OK")
    send_all("ann", ["INCLUDE q"])
    expect send("ann", "COMMIT spur") == "OK 3"
    expect send("ann", "HEIGHT B") == "OK 1005000 fitted 3"
  })
}

test "a colleague who agrees causes no conflict, until they change their mind" {
  with_server(() => {
    for surveyor in ["ann", "bo"] { log_in(surveyor) }
    expect publish("ann", two_runs) == "OK 1"
    send_all("ann", ["EXCLUDE q"])
    expect publish("bo", ["EXCLUDE q"]) == "OK 2"
    expect send("ann", "FIT").starts_with("OK")
    expect send("ann", "COMMIT x") == "ERR unchanged"
    expect publish("bo", ["INCLUDE q"]) == "OK 3"
    expect send("ann", "FIT") == "ERR conflict q"
  })
}

test "a conflict is named before a reused id or a moved hold, which stay once it's settled" {
  with_server(() => {
    for surveyor in ["ann", "bo"] { log_in(surveyor) }
    expect publish("ann", two_runs) == "OK 1"
    send_all("ann", ["OBS r B C 1 1", "FIX X 1", "INCLUDE q"])
    expect publish("bo", ["OBS r X Y 2 2", "FIX X 2", "EXCLUDE q"]) == "OK 2"
    expect send("ann", "FIT") == "ERR conflict q"
    expect send("ann", "INCLUDE q\nINCLUDE r\nFIT") == "OK\nOK\nERR duplicate r"
    expect send("ann", "DROP r\nFIT") == "OK\nERR already_fixed X"
  })
}

test "a fit without a hold is refused for a conflict, even one about that hold" {
  with_server(() => {
    overtake_a_review()
    expect send("ann", "FIT WITHOUT B\nFIT WITHOUT A") == "ERR not_fixed B\nERR conflict q"

    send_all("ann", ["DROP q", "FIX B 1"])
    expect publish("bo", ["FIX B 2"]) == "OK 3"
    expect send("ann", "FIT WITHOUT B") == "ERR already_fixed B"
  })
}
