// What a commit publishes, and how that's read back.
import server/scenarios
import ../main { log_in, publish, send, send_all, with_edition, with_server }
import ./samples { triangle, wrong_hold }

with scenarios

test "a commit publishes the heights, and a later campaign is fitted together with it" {
  with_server(() => {
    for surveyor in ["ann", "bo"] { log_in(surveyor) }
    expect publish("ann", triangle) == "OK 1"
    expect send("ann", "STATUS") == "OK observations=0 excluded=0 holds=0 fitted=no"
    expect send("bo", "HEIGHT A\nHEIGHT B") == "OK 5000 fixed 1\nOK 6000 fitted 1"

    expect publish("bo", ["OBS ab2 A B 1050 10"]) == "OK 2"
    expect send("ann", "HEIGHT B\nHEIGHT C") == "OK 6020 fitted 2\nOK 6510 fitted 2"
  })
}

test "a published hold and a published id are permanent" {
  with_server(() => {
    for surveyor in ["ann", "bo"] { log_in(surveyor) }
    send_all("bo", ["FIX A 5001", "OBS ab X Y 1 1"])
    expect publish("ann", triangle) == "OK 1"
    expect send("ann", "FIX A 5001") == "ERR already_fixed A"
    expect send("ann", "OBS ab X Y 1 1") == "ERR duplicate ab"
    expect send("bo", "FIT") == "ERR duplicate ab"
    expect send("bo", "DROP ab\nFIT") == "OK\nERR already_fixed A"
  })
}

test "a marker has a height only while it's connected to a fixed one" {
  with_edition(["OBS xy X Y 100 10", "FIX A 0"], () => {
    expect send("ann", "HEIGHT Y") == "OK none untied 1"
    expect publish("ann", ["OBS ax A X 7 10"]) == "OK 2"
    expect send("ann", "HEIGHT Y") == "OK 107 fitted 2"
    expect publish("ann", ["EXCLUDE ax"]) == "OK 3"
    expect send("ann", "HEIGHT Y") == "OK none untied 3"
    expect publish("ann", ["INCLUDE ax"]) == "OK 4"
    expect send("ann", "HEIGHT Y") == "OK 107 fitted 4"
  })
}

test "every edition can still be read after later ones" {
  with_server(() => {
    for surveyor in ["ann", "bo"] { log_in(surveyor) }
    expect send("ann", "EDITION") == "ERR no_such_edition"
    expect publish("ann", triangle) == "OK 1"
    expect publish("ann", ["OBS xy X Y 1 1"]) == "OK 2"
    expect publish("bo", ["EXCLUDE ca"]) == "OK 3"

    expect send("ann", "HEIGHT B 2\nHEIGHT B 3") == "OK 6000 fitted 1\nOK 6010 fitted 3"
    expect send("ann", "HEIGHT X 1\nHEIGHT B 4") == "ERR no_such_marker X\nERR no_such_edition"
    expect send("ann", "OBSERVATION ca 2") == "OK C A -1490 10 included 1"
    expect send("ann", "OBSERVATION ca") == "OK C A -1490 10 excluded 3"
    expect send("ann", "EDITION 1").ends_with("Z ann")
    expect send("ann", "EDITION").starts_with("OK 3 campaign ")
    expect send("ann", "MARKERS").starts_with("OK 5\nA 5000 fixed 3\n")
    expect send("ann", "MARKERS B") == "OK 3\nC 6520 fitted 3\nX none untied 2\nY none untied 2"
  })
}

test "an edition that doesn't exist is refused, whatever is asked of it" {
  with_edition(wrong_hold, () => {
    for line in ["HEIGHT A 0", "EDITION 0", "OBSERVATION ab -1", "HEIGHT Z 2"] {
      expect send("ann", line) == "ERR no_such_edition"
    }
  })
}

test "MARKERS lists those that come after a name, which needn't be a marker's" {
  with_edition(wrong_hold, () => {
    expect send("ann", "MARKERS Cc")
      == "OK 3\nD 3006000 fixed 1\nE 2003000 fitted 1\nF 2503000 fitted 1"
    expect send("ann", "MARKERS F") == "OK 0"
  })
}
