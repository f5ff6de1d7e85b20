// Which fit can be committed: the last one, while neither its draft nor its network has changed.
import server/scenarios
import ../main { log_in, publish, send, send_all, with_edition, with_server }
import ./samples {
  closing_fit, held_spur, loop_and_spur, new_line, new_line_fit, spur, triangle, wrong_hold,
}

with scenarios

// ## The draft has to be as it was fitted

test "a fit is current for as long as the draft is what was fitted" {
  with_server(() => {
    log_in("ann")
    expect send("ann", "FIT") == "ERR empty_draft"
    send_all("ann", triangle)
    expect send("ann", "FIT")
      == "OK markers=3 observations=3 untied=0 loops=1 failing=0 suspects=0 moves=3 sigma0=1.73"
    expect send("ann", "STATUS").ends_with("fitted=yes")

    send_all("ann", ["SAVEPOINT s", "EXCLUDE ab"])
    expect send("ann", "STATUS").ends_with("fitted=no")
    send_all("ann", ["ROLLBACK s"])
    expect send("ann", "STATUS").ends_with("fitted=yes")
  })
}

test "only a fit of the draft as it is now can be committed, and it has to change something" {
  with_server(() => {
    log_in("ann")
    send_all("ann", triangle)
    expect send("ann", "COMMIT first") == "ERR no_fit"
    _ = send("ann", "FIT")
    expect send("ann", "EXCLUDE ab\nCOMMIT first") == "OK\nERR no_fit"
    expect publish("ann", ["INCLUDE ab"]) == "OK 1"
    expect publish("ann", ["INCLUDE ab", "FIX A 5000"]) == "ERR unchanged"
  })
}

// ## Only the last fit counts

test "a commit publishes the last fit, whatever its sort and whatever came before it" {
  first = each("FIT", "FIT LOCAL", "FIT WITHOUT N")
  (last, b_height, n_standing, ending) = each(
    ("FIT", 1_000_122, "1399800 fixed", "Z ann"),
    ("FIT LOCAL", 1_000_000, "1399800 fixed", "Z ann local"),
    ("FIT WITHOUT N", 999_900, "1399400 fitted", "Z ann"),
  )
  with_edition(loop_and_spur, () => {
    send_all("ann", new_line + ["FIX N 1399800"])
    expect send("ann", "{first}\n{last}\nCOMMIT line").ends_with("\nOK 2")
    expect send("ann", "HEIGHT B\nHEIGHT N") == "OK {b_height} fitted 2\nOK {n_standing} 2"
    expect send("ann", "EDITION").ends_with(ending)
  })
}

test "a refused fit leaves the last one and its cursors" {
  with_edition(wrong_hold, () => {
    send_all("ann", spur)
    expect send("ann", "FIT LOCAL\nOPEN h HEIGHTS").ends_with("\nOK 2")
    expect send("ann", "FETCH h 1") == "OK 1\nF 2503000 0 kept"
    expect send("ann", "FIT WITHOUT B") == "ERR not_fixed B"
    expect send("ann", "FETCH h 1") == "OK 1\nG 2603000 500 fitted"
    expect send("ann", "COMMIT x") == "OK 2"
    expect send("ann", "EDITION").ends_with(" local")
  })
}

test "a rollback forgets a later fit, and doesn't bring back an earlier one" {
  with_edition(wrong_hold, () => {
    send_all("ann", held_spur)
    expect send("ann", "FIT WITHOUT G").starts_with("OK")
    expect send("ann", "SAVEPOINT s\nFIT\nROLLBACK s").lines().all(line => line.starts_with("OK"))
    expect send("ann", "STATUS") == "OK observations=1 excluded=0 holds=1 fitted=no"
    expect send("ann", "COMMIT x") == "ERR no_fit"

    expect send("ann", "FIT WITHOUT G\nCOMMIT x").ends_with("\nOK 2")
    expect send("ann", "HEIGHT G") == "OK 2603000 fitted 2"
  })
}

test "a cursor outlasts a forgotten fit, and a fit from before the savepoint is kept" {
  with_edition(wrong_hold, () => {
    send_all("ann", ["OBS bf B F 1504000 500"])
    replies = send("ann", "FIT LOCAL\nSAVEPOINT s\nFIT\nOPEN h HEIGHTS\nROLLBACK s")
    expect replies.lines().all(line => line.starts_with("OK"))
    expect send("ann", "COMMIT x\nOPEN m MOVES") == "ERR no_fit\nERR no_fit"
    expect send("ann", "FETCH h 1") == "OK 1\nA 0 0 fixed"

    expect send("ann", "FIT LOCAL").starts_with("OK")
    send_all("ann", ["SAVEPOINT t", "EXCLUDE bf", "ROLLBACK t"])
    expect send("ann", "COMMIT x") == "OK 2"
    expect send("ann", "EDITION").ends_with(" local")
    expect send("ann", "HEIGHT F") == "OK 2503000 fitted 2"
  })
}

// ## Stale fits

test "a fit is stale once its network has changed anywhere, but not if another network has" {
  with_server(() => {
    for surveyor in ["ann", "bo"] { log_in(surveyor) }
    expect publish("ann", triangle) == "OK 1"
    send_all("ann", ["OBS bd B D 100 10"])
    _ = send("ann", "FIT")

    // This moves no height, and isn't at a marker that Ann has mentioned.
    expect publish("bo", ["OBS ce C E 100 10"]) == "OK 2"
    expect send("ann", "COMMIT late") == "ERR stale C"
    expect send("ann", "HEIGHT D") == "ERR no_such_marker D"

    _ = send("ann", "FIT")
    expect publish("bo", ["OBS xy X Y 100 10"]) == "OK 3"
    expect send("ann", "COMMIT again") == "OK 4"
  })
}

test "an edition outside a local fit's reports makes it stale" {
  with_edition(loop_and_spur, () => {
    log_in("bo")
    send_all("ann", new_line)
    expect send("ann", "FIT LOCAL") == new_line_fit
    send_all("bo", spur)
    expect send("bo", "FIT LOCAL\nCOMMIT spur").ends_with("\nOK 2")
    expect send("ann", "COMMIT line") == "ERR stale F"
    expect send("ann", "FIT LOCAL\nCOMMIT line") == "{new_line_fit}\nOK 3"
  })
}

test "a fit without a hold follows savepoints, and goes stale" {
  with_edition(wrong_hold, () => {
    log_in("bo")
    send_all("ann", held_spur)
    expect send("ann", "FIT WITHOUT G").starts_with("OK")
    send_all("ann", ["SAVEPOINT s", "FREE G"])
    expect send("ann", "STATUS").ends_with("fitted=no")
    expect send("ann", "FIT WITHOUT G") == "ERR not_fixed G"
    send_all("ann", ["ROLLBACK s"])
    expect send("ann", "STATUS").ends_with("fitted=yes")

    send_all("bo", ["OBS ch C H 5000 500"])
    expect send("bo", "FIT LOCAL\nCOMMIT h").ends_with("\nOK 2")
    expect send("ann", "COMMIT spur") == "ERR stale C"
  })
}

test "a fit without a published hold is stale only once its network has changed" {
  with_edition(wrong_hold, () => {
    log_in("bo")
    expect send("ann", "FIT WITHOUT D") == closing_fit
    expect publish("bo", ["FIX X 0"]) == "OK 2"
    expect send("ann", "COMMIT moved") == "ERR already_fixed D"
    expect publish("bo", spur) == "OK 3"
    expect send("ann", "COMMIT moved") == "ERR stale F"
  })
}
