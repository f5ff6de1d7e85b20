// Opening, reading and closing cursors.
import server/scenarios
import ../main { log_in, send, send_all, with_edition, with_server }
import ./samples { spur, triangle, wrong_hold }

with scenarios

test "a cursor gives each row once, and lasts through edits until the next fit" {
  with_server(() => {
    log_in("ann")
    send_all("ann", triangle)
    expect send("ann", "OPEN c HEIGHTS") == "ERR no_fit"
    _ = send("ann", "FIT")
    expect send("ann", "OPEN c HEIGHTS") == "OK 3"
    expect send("ann", "FETCH c 2") == "OK 2\nA 5000 0 fixed\nB 6000 8 fitted"

    send_all("ann", ["EXCLUDE ab"])
    expect send("ann", "OPEN d HEIGHTS") == "ERR no_fit"
    expect send("ann", "FETCH c 2") == "OK 1\nC 6500 8 fitted"
    expect send("ann", "FETCH c 2") == "OK 0"

    _ = send("ann", "FIT")
    expect send("ann", "FETCH c 2") == "ERR no_such_cursor c"
  })
}

test "a session may have sixteen cursors" {
  with_server(() => {
    log_in("ann")
    send_all("ann", triangle)
    _ = send("ann", "FIT")
    for i in 0..16 { expect send("ann", "OPEN c{i} LOOPS") == "OK 1" }
    expect send("ann", "OPEN extra LOOPS") == "ERR too_many_cursors"
    expect send("ann", "CLOSE c0\nCLOSE c0") == "OK\nERR no_such_cursor c0"
    expect send("ann", "OPEN extra LOOPS") == "OK 1"
  })
}

test "a cursor that's opened again starts over, even as one of sixteen, and a refusal leaves it" {
  with_edition(wrong_hold, () => {
    send_all("ann", ["INCLUDE ab"])
    expect send("ann", "FIT").starts_with("OK")
    for i in 0..16 { expect send("ann", "OPEN c{i} HEIGHTS") == "OK 6" }
    expect send("ann", "FETCH c0 2").starts_with("OK 2\n")
    expect send("ann", "OPEN c0 heights") == "OK 6"
    expect send("ann", "FETCH c0 1") == "OK 1\nA 0 0 fixed"

    expect send("ann", "OPEN c16 HEIGHTS") == "ERR too_many_cursors"
    for line in ["OPEN c0 HEIGHT", "FETCH c0 0", "FETCH c0 1001"] {
      expect send("ann", line) == "ERR bad_arguments"
    }

    expect send("ann", "FETCH c0 1") == "OK 1\nB 1002000 408 fitted"
  })
}

test "a commit or an abort ends the session's cursors and savepoints" {
  (ending, reply) = each(("COMMIT x", "OK 2"), ("ABORT", "OK"))
  with_edition(wrong_hold, () => {
    send_all("ann", ["SAVEPOINT s"] + spur)
    expect send("ann", "FIT\nOPEN h HEIGHTS").ends_with("\nOK 7")
    expect send("ann", ending) == reply
    expect send("ann", "FETCH h 1") == "ERR no_such_cursor h"
    expect send("ann", "ROLLBACK s") == "ERR no_such_savepoint s"
  })
}
