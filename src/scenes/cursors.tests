// Opening, reading and closing cursors.
import server/scenarios
import ../main { log_in, send, send_all, with_server }
import ./samples { triangle }

with scenarios

test "a cursor gives each row once, and lasts through edits until the next fit" {
  with_server(() => {
    log_in("ann")
    send_all("ann", triangle)
    expect send("ann", "OPEN c HEIGHTS") == "ERR no_fit"
    _ = send("ann", "FIT")
    expect send("ann", "OPEN c HEIGHTS") == "OK 3"
    expect send("ann", "FETCH c 2") == "OK 2\nA 5000 0 fixed\nB 6000 8 fitted"

    send_all("ann", ["EXCLUDE ab"])
    expect send("ann", "OPEN d HEIGHTS") == "ERR no_fit"
    expect send("ann", "FETCH c 2") == "OK 1\nC 6500 8 fitted"
    expect send("ann", "FETCH c 2") == "OK 0"

    _ = send("ann", "FIT")
    expect send("ann", "FETCH c 2") == "ERR no_such_cursor c"
  })
}

test "a session may have sixteen cursors" {
  with_server(() => {
    log_in("ann")
    send_all("ann", triangle)
    _ = send("ann", "FIT")
    for i in 0..16 { expect send("ann", "OPEN c{i} LOOPS") == "OK 1" }
    expect send("ann", "OPEN extra LOOPS") == "ERR too_many_cursors"
    expect send("ann", "CLOSE c0\nCLOSE c0") == "OK\nERR no_such_cursor c0"
    expect send("ann", "OPEN extra LOOPS") == "OK 1"
  })
}
