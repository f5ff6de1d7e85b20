// FIT LOCAL, and the markers that it keeps or may move.
import server/scenarios
import ../main {
  log_in, log_in_after_power_loss, loop_rows, publish, report, send, send_all, with_edition,
  with_server,
}
import ./samples { loop_and_spur, new_line, new_line_fit, spur, wrong_hold }

with scenarios

// ## Keeping published heights

test "a local fit hangs a new line on the published heights, and leaves them alone" {
  with_edition(loop_and_spur, () => {
    send_all("ann", new_line)
    plain = send("ann", "FIT")
    expect plain.contains(" markers=7 ") and plain.contains(" moves=6 ")
    expect send("ann", "FIT LOCAL") == new_line_fit
    expect report("ann", "LOOPS") == ["closes 1400 2121 B C +bn +nc"]
    expect report("ann", "HEIGHTS")
      == ["B 1000000 0 kept", "C 2000000 0 kept", "N 1399300 354 fitted"]
    expect send("ann", "COMMIT line") == "OK 2"

    log_in_after_power_loss("bo")
    expect send("bo", "HEIGHT B\nHEIGHT D") == "OK 1000000 fitted 2\nOK 3000000 fitted 1"
    expect send("bo", "EDITION 2").ends_with("Z ann local")
    expect send("bo", "EDITION 1").ends_with("Z ann")
  })
}

test "a plain fit readjusts local work" {
  with_edition(loop_and_spur, () => {
    send_all("ann", new_line)
    expect send("ann", "FIT LOCAL\nCOMMIT line") == "{new_line_fit}\nOK 2"
    send_all("ann", ["LOOSEN N"])
    expect send("ann", "FIT LOCAL").contains(" moves=0 ")
    expect send("ann", "COMMIT x") == "ERR unchanged"

    expect send("ann", "FIT").contains(" moves=6 ")
    expect send("ann", "COMMIT all") == "OK 3"
    expect send("ann", "EDITION 3").ends_with("Z ann")
    expect send("ann", "HEIGHT N\nHEIGHT B") == "OK 1399400 fitted 3\nOK 999900 fitted 3"
    expect send("ann", "HEIGHT B 2") == "OK 1000000 fitted 2"
  })
}

test "a marker is only kept while it's connected to a fixed one" {
  with_edition(loop_and_spur, () => {
    send_all("ann", ["EXCLUDE ef", "OBS fg F G 100000 500"])
    expect send("ann", "FIT LOCAL")
      == "OK markers=3 observations=1 untied=2 loops=0 failing=0 suspects=0 moves=1 sigma0=none"
    expect report("ann", "MOVES") == ["F 2500000 none none"]

    send_all("ann", ["OBS gd G D 401000 500"])
    expect send("ann", "FIT LOCAL")
      == "OK markers=4 observations=2 untied=0 loops=1 failing=0 suspects=0 moves=1 sigma0=1.41"
    expect report("ann", "HEIGHTS")
      == ["D 3000000 0 kept", "E 2000000 0 kept", "F 2500000 0 kept", "G 2599500 354 fitted"]
  })
}

test "a new observation that's excluded is published, and ties its marker once it's included" {
  with_edition(wrong_hold, () => {
    send_all("ann", spur + ["EXCLUDE fg"])
    expect send("ann", "FIT LOCAL")
      == "OK markers=2 observations=0 untied=1 loops=0 failing=0 suspects=0 moves=0 sigma0=none"
    expect send("ann", "COMMIT x") == "OK 2"
    expect send("ann", "OBSERVATION fg") == "OK F G 100000 500 excluded 2"

    expect send("ann", "INCLUDE fg\nFIT LOCAL\nCOMMIT y").ends_with("\nOK 3")
    expect send("ann", "HEIGHT G\nHEIGHT G 2") == "OK 2603000 fitted 3\nOK none untied 2"
  })
}

test "a new hold is checked against its kept neighbors, and doesn't move them" {
  with_edition(loop_and_spur, () => {
    send_all("ann", ["FIX D 3002000"])
    expect send("ann", "FIT LOCAL")
      == "OK markers=3 observations=2 untied=0 loops=2 failing=2 suspects=2 moves=1 sigma0=4.00"
    expect loop_rows("ann") == ["fails 2000 1500 cd", "fails 2000 1500 de"]
    expect send("ann", "COMMIT d") == "OK 2"
    expect send("ann", "HEIGHT D\nHEIGHT C") == "OK 3002000 fixed 2\nOK 2000000 fitted 1"
  })
}

// ## Loosening markers

test "a LOOSEN mentions its marker, and is never published" {
  with_edition(loop_and_spur, () => {
    send_all("ann", ["LOOSEN F"])
    expect send("ann", "FIT").starts_with("OK markers=6 observations=6 ")
    send_all("ann", ["LOOSEN F 0"])
    expect send("ann", "STATUS") == "OK observations=0 excluded=0 holds=0 fitted=yes loosened=1"
    expect send("ann", "COMMIT x") == "ERR unchanged"
    expect send("ann", "LOOSEN F 1\nCOMMIT x") == "OK\nERR no_fit"

    expect publish("ann", new_line) == "OK 2"
    expect send("ann", "STATUS") == "OK observations=0 excluded=0 holds=0 fitted=no"
  })
}

test "only a published marker can be loosened, and only its own LOOSEN taken back" {
  with_edition(loop_and_spur, () => {
    send_all("ann", new_line + ["LOOSEN B 2"])
    expect send("ann", "TIGHTEN C") == "ERR not_in_draft C"
    expect send("ann", "LOOSEN N") == "ERR no_such_marker N"
    expect send("ann", "LOOSEN B 1001") == "ERR bad_arguments"
    send_all("ann", ["TIGHTEN B"])
    expect send("ann", "STATUS") == "OK observations=2 excluded=0 holds=0 fitted=no"
  })
}

test "a local fit shows that a marker has sunk, and moves it once it's loosened" {
  with_edition(loop_and_spur, () => {
    send_all("ann", ["OBS bc2 B C 970000 500", "OBS cd2 C D 1030000 500"])
    expect send("ann", "FIT LOCAL")
      == "OK markers=3 observations=4 untied=0 loops=4 failing=2 suspects=2 moves=0 sigma0=42.43"
    expect report("ann", "SUSPECTS") == ["bc2 B C 30000 60.00", "cd2 C D -30000 60.00"]

    send_all("ann", ["LOOSEN C", "EXCLUDE bc", "EXCLUDE cd"])
    expect send("ann", "FIT LOCAL")
      == "OK markers=3 observations=2 untied=0 loops=1 failing=0 suspects=0 moves=1 sigma0=0.00"
    expect report("ann", "MOVES") == ["C 2000000 1970000 -30000"]
  })
}

test "a LOOSEN reaches n sections, through fixed markers, and can be rolled back" {
  with_edition(loop_and_spur, () => {
    send_all("ann", new_line + ["LOOSEN B"])
    expect send("ann", "FIT LOCAL")
      == "OK markers=4 observations=4 untied=0 loops=2 failing=0 suspects=0 moves=2 sigma0=1.25"
    expect report("ann", "MOVES") == ["B 1000000 999720 -280", "N none 1399160 none"]

    send_all("ann", ["SAVEPOINT s", "LOOSEN B 2"])
    expect send("ann", "STATUS") == "OK observations=2 excluded=0 holds=0 fitted=no loosened=1"
    send_all("ann", ["ROLLBACK s"])
    expect send("ann", "STATUS") == "OK observations=2 excluded=0 holds=0 fitted=yes loosened=1"

    send_all("ann", ["LOOSEN B 2"])
    expect send("ann", "FIT LOCAL")
      == "OK markers=7 observations=8 untied=0 loops=3 failing=0 suspects=0 moves=5 sigma0=0.97"
    heights = report("ann", "HEIGHTS")
    for row in ["A 0 0 fixed", "E 2000056 332 fitted", "F 2500000 0 kept"] {
      expect heights.has(row)
    }

    expect send("ann", "FIT NEARBY") == "ERR bad_arguments"
    send_all("ann", ["TIGHTEN B"])
    expect send("ann", "STATUS").ends_with("fitted=no")
  })
}

test "a kept height is exactly the published one, so its rounding can move a loosened neighbor" {
  with_server(() => {
    log_in("ann")

    // B is at 0.5 and C at 1, and both are published as 1.
    expect publish("ann", [
      "FIX A 0", "OBS ab A B 0 1", "OBS ab2 A B 1 1", "OBS bc B C 0 1", "OBS bc2 B C 1 1",
    ]) == "OK 1"
    send_all("ann", ["LOOSEN C"])
    expect send("ann", "FIT LOCAL").starts_with("OK")
    expect report("ann", "MOVES") == ["C 1 2 1"]
    expect send("ann", "COMMIT rounded") == "OK 2"
  })
}
