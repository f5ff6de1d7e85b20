// FIT WITHOUT, which checks a fixed marker by leaving out its hold.
import server/scenarios
import ../main {
  log_in, log_in_after_power_loss, loop_rows, report, send, send_all, with_edition, with_server,
}
import ./samples { closing_fit, held_spur, loop_and_spur, wrong_hold }

with scenarios

// ## The preview

test "a fit without a hold shows where the leveling puts the marker, even on an empty draft" {
  with_edition(wrong_hold, () => {
    expect send("ann", "FIT WITHOUT D") == closing_fit
    expect report("ann", "MOVES")[..2] == ["D 3006000 3000000 -6000", "C 2004000 2000000 -4000"]
    heights = report("ann", "HEIGHTS")
    expect heights.has("A 0 0 fixed") and heights.has("D 3000000 548 fitted")
    expect loop_rows("ann") == ["closes 0 3354 ab bc cd de ea"]
    expect send("ann", "STATUS") == "OK observations=0 excluded=0 holds=0 fitted=yes"
    expect send("ann", "HEIGHT D") == "OK 3006000 fixed 1"
    expect send("ann", "FIT") == "ERR empty_draft"
  })
}

test "a hold is left out of both the draft and the editions, and no other is" {
  with_edition(wrong_hold, () => {
    send_all("ann", ["FIX D 3006000"])
    expect send("ann", "FIT WITHOUT D") == closing_fit
    expect send("ann", "STATUS") == "OK observations=0 excluded=0 holds=1 fitted=yes"
    expect send("ann", "FIT WITHOUT A") == closing_fit
    heights = report("ann", "HEIGHTS")
    expect heights.has("A 6000 548 fitted") and heights.has("D 3006000 0 fixed")
  })
}

test "the next fit uses the hold again" {
  with_edition(wrong_hold, () => {
    send_all("ann", ["OBS bd B D 2001000 500"])
    local = send("ann", "FIT LOCAL")
    expect send("ann", "FIT WITHOUT D")
      == "OK markers=6 observations=7 untied=0 loops=2 failing=0 suspects=0 moves=5 sigma0=0.95"
    expect report("ann", "HEIGHTS").has("D 3000364 477 fitted")
    expect send("ann", "FIT LOCAL") == local
    expect report("ann", "HEIGHTS").has("D 3006000 0 fixed")

    expect send("ann", "FIT WITHOUT D\nFIT").lines()[1]
      == "OK markers=6 observations=7 untied=0 loops=3 failing=1 suspects=6 moves=2 sigma0=6.87"
    expect send("ann", "COMMIT again") == "OK 2"
    expect send("ann", "HEIGHT D\nHEIGHT B") == "OK 3006000 fixed 2\nOK 1003200 fitted 2"
  })
}

test "a fit without a hold covers its marker's network and the draft's, and may leave one untied" {
  with_edition(loop_and_spur, () => {
    send_all("ann", ["FIX X 5", "OBS xy X Y 10 1"])
    expect send("ann", "FIT WITHOUT A")
      == "OK markers=8 observations=7 untied=6 loops=1 failing=0 suspects=0 moves=8 sigma0=0.00"
    expect report("ann", "MOVES")[0] == "A 0 none none"
    expect report("ann", "HEIGHTS").last() == "Y 15 1 fitted"
  })
}

test "FIT WITHOUT takes just one marker, which has to be fixed" {
  with_edition(wrong_hold, () => {
    expect send("ann", "FIT WITHOUT B\nFIT WITHOUT Z") == "ERR not_fixed B\nERR not_fixed Z"
    for rest in ["WITHOUT", "WITHOUT A D", "without D", "LOCAL WITHOUT D", "WITHOUT D LOCAL"] {
      expect send("ann", "FIT {rest}") == "ERR bad_arguments"
    }
  })
}

// ## Committing it

test "a fit without a draft's hold is committed as previewed, and the hold isn't published" {
  with_edition(wrong_hold, () => {
    send_all("ann", held_spur)
    expect send("ann", "FIT").ends_with(" moves=3 sigma0=34.90")
    expect send("ann", "FIT WITHOUT G")
      == "OK markers=7 observations=7 untied=0 loops=2 failing=1 suspects=5 moves=1 sigma0=7.75"
    expect report("ann", "HEIGHTS").has("G 2603000 791 fitted")
    expect send("ann", "STATUS") == "OK observations=1 excluded=0 holds=1 fitted=yes"
    expect send("ann", "COMMIT spur") == "OK 2"

    log_in_after_power_loss("bo")
    expect send("bo", "HEIGHT G") == "OK 2603000 fitted 2"
    expect send("bo", "EDITION").ends_with("Z ann")
  })
}

test "a marker that has only its hold is committed as untied, and the other holds as fixed" {
  with_server(() => {
    log_in("ann")
    send_all("ann", ["FIX X 1", "FIX Y 2"])
    expect send("ann", "FIT WITHOUT X\nCOMMIT y").ends_with("\nOK 1")
    expect send("ann", "MARKERS") == "OK 2\nX none untied 1\nY 2 fixed 1"
    expect send("ann", "STATUS") == "OK observations=0 excluded=0 holds=0 fitted=no"
  })
}

test "a fit without a published hold can't be committed, wherever it puts the marker" {
  // D is moved, put at just its fixed height, or cut off.
  height = each(3_006_000, 3_000_000)
  draft = each<List<Text>>([], ["FIX D {height}"], held_spur, ["EXCLUDE cd", "EXCLUDE de"])
  with_edition(loop_and_spur + ["FIX D {height}"], () => {
    markers = send("ann", "MARKERS")
    for line in draft { expect send("ann", line) == "OK" }
    expect send("ann", "FIT WITHOUT D").starts_with("OK")

    status = send("ann", "STATUS")
    expect send("ann", "COMMIT moved") == "ERR already_fixed D"
    expect send("ann", "STATUS") == status and send("ann", "MARKERS") == markers
    expect send("ann", "EDITION 2") == "ERR no_such_edition"
  })
}
