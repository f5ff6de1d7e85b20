// What a plain fit finds, and what its reports say.
import server/scenarios
import ../main { log_in, loop_rows, publish, report, send, send_all, with_edition, with_server }
import ./samples { triangle }

with scenarios

test "cursors find a blunder, and excluding it mends the loops" {
  with_server(() => {
    log_in("ann")
    send_all("ann", triangle)
    send_all("ann", ["OBS bd B D 700 10", "OBS dc D C -200 10", "OBS ad A D 2700 10"])
    send_all("ann", ["OBS xy X Y 5 10"])
    expect send("ann", "FIT").contains("untied=2 loops=3 failing=1 suspects=5")
    expect report("ann", "LOOPS") == [
      "fails -990 51 B B +bd -ad +ab",
      "closes 30 51 B B +bc +ca +ab",
      "closes -10 51 D D +dc -bc +bd",
    ]
    expect report("ann", "SUSPECTS")[0] == "ad A D -500 70.71"

    send_all("ann", ["EXCLUDE ad"])
    expect send("ann", "FIT").contains("loops=2 failing=0 suspects=0")
    expect report("ann", "HEIGHTS") == [
      "A 5000 0 fixed",
      "B 6000 8 fitted",
      "C 6500 8 fitted",
      "D 6700 10 fitted",
      "X none none untied",
      "Y none none untied",
    ]
    expect report("ann", "RESIDUALS").last() == "xy X Y 0 none"
  })
}

test "the preview lists lost heights, then the largest moves, then new heights" {
  with_edition(triangle + ["OBS cz C Z 1 10"], () => {
    send_all("ann", ["OBS ac A C 1450 10", "OBS a0 A 0 5 10", "EXCLUDE cz"])
    expect send("ann", "FIT").contains("moves=4")
    expect report("ann", "MOVES")
      == ["Z 6501 none none", "C 6500 6480 -20", "B 6000 5990 -10", "0 none 5005 none"]
    expect send("ann", "HEIGHT C") == "OK 6500 fitted 1"
  })
}

// ## Sections that were leveled more than once

test "two precise runs are compared with each other, wherever a rough one was sent" {
  var runs: List<Text> = ["OBS r1 A B 1000000 100", "OBS r2 A B 1005000 5000"]
  if each(false, true) { runs.reverse() }
  runs.insert(each(0..3), "OBS r3 B A -1010000 100")
  with_server(() => {
    log_in("ann")
    send_all("ann", ["FIX A 0"])
    send_all("ann", runs)
    expect send("ann", "FIT").contains(" loops=2 failing=1 ")
    expect loop_rows("ann") == ["fails 10000 424 r1 r3", "closes 5000 15002 r2 r3"]
  })
}

test "a precise releveling has to close by itself, until one of its runs is excluded" {
  with_server(() => {
    log_in("ann")
    expect publish("ann", [
      "FIX A 0",
      "OBS a1 A B 1000000 5000",
      "OBS a2 B C 1000000 5000",
      "OBS a3 C A -2000000 5000",
    ]) == "OK 1"
    send_all("ann", ["OBS m1 A B 1000000 100", "OBS m2 B C 1000000 100", "OBS m3 C A -1995000 100"])
    expect send("ann", "FIT").contains(" loops=4 failing=1 ")
    rows = loop_rows("ann")
    expect rows[..2] == ["fails 5000 519 m1 m2 m3", "closes 5000 15002 a3 m3"]
    expect rows[2..].sorted() == ["closes 0 15002 a1 m1", "closes 0 15002 a2 m2"]

    send_all("ann", ["EXCLUDE m3"])
    expect send("ann", "FIT").contains(" loops=3 failing=0 ")
    expect loop_rows("ann").sorted()
      == ["closes 0 15002 a1 m1", "closes 0 15002 a2 m2", "closes 0 15005 a3 m1 m2"]
  })
}

test "a line between fixed markers is listed as well as the loop of a section on it" {
  with_server(() => {
    log_in("ann")
    send_all("ann", ["FIX A 0", "FIX C 2000000", "OBS ab A B 1000000 500"])
    send_all("ann", ["OBS ab2 A B 1000000 500", "OBS bc B C 1010000 500"])
    expect send("ann", "FIT").contains(" loops=2 failing=1 ")
    expect loop_rows("ann") == ["fails 10000 2121 ab bc", "closes 0 2121 ab ab2"]
    expect report("ann", "LOOPS")[0].words().list()[3..5].sorted() == ["A", "C"]
  })
}

// ## Lines that fail badly

// Fits a level line whose ends are fixed this far apart.
fn fit_failing_line(sections: Size, error: Int) {
  log_in("ann")
  send_all("ann", ["FIX M0000 0", "FIX M{sections.zero_pad(4)} {error}"])
  send_all("ann", List.filled_by(sections, i => {
    "OBS s{i} M{i.zero_pad(4)} M{(i + 1).zero_pad(4)} 0 500"
  }))

  expect send("ann", "FIT").starts_with("OK")
}

test "halves go up on a line that fails by a kilometer, so a spur moves nothing" {
  with_server(() => {
    fit_failing_line(3_000, 1_000_000_500)
    expect send("ann", "COMMIT x\nHEIGHT M1801") == "OK 1\nOK 600333634 fitted 1"
    heights = send("ann", "MARKERS\nMARKERS M0999\nMARKERS M1999")
      .lines()
      .filter_map(row => if row.starts_with("M") { row.words().get(1)?.to_int() } else { none })
    expect heights == List.filled_by(3_000, i => (666_667 * i + 1) / 2)

    send_all("ann", ["OBS spur M1500 Z 5 500"])
    expect send("ann", "FIT").contains(" moves=1 ")
    expect report("ann", "MOVES") == ["Z none 500000255 none"]
  })
}

test "halves go up on a short line that fails by nine kilometers" {
  with_server(() => {
    fit_failing_line(30, 9_000_000_015)
    heights = report("ann", "HEIGHTS")
    expect heights[13].starts_with("M0013 3900000007 ")
    expect heights[15].starts_with("M0015 4500000008 ")
  })
}
