// Requests that several files of scenes send.

// ## First campaigns

// The loop is 30 too high, which is within its tolerance of 51.
pub const triangle: List<Text> = [
  "OBS ab A B 1010 10",
  "OBS bc B C 510 10",
  "OBS ca C A -1490 10",
  "FIX A 5000",
]

// One section, leveled twice, with runs that differ by a centimeter.
pub const two_runs: List<Text> = ["FIX A 0", "OBS p A B 1000000 500", "OBS q A B 1010000 500"]

// A loop of five markers, with a spur from E to F.
pub const loop_and_spur: List<Text> = [
  "FIX A 0",
  "OBS ab A B 1000000 500",
  "OBS bc B C 1000000 500",
  "OBS cd C D 1000000 500",
  "OBS de D E -1000000 500",
  "OBS ea E A -2000000 500",
  "OBS ef E F 500000 500",
]

// The same loop and spur, with D fixed 6 mm above where the leveling puts it.
pub const wrong_hold: List<Text> = loop_and_spur + ["FIX D 3006000"]

// What a fit says of that, once either of its holds is left out.
pub const closing_fit =
  "OK markers=6 observations=6 untied=0 loops=1 failing=0 suspects=0 moves=5 sigma0=0.00"

// ## Later work on the loop and spur

// A line from B to C through a new marker, which is 1.4 mm too high.
pub const new_line: List<Text> = ["OBS bn B N 400000 500", "OBS nc N C 601400 500"]

// What FIT LOCAL says of that line.
pub const new_line_fit =
  "OK markers=3 observations=2 untied=0 loops=1 failing=0 suspects=0 moves=1 sigma0=1.98"

// One more section, beyond F.
pub const spur: List<Text> = ["OBS fg F G 100000 500"]

// The same, with its end fixed well above where the leveling puts it.
pub const held_spur: List<Text> = spur + ["FIX G 2650000"]

// ## Every command and report
// Their names overlap with each other, and with those in `triangle`.

// In this order, these leave a session with a draft, a savepoint, a fit and open cursors.
pub const unpublished_work: List<Text> = [
  "OBS ad A D 700 10", "OBS ad D E 90 5", "OBS bd B D -900 10", "OBS xy X Y 3 1", "FIX D 5700",
  "FIX X 1", "FIX X 2", "LOOSEN B", "LOOSEN D 1", "SAVEPOINT s", "EXCLUDE ab", "EXCLUDE ad",
  "STATUS", "FIT", "FIT LOCAL", "FIT WITHOUT A", "FIT WITHOUT D", "FIT WITHOUT X", "OPEN c LOOPS",
  "OPEN c SUSPECTS", "OPEN c MOVES", "OPEN d RESIDUALS", "OPEN e HEIGHTS",
]

// These go on to read that work, publish it and take it back.
const later_requests: List<Text> = [
  "FETCH c 2", "FETCH d 9", "FETCH e 9", "CLOSE d", "HEIGHT B", "HEIGHT D", "HEIGHT X 1",
  "OBSERVATION ab", "OBSERVATION ad", "EDITION", "EDITION 2", "MARKERS", "MARKERS C",
  "COMMIT second", "INCLUDE ab", "INCLUDE ad", "ROLLBACK s", "RELEASE s", "DROP ad", "FREE X",
  "TIGHTEN B", "CONTINUE", "ABORT",
]

pub const every_request: List<Text> = unpublished_work + later_requests
