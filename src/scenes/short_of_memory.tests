// Work that's refused for memory. The shortage is simulated here, and real in test/memory.py.
import random
import runtime
import server/scenarios
import ../main { log_in, publish, send, send_all, with_edition, with_server }
import ./samples { every_request, spur, triangle, wrong_hold }

with scenarios

fn send_while_short(connection: Str, request: Str) -> Text {
  runtime.simulate_memory_shortage(true)
  reply = send(connection, request)
  runtime.simulate_memory_shortage(false)
  reply
}

test "a campaign with a gap isn't published until its surveyor continues" {
  with_edition(wrong_hold, () => {
    send_all("ann", spur)
    expect send_while_short("ann", "OBS ag A G 2600000 500") == "ERR full"
    expect publish("ann", ["OBS gh G H 5000 500"]) == "ERR incomplete"
    expect send("ann", "COMMIT x") == "ERR incomplete"
    expect send("ann", "EDITION").starts_with("OK 1 ")

    expect publish("ann", ["OBS ag A G 2600000 500"]) == "ERR incomplete"
    expect send("ann", "CONTINUE\nCOMMIT x\nHEIGHT G") == "OK\nOK 2\nOK 2600857 fitted 2"
  })
}

test "a fit that's refused for memory stops commits through a rollback, until ABORT" {
  with_server(() => {
    log_in("ann")
    send_all("ann", ["FIX A 0", "SAVEPOINT s"])
    expect send_while_short("ann", "FIT") == "ERR full"
    expect send("ann", "ROLLBACK s\nCOMMIT x") == "OK\nERR incomplete"
    expect publish("ann", ["ABORT", "FIX A 0"]) == "OK 1"
    expect send("ann", "CONTINUE\nCONTINUE now") == "OK\nERR bad_arguments"
  })
}

test "a shortage only refuses well-formed requests that need memory, and leaves the fit" {
  with_edition(wrong_hold, () => {
    send_all("ann", ["SAVEPOINT s"] + spur)
    expect send("ann", "FIT\nOPEN h HEIGHTS").ends_with("\nOK 7")

    expect send_while_short("ann", "FETCH h 1") == "ERR full"
    expect send_while_short("ann", "CLOSE h\nRELEASE s") == "OK\nOK"
    expect send_while_short("ann", "HEIGHT F") == "OK 2503000 fitted 1"
    expect send_while_short("ann", "OBS gh G H") == "ERR bad_arguments"
    expect send_while_short("ann", "DROP fg") == "ERR full"
    expect send_while_short("ann", "COMMIT") == "ERR bad_arguments"
    expect send_while_short("ann", "COMMIT x") == "ERR incomplete"

    expect send("ann", "CONTINUE\nCOMMIT x") == "OK\nOK 2"
  })
}

test "a commit is incomplete just when its own work has been refused for memory" (seed: u32) {
  with_server(() => {
    surveyors: List<Text> = ["ann", "bo"]
    for surveyor in surveyors { log_in(surveyor) }
    expect publish("ann", triangle) == "OK 1"

    var rng = random.new(seed), refused = Set<Text>()
    for _ in 0..40 {
      who = surveyors[rng.below(2)]
      line = if rng.below(6) == 0 {
        "CONTINUE"
      } else {
        every_request[rng.below(every_request.size)]
      }

      reply = if rng.below(3) == 0 { send_while_short(who, line) } else { send(who, line) }
      if reply == "ERR full" and line.cut(' ').0 is not "OPEN" | "FETCH" { refused.add(who) }
      if line is "CONTINUE" | "ABORT" { refused.swap_remove(who) }

      // With a new fit, there's often no other reason to refuse it.
      if rng.below(2) == 0 { continue }
      if rng.below(2) == 0 { _ = send(who, "FIT") }
      before = send(who, "STATUS\nEDITION")
      expect (send(who, "COMMIT x") == "ERR incomplete") == refused.has(who)
      if refused.has(who) { expect send(who, "STATUS\nEDITION") == before }
    }
  })
}
