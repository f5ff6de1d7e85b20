import ./protocol

fn Session.send(edit self, line: Str) -> Text {
  match protocol.parse(line) {
    :command(command) => @run(State(), command)
    else => panic("that isn't a command for the session")
  } catch refusal {
    refusal.reply()
  }
}

fn Session.send_all(edit self, lines: [Str]) {
  for line in lines { expect @send(line) == "OK" }
}

test "observations and holds can be added and taken back" {
  var session = Session()
  session.send_all(["OBS ab A B 5 1", "OBS bc B C 5 1", "FIX A 1", "FIX A 2", "EXCLUDE bc"])
  expect session.send("STATUS") == "OK observations=2 excluded=1 holds=1 fitted=no"
  expect session.draft.changes.holds.get("A") == 2

  session.send_all(["INCLUDE bc", "DROP ab", "FREE A"])
  expect session.send("STATUS") == "OK observations=1 excluded=0 holds=0 fitted=no"

  session.send_all(["ABORT"])
  expect session.send("STATUS") == "OK observations=0 excluded=0 holds=0 fitted=no"
}

test "a revision has to name something that's there, and a new id has to be unused" {
  var session = Session()
  session.send_all(["OBS ab A B 5 1"])
  expect session.send("OBS ab A B 6 1") == "ERR duplicate ab"
  expect session.send("DROP bc") == "ERR not_in_draft bc"
  expect session.send("EXCLUDE bc") == "ERR no_such_observation bc"
  expect session.send("FREE A") == "ERR not_in_draft A"
}

test "savepoints nest, and one can be rolled back to again until it's released" {
  var session = Session()
  session.send_all(["OBS ab A B 5 1", "OBS bc B C 5 1", "SAVEPOINT outer", "EXCLUDE ab"])
  session.send_all(["SAVEPOINT inner", "EXCLUDE bc", "ROLLBACK inner"])
  expect session.send("STATUS") == "OK observations=2 excluded=1 holds=0 fitted=no"

  session.send_all(["ROLLBACK outer", "DROP ab", "ROLLBACK outer"])
  expect session.send("STATUS") == "OK observations=2 excluded=0 holds=0 fitted=no"
  expect session.send("ROLLBACK inner") == "ERR no_such_savepoint inner"

  session.send_all(["FIX A 0", "RELEASE outer"])
  expect session.send("ROLLBACK outer") == "ERR no_such_savepoint outer"
  expect session.send("STATUS") == "OK observations=2 excluded=0 holds=1 fitted=no"
}
