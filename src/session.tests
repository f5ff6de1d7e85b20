import random
import ./protocol
import ./survey { Method }

fn Session.send(edit self, line: Str) -> Text {
  match protocol.parse(line) {
    :command(command) => @run(State(), command)
    else => panic("that isn't a command for the session")
  } catch refusal {
    refusal.reply()
  }
}

fn Session.send_all(edit self, lines: [Str]) {
  for line in lines { expect @send(line) == "OK" }
}

test "observations and holds can be added and taken back" {
  var session = Session()
  session.send_all(["OBS ab A B 5 1", "OBS bc B C 5 1", "FIX A 1", "FIX A 2", "EXCLUDE bc"])
  expect session.send("STATUS") == "OK observations=2 excluded=1 holds=1 fitted=no"
  expect session.draft.changes.holds.get("A") == 2

  session.send_all(["INCLUDE bc", "DROP ab", "FREE A"])
  expect session.send("STATUS") == "OK observations=1 excluded=0 holds=0 fitted=no"

  session.send_all(["ABORT"])
  expect session.send("STATUS") == "OK observations=0 excluded=0 holds=0 fitted=no"
}

test "a revision has to name something that's there, and a new id has to be unused" {
  var session = Session()
  session.send_all(["OBS ab A B 5 1"])
  expect session.send("OBS ab A B 6 1") == "ERR duplicate ab"
  expect session.send("DROP bc") == "ERR not_in_draft bc"
  expect session.send("EXCLUDE bc") == "ERR no_such_observation bc"
  expect session.send("FREE A") == "ERR not_in_draft A"
}

test "savepoints nest, and one can be rolled back to again until it's released" {
  var session = Session()
  session.send_all(["OBS ab A B 5 1", "OBS bc B C 5 1", "SAVEPOINT outer", "EXCLUDE ab"])
  session.send_all(["SAVEPOINT inner", "EXCLUDE bc", "ROLLBACK inner"])
  expect session.send("STATUS") == "OK observations=2 excluded=1 holds=0 fitted=no"

  session.send_all(["ROLLBACK outer", "DROP ab", "ROLLBACK outer"])
  expect session.send("STATUS") == "OK observations=2 excluded=0 holds=0 fitted=no"
  expect session.send("ROLLBACK inner") == "ERR no_such_savepoint inner"

  session.send_all(["FIX A 0", "RELEASE outer"])
  expect session.send("ROLLBACK outer") == "ERR no_such_savepoint outer"
  expect session.send("STATUS") == "OK observations=2 excluded=0 holds=1 fitted=no"
}

// ## Which fit can be committed

// What a surveyor has done and not taken back. Each fit has its own number.
type Event = hold(height: Int) | savepoint(Text) | fit(number: Int)

fn held_height(history: [Event]) -> Int? {
  history.filter_map(event => if event is :hold(height) { some(height) } else { none }).last()
}

test "only the last fit can be committed, and only if no rollback has taken it back" (seed: u32) {
  var session = Session(), rng = random.new(seed), history: List<Event> = [:hold(0)]
  var last_fit: (Int, Method)? = none
  session.send_all(["FIX A 0"])
  for step in 0..60 {
    name: Text = ["s", "t"][rng.below(2)]
    savepoint = history.find_last_where(event => event == :savepoint(name))
    reply = if savepoint is none { "ERR no_such_savepoint {name}" } else { "OK" }
    match rng.below(5) {
      0 => {
        height = rng.below(2)
        session.send_all(["FIX A {height}"])
        history.push(:hold(height))
      }
      1 => {
        methods: List<Method> = [:plain, :local, :without("A")]
        method = methods[rng.below(3)]
        session.adopt(Frozen.of(Proposal(scope.Scope(State(), session.draft.changes, method))))
        history.push(:fit(step))
        last_fit = (step, method)
      }
      2 => {
        session.send_all(["SAVEPOINT {name}"])
        history.push(:savepoint(name))
      }
      3 => {
        expect session.send("ROLLBACK {name}") == reply
        if savepoint is some(at) { history.truncate(at + 1) }
      }
      else => {
        expect session.send("RELEASE {name}") == reply
        if savepoint is some(at) {
          history.extend(history.split_off(at).filter(event => event is not :savepoint(_)))
        }
      }
    }

    var expected: Method? = none
    if last_fit is some((number, method))
        and history.find(:fit(number)) is some(at)
        and held_height(history[..at]) == held_height(history) {
      expected = method
    }

    expect session.current_proposal()?.method == expected
    expect session.send("STATUS").ends_with("fitted=no") == (expected is none)
    expect (session.send("OPEN c HEIGHTS") == "ERR no_fit") == (expected is none)
  }
}
