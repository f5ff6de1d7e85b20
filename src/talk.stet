// Handles one connection: it reads each line, carries it out, and sends the reply.
import net
import tasks
import server/auth_throttle
import server/config
import server/listener
import server/saved_state
import server/slots
import ./inbox { max_line_size }
import ./memory
import ./proposal
import ./protocol { Request }
import ./publishing
import ./queries
import ./refusal { Refusal }
import ./reports
import ./session { Session }
import ./state { database }
import ./wire { Wire }

pub const options: listener.Options = listener.Options {
  limits: tasks.Limits { cpu: :per_slice(2m) },  // The largest edition takes seconds to write.
  request_read_timeout: 60s,                     // This only limits a stranger's first line.
  shutdown_timeout: 10s,
}

pub fn handle_connection(edit connection: listener.Connection, tokens: config.Tokens, data: Path) {
  // A request can only get to the store through `respond`.
  claim never uses saved_state.Store except [respond]

  // A stranger may be speaking another protocol, so its later lines mustn't be read as commands.
  surveyor = log_in(edit connection, tokens) catch Refusal(refusal) {
    return connection.send("{refusal.reply()}\n")
  }

  var session = Session(), client = Wire(data)
  client.send(edit connection, "OK {surveyor}\n")
  loop {
    reply = {
      line = client.read_line(edit connection)
      respond(edit session, surveyor, line)
    } catch Refusal(refusal) {
      refusal.reply()
    }

    client.send(edit connection, "{reply}\n")
  }
}

// Returns the surveyor's name.
fn log_in(edit connection: listener.Connection, tokens: config.Tokens) -> Text {
  token = protocol.parse_login(read_first_line(edit connection)) else fail Refusal(:login_required)
  match auth_throttle.verify_token_text(connection.socket, token, tokens) {
    :valid(surveyor) => surveyor
    :invalid => fail Refusal(:bad_token)
    :try_later => fail Refusal(:busy)
  }
}

fn read_first_line(edit connection: listener.Connection) -> List<u8> {
  connection.mark_idle()  // A shutdown doesn't wait for a connection that is between requests.
  connection.read_line(max_line_size) catch :too_long {
    connection.skip_line()
    fail Refusal(:line_too_long)
  }
}

// **Nobody sees a draft until it's committed.** A session belongs to one connection, and the store
// is the only one of these ports that carries data between them. `Slots` only says when a fit may
// run.
fn respond(edit session: Session, surveyor: Str, line: [u8]) -> Text
    uses saved_state.Store, slots.Slots, tasks, Clock, Log, Random {
  claim never uses saved_state.Store except [saved_state.Database.state, publishing.commit]

  // Only a COMMIT writes to it, and what it commits is this session's draft as it is now.
  claim before publishing.commit(fitted, _, _) {
    protocol.parse(line) returns :commit(_) and fitted.changes == (old session).draft.changes
  }

  // **No fit changes the draft,** so a hold that one leaves out is still there for the next.
  claim if protocol.parse(line) returns :fit(_) { identical(session.draft, (old session).draft) }

  // **Once work is refused for memory, nothing is published until CONTINUE or ABORT.**
  claim if fails Refusal { reason: :full, .. }
      and protocol.parse(line) returns :fit(_)
        | :command(:revise(_) | :savepoint(_) | :rollback(_)) {
    session.is_incomplete
  }

  claim if (old session).is_incomplete {
    publishing.commit never called
      and (session.is_incomplete or protocol.parse(line) returns :command(:carry_on | :abort))
  }

  request = protocol.parse(line)
  carry_out(edit session, surveyor, request) catch Refusal(refusal) {
    if refusal.reason is :full and when_short(request) is :leaves_gap { session.mark_incomplete() }
    fail refusal
  }
}

fn carry_out(edit session: Session, surveyor: Str, request: Request) -> Text {
  match request {
    :query(query) => queries.answer(database.state(), query)
    :command(command) => {
      if when_short(request) is not :goes_ahead and memory.spare_bytes() == 0 {
        fail Refusal(:full)
      }

      session.run(database.state(), command)
    }
    :fit(method) => {
      // A fit looks at memory itself, once its turn has come.
      calculated = proposal.calculate(session.draft.changes, method)
      session.adopt(calculated)
      "OK {reports.summary(calculated.fit)}"
    }
    :commit(title) => {
      if session.is_incomplete { fail Refusal(:incomplete) }
      fitted = session.current_proposal() else fail Refusal(:no_fit)
      edition = publishing.commit(fitted, title, surveyor)
      session = Session()
      "OK {edition}"
    }
  }
}

// What becomes of a request while memory is short.
type WhenShort =
  | goes_ahead
  | refused     // It gets ERR full, and no commit depends on it.
  | leaves_gap  // It gets ERR full, and then COMMIT gets ERR incomplete until CONTINUE or ABORT.

// Even taking something back can need memory, to record how to undo that.
table when_short(request: Request) -> WhenShort {
  :command(:savepoint(_) | :rollback(_)) => :leaves_gap
  :command(:revise(_)) or :fit(_)        => :leaves_gap
  :command(:open(..) | :fetch(..))       => :refused
  :command(:release(_) | :close(_))      => :goes_ahead
  :command(:carry_on | :abort | :status) => :goes_ahead
  :query(_) or :commit(_)                => :goes_ahead
}

pub fn send_goodbye(socket: net.Conn, reason: listener.EndReason) {
  match reason {
    :full => _ = Net.write(socket, "ERR full\n")
    :draining | :idle | :too_long | :stopped(_) | :closed | :aborted => {}
  }
}
