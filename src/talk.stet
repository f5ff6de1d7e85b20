// Handles one connection: it reads each line, carries it out, and sends the reply.
import net
import tasks
import server/auth_throttle
import server/config
import server/listener
import server/saved_state
import server/slots
import ./inbox { Inbox, max_line_size }
import ./memory
import ./proposal
import ./protocol { Request }
import ./publishing
import ./queries
import ./refusal { Refusal }
import ./reports
import ./session { Session }
import ./state { database }

// How much a client may send before it reads its replies. A full draft's lines take under 13 MB.
const max_sent_ahead = 16 << 20

// A session's work is lost when it ends, so a surveyor who has logged in may pause for a long time.
const max_pause = 8h

pub const options: listener.Options = listener.Options {
  limits: tasks.Limits { cpu: :per_slice(2m) },  // The largest edition takes seconds to write.
  request_read_timeout: 60s,                     // This only limits a stranger's first line.
  shutdown_timeout: 10s,
}

pub fn handle_connection(edit connection: listener.Connection, tokens: config.Tokens) {
  // A request can only get to the store through `respond`.
  claim never uses saved_state.Store except [respond]

  // A stranger may be speaking another protocol, so its later lines mustn't be read as commands.
  surveyor = log_in(edit connection, tokens) catch Refusal(refusal) {
    return connection.send("{refusal.reply()}\n")
  }

  connection.send("OK {surveyor}\n")
  connection.idle_timeout = max_pause
  connection.write_timeout = max_pause
  var session = Session(), received = Inbox()
  loop {
    reply = respond(
      edit session,
      surveyor,
      read_request(edit connection, edit received),
    ) catch Refusal(refusal) {
      refusal.reply()
    }

    // A plain `send` would hold the reply back behind a later FIT, and would wait for a client that
    // is itself still sending.
    connection.send_while_reading("{reply}\n", max_sent_ahead)
  }
}

// Returns the surveyor's name.
fn log_in(edit connection: listener.Connection, tokens: config.Tokens) -> Text {
  token = protocol.parse_login(read_first_line(edit connection)) else fail Refusal(:login_required)
  match auth_throttle.verify_token_text(connection.socket, token, tokens) {
    :valid(surveyor) => surveyor
    :invalid => fail Refusal(:bad_token)
    :try_later => fail Refusal(:busy)
  }
}

fn read_first_line(edit connection: listener.Connection) -> List<u8> {
  connection.mark_idle()  // A shutdown doesn't wait for a connection that is between requests.
  connection.read_line(max_line_size) catch :too_long {
    connection.skip_line()
    fail Refusal(:line_too_long)
  }
}

// The listener never sees half of a line, so it takes a pause there for silence between requests.
fn read_request(edit connection: listener.Connection, edit received: Inbox) -> List<u8> {
  loop {
    if not tasks.yield_now() { fail listener.EndReason.aborted }
    if received.next_line() is some(line) { return line }
    connection.mark_idle()
    received.add(connection.read_some(64 << 10))
  }
}

// **Nobody sees a draft until it's committed.** A session belongs to one connection, and the store
// is the only one of these ports that carries data between them. `Slots` only says when a fit may
// run.
fn respond(edit session: Session, surveyor: Str, line: [u8]) -> Text
    uses saved_state.Store, slots.Slots, tasks, Clock, Log, Random {
  claim never uses saved_state.Store except [saved_state.Database.state, publishing.commit]

  // Only a COMMIT writes to it, and what it commits is this session's draft as it is now.
  claim before publishing.commit(fitted, _, _) {
    protocol.parse(line) returns :commit(_) and fitted.changes == (old session).draft.changes
  }

  // **No fit changes the draft,** so a hold that one leaves out is still there for the next.
  claim if protocol.parse(line) returns :fit(_) { identical(session.draft, (old session).draft) }

  // **Once work is refused for memory, nothing is published until CONTINUE or ABORT.**
  claim if fails Refusal { reason: :full, .. }
      and protocol.parse(line) returns :fit(_)
        | :command(:revise(_) | :savepoint(_) | :rollback(_)) {
    session.is_incomplete
  }

  claim if (old session).is_incomplete {
    publishing.commit never called
      and (session.is_incomplete or protocol.parse(line) returns :command(:carry_on | :abort))
  }

  request = protocol.parse(line)
  carry_out(edit session, surveyor, request) catch Refusal(refusal) {
    if refusal.reason is :full and request.is_work() { session.mark_incomplete() }
    fail refusal
  }
}

fn carry_out(edit session: Session, surveyor: Str, request: Request) -> Text {
  match request {
    :query(query) => queries.answer(database.state(), query)
    :command(command) => {
      if command.needs_memory() and memory.spare_bytes() == 0 { fail Refusal(:full) }
      session.run(database.state(), command)
    }
    :fit(method) => {
      calculated = proposal.calculate(session.draft.changes, method)
      session.adopt(calculated)
      "OK {reports.summary(calculated.fit)}"
    }
    :commit(title) => {
      if session.is_incomplete { fail Refusal(:incomplete) }
      fitted = session.current_proposal() else fail Refusal(:no_fit)
      edition = publishing.commit(fitted, title, surveyor)
      session = Session()
      "OK {edition}"
    }
  }
}

pub fn send_goodbye(socket: net.Conn, reason: listener.EndReason) {
  match reason {
    :full => _ = Net.write(socket, "ERR full\n")
    :draining | :idle | :too_long | :stopped(_) | :closed | :aborted => {}
  }
}
