// Carries the requests and replies of a surveyor who has logged in.
//
// A draft is lost with its connection, so this does what the listener's own methods won't. It lets
// a client pause halfway through a line, and goes on reading while memory is short.
import io
import net
import tasks
import server/listener { Connection, EndReason }
import ./backlog { Backlog }
import ./inbox { Inbox }

const max_pause = 8h
const max_read_size = 64 << 10

// Nothing says when a backlog that's short of disk and memory has room again, so it's asked.
const room_check_interval = 1s

// Input goes from the listener's buffer, through the backlog if a reply is waiting, to the inbox.
pub type Wire { backlog: Backlog, inbox: Inbox = Inbox(), has_input_ended: Bool = false }

pub fn Wire.new(folder: Path) -> Wire { Wire { backlog: Backlog(folder) } }

pub fn Wire.read_line(edit self, edit connection: Connection) -> List<u8> {
  loop {
    if not tasks.yield_now() { fail EndReason.aborted }
    if @inbox.next_line() is some(line) { return line }
    @inbox.add(@next_input(edit connection))
  }
}

fn Wire.next_input(edit self, edit connection: Connection) -> List<u8> {
  waiting = @backlog.next() catch io.Error(failure) {
    Log.line("can't read a client's requests back: {failure}")
    fail EndReason.aborted
  }

  if not waiting.is_empty() { return waiting }

  // The listener never sees half of a line, so it takes a pause there for silence between requests.
  connection.idle_timeout = max_pause
  connection.mark_idle()
  connection.read_some(max_read_size)
}

// Sends a reply at once. It reads while it waits, for a client that is itself still sending.
pub fn Wire.send(edit self, edit connection: Connection, reply: [u8]) {
  var sent = 0, last_active = Clock.monotonic()
  loop {
    :sent(count) = Net.write_some(connection.socket, reply[sent..]) else fail EndReason.aborted
    sent += count
    if sent == reply.size { return }

    if @read_ahead(edit connection) or count > 0 {
      last_active = Clock.monotonic()
      if not tasks.yield_now() { fail EndReason.aborted }
    } else if Clock.monotonic() - last_active < max_pause {
      @wait_for_client(connection.socket)
    } else {
      fail EndReason.idle
    }
  }
}

fn Wire.room(self) -> Size {
  if @has_input_ended { 0 } else { @backlog.room() }
}

// Doesn't wait, and returns whether it has read anything.
fn Wire.read_ahead(edit self, edit connection: Connection) -> Bool {
  room = @room()
  var bytes = copy connection.buffered().first_items(room)
  connection.skip(bytes.size)
  if bytes.size < room {
    match Net.read_some(connection.socket, edit bytes, room - bytes.size) {
      :ok(_) => {}
      :closed => @has_input_ended = true
      :broken => fail EndReason.aborted
    }
  }

  @backlog.add(bytes)
  not bytes.is_empty()
}

// Waits for the client to read, or to send more.
fn Wire.wait_for_client(self, socket: net.ConnId) {
  to_read: List<net.ConnId> = if @room() > 0 { [socket] } else { [] }
  match tasks.limit_waits(room_check_interval, () => Net.wait_for_any(to_read, [socket])) {
    :ready(_) | :timed_out => {}
    :canceled | :malformed => fail EndReason.aborted
  }
}
