// Signing in, bad lines, clients that pause or send before they read, and shutting down.
import net
import random
import runtime
import tasks
import server/scenarios {
  checkpoint, close, DiskFault, send_sigterm, set_disk_fault, wait, write_bytes,
}
import ../main { log_in, publish, send, send_all, with_edition, with_server }
import ./samples { spur, triangle, wrong_hold }

with scenarios

// ## Signing in, and bad lines

test "a connection that doesn't begin with a valid token is closed" {
  with_server(() => {
    stranger = write_bytes("stranger", "HEIGHT A\nHEIGHT B\n", 1s)
    expect stranger.bytes() == "ERR login_required\n" and stranger.is_closed()

    guesser = write_bytes("guesser", "LOGIN token-that-cy-uses\nHEIGHT A\n", 1s)
    expect guesser.bytes() == "ERR bad_token\n" and guesser.is_closed()
  })
}

test "a stranger has a minute, whether it's silent or sends a byte now and then" {
  with_server(() => {
    bytes = each("", "L")
    for _ in 0..5 { expect not write_bytes("stranger", bytes, 11s).is_closed() }
    expect write_bytes("stranger", bytes, 11s).is_closed()
  })
}

test "a session outlasts a bad line and a long pause" {
  with_server(() => {
    log_in("ann")
    expect send("ann", "HEIGHT A B") == "ERR bad_arguments"
    expect send("ann", "DEPTH A") == "ERR unknown_command"
    expect send("ann", "x".repeat(5_000)) == "ERR line_too_long"
    wait(2h, jumps: 2)
    expect send("ann", "HEIGHT A") == "ERR no_such_marker A"
  })
}

test "a command in small letters is unknown, and so is a second LOGIN" {
  with_edition(wrong_hold, () => {
    expect send("ann", "status") == "ERR unknown_command"
    expect send("ann", "LOGIN token-that-bo-uses") == "ERR unknown_command"
    expect publish("ann", spur) == "OK 2"
    expect send("ann", "EDITION").ends_with("Z ann")
  })
}

// ## Clients on a bare socket
// They can send half a line, or leave their replies unread.

// Unlike `send`, this reads nothing, so it waits for as long as the server does.
fn put(socket: net.Conn, text: Str) { expect Net.write(socket, text) is :sent }

// Reads for as long as anything arrives.
fn replies_on(socket: net.Conn) -> Text {
  var bytes = List<u8>()
  while tasks.limit_waits(1s, () => Net.read(socket, edit bytes, 1 << 20)) is :ok(_) {}
  bytes.utf8_lossy()
}

// Logs Bo in on a bare socket, and puts one hold in that session's draft.
fn open_session() -> net.Conn {
  socket = net.connect("127.0.0.1", 8090)
  put(socket, "LOGIN token-that-bo-uses\nFIX Z 0\n")
  expect replies_on(socket) == "OK bo\nOK\n"
  socket
}

const one_hold = "OK observations=0 excluded=0 holds=1 fitted=no\n"

// The longer it is, the longer the reply to MARKERS.
fn line_of(sections: Size) -> List<Text> {
  List.filled_by(sections, i => "OBS s{i} M{i} M{i + 1} 1 1")
}

// Returns requests that leave the draft as it is, each with its line ending and its reply.
fn harmless_requests() -> List<(Text, Text)> {
  [
    ("STATUS\n", one_hold),
    ("FIX Z 0\r\n", "OK\n"),
    ("\n", "ERR unknown_command\n"),
    ("MARKERS\n".repeat(20), "{send("ann", "MARKERS")}\n".repeat(20)),
    ("{"STATUS".pad_end(1_024)}\n", one_hold),
    ("{"STATUS".pad_end(1_024)}\r\n", one_hold),
    ("{"STATUS".pad_end(1_025)}\n", "ERR line_too_long\n"),
    ("{"STATUS".pad_end(1_024)}\r \n", "ERR line_too_long\n"),
    ("{"x".repeat(5_000)}\n", "ERR line_too_long\n"),
  ]
}

// Each is sent before a pause: nothing, half a line, and requests whose replies back up.
fn each_pause() -> Text { each("", "STA", "MARKERS\n".repeat(400)) }

// ## Pauses

test "a draft outlasts a pause halfway through a line" {
  with_edition(line_of(1), () => {
    socket = open_session()
    put(socket, "STA")
    wait(75s)
    put(socket, "TUS\n")
    expect replies_on(socket) == one_hold
  })
}

test "a draft outlasts a pause with replies unread" {
  with_edition(line_of(2_000), () => {
    socket = open_session()
    listing = send("ann", "MARKERS")
    expect listing.starts_with("OK 1000\n")
    put(socket, "MARKERS\n".repeat(400))
    wait(75s)
    put(socket, "STATUS\n")
    expect replies_on(socket) == "{listing}\n".repeat(400) + one_hold
  })
}

test "no pause of under eight hours changes a reply, wherever it comes" (seed: u32) {
  set_time_limit(120s)
  with_edition(line_of(250), () => {
    socket = open_session()
    requests = harmless_requests()
    var rng = random.new(seed), unsent = "", expected = "", replies = ""
    for _ in 0..8 {
      (request, reply) = requests[rng.below(requests.size)]
      unsent.add(request)
      expected.add(reply)

      size = 1 + rng.below(unsent.size)
      put(socket, unsent[..size])
      unsent = copy unsent[size..]
      wait([0s, 61s, 8h - 1m][rng.below(3)], jumps: 2)
      expect send("other", "LOGIN token-that-ann-uses\nHEIGHT M1") == "OK ann\nOK none untied 1"
      close("other")
      replies.add(replies_on(socket))
    }

    put(socket, "{unsent}STATUS\n")
    expect replies + replies_on(socket) == expected + one_hold
  })
}

test "a pause of eight hours ends a session" {
  with_edition(line_of(250), () => {
    socket = open_session()
    put(socket, each_pause())
    wait(8h + 5m, jumps: 2)
    _ = replies_on(socket)
    expect tasks.limit_waits(1s, () => Net.wait_for_close(socket)) is :closed
  })
}

// ## Sending before reading

test "a campaign that's sent before any reading is answered in order" (seed: u32) {
  set_time_limit(120s)
  (is_short, disk) = each<(Bool, DiskFault)>((true, :ok), (false, :ok), (false, :full))
  with_edition(line_of(250), () => {
    socket = open_session()
    requests = harmless_requests()
    var rng = random.new(seed), sent = "", expected = ""
    for _ in 0..8 {
      edits = 2_000 + rng.below(2_000)
      (request, reply) = requests[rng.below(requests.size)]
      sent.add("FIX Z {"0".repeat(1 + rng.below(80))}\n".repeat(edits) + request)
      expected.add("OK\n".repeat(edits) + reply)
    }

    set_disk_fault(disk)
    runtime.simulate_memory_shortage(is_short)
    tasks.limit_waits(1s, () => put(socket, sent))
    replies = replies_on(socket)
    runtime.simulate_memory_shortage(false)
    expect replies == if is_short { expected.replace("OK\n", "ERR full\n") } else { expected }
    put(socket, "STATUS\n")
    expect replies_on(socket) == one_hold
  })
}

test "with neither disk nor memory to spare, a campaign waits for them, and the draft is kept" {
  with_edition(line_of(250), () => {
    socket = open_session()
    (listings, edits) = ("MARKERS\n".repeat(400), "FIX Z 0\n".repeat(50_000))
    set_disk_fault(:full)
    runtime.simulate_memory_shortage(true)
    since = checkpoint()
    _ = tasks.all(
      () => put(socket, "{listings}{edits}STATUS\n"),
      () => {
        wait(20s)
        runtime.simulate_memory_shortage(false)
      },
    )

    expect 20_000 <= checkpoint().at - since.at <= 22_000
    expect replies_on(socket).ends_with("OK\n".repeat(50_000) + one_hold)
  })
}

test "a client that has finished sending still gets every reply" {
  with_edition(line_of(250), () => {
    socket = open_session()
    listing = send("ann", "MARKERS")
    put(socket, "MARKERS\n".repeat(400) + "STATUS\nSTA")
    Net.shutdown(socket)
    wait(75s)
    expect replies_on(socket) == "{listing}\n".repeat(400) + one_hold
    expect tasks.limit_waits(1s, () => Net.wait_for_close(socket)) is :closed
  })
}

test "a reply isn't held back by a slow request that was sent behind it" {
  with_server(() => {
    log_in("ann")
    send_all("ann", triangle)
    _ = send("ann", "FIT")
    set_disk_fault(:slow(2s))

    // The first reply ends the wait, while the second commit still has its sync to go.
    replies = send("ann", "COMMIT first\nFIX X 1\nFIT\nCOMMIT second").lines()
    expect replies.size == 3 and replies[0] == "OK 1"
    expect send("ann", "STATUS").starts_with("OK 2\n")
  })
}

// ## Shutting down

test "a shutdown doesn't wait for an idle client" {
  with_server(() => {
    log_in("ann")
    since = checkpoint()
    send_sigterm()
    expect since.exit_codes() == [0]
    elapsed_ms = checkpoint().at - since.at
    expect elapsed_ms < 1000
  })
}

test "a paused client doesn't keep the server from stopping" {
  with_edition(line_of(250), () => {
    socket = open_session()
    put(socket, each_pause())
    wait(30s)
    since = checkpoint()
    send_sigterm()
    expect since.exit_codes() == [0] and checkpoint().at - since.at <= 10_000
  })
}

test "a shutdown answers the requests that have arrived, even behind a slow commit" {
  with_edition(line_of(1), () => {
    socket = open_session()
    set_disk_fault(:slow(2s))
    put(socket, "FIT\nCOMMIT z\nSTATUS\n")
    wait(1s)
    since = checkpoint()
    send_sigterm()
    expect since.exit_codes() == [0]
    expect replies_on(socket).ends_with("\nOK 2\nOK observations=0 excluded=0 holds=0 fitted=no\n")
  })
}
