# Starts the built server and talks to it, for the scripts here and in slow/.
# They get the program's path in PROGRAM, and a free port in PORT.
import os, socket, subprocess, time
from contextlib import contextmanager

PORT = int(os.environ["PORT"])
TOKEN = "token-for-this-test-only"


@contextmanager
def running_server(*flags, **settings):
    """Gives the process once it's listening, and kills it at the end of the block."""
    server = subprocess.Popen(
        [os.environ["PROGRAM"], "--listen", f"127.0.0.1:{PORT}", *flags],
        env={**os.environ, "TOKENS": f"ann:{TOKEN}", **settings},
        stdout=subprocess.PIPE,
    )
    try:
        assert server.stdout.readline().startswith(b"listening")
        yield server
    finally:
        server.kill()
        server.wait()


class Client:
    """A session that's logged in. The timeout is for each read or write, in seconds."""

    def __init__(self, timeout=300):
        self.socket = socket.create_connection(("127.0.0.1", PORT), timeout)
        self.replies = self.socket.makefile()
        assert self.ask(f"LOGIN {TOKEN}") == "OK ann"

    def send(self, lines, ending="\n"):
        """Writes them all at once, and reads nothing."""
        self.socket.sendall("".join(f"{line}{ending}" for line in lines).encode())

    def read_line(self):
        line = self.replies.readline()
        assert line.endswith("\n"), "the server has closed the connection"
        return line[:-1]

    def read_lines(self, count):
        return [self.read_line() for _ in range(count)]

    def read_listing(self):
        return self.read_lines(int(self.read_line().removeprefix("OK ")))

    def ask(self, line):
        started = time.monotonic()
        self.send([line])
        reply = self.read_line()
        if time.monotonic() - started > 0.5:
            print(f"{time.monotonic() - started:.1f}s {line[:20]}: {reply}", flush=True)
        return reply

    def ask_all(self, lines):
        """Sends a thousand at a time, so that what's waiting to be read takes little memory."""
        replies = []
        for at in range(0, len(lines), 1000):
            batch = lines[at : at + 1000]
            self.send(batch)
            replies += self.read_lines(len(batch))
        return replies
