#!/usr/bin/env python3
# Fills the memory of the built server. A request may then be refused, but no session may be lost.
import os, socket, subprocess, tempfile
from contextlib import contextmanager

PORT = int(os.environ["PORT"])
TOKEN = "token-for-this-test-only"


@contextmanager
def small_server():
    with tempfile.TemporaryDirectory(dir=".") as data:
        server = subprocess.Popen(
            [os.environ["PROGRAM"], "--listen", f"127.0.0.1:{PORT}", "--data", data],
            env={**os.environ, "TOKENS": f"ann:{TOKEN}", "STET_MEMORY": "200M"},
            stdout=subprocess.PIPE,
        )
        try:
            assert server.stdout.readline().startswith(b"listening")
            yield
        finally:
            server.kill()
            server.wait()


class Client:
    def __init__(self):
        self.socket = socket.create_connection(("127.0.0.1", PORT), timeout=300)
        self.replies = self.socket.makefile()
        assert self.ask(f"LOGIN {TOKEN}") == "OK ann"

    def ask(self, line):
        return self.ask_all([line])[0]

    def ask_all(self, lines):
        """Sends a thousand at a time, so that what's waiting to be read takes little memory."""
        replies = []
        for at in range(0, len(lines), 1000):
            batch = lines[at : at + 1000]
            self.socket.sendall("".join(f"{line}\n" for line in batch).encode())
            replies += [self.replies.readline().strip() for _ in batch]
        return replies


def line_of_sections(first, count):
    return [f"OBS s{i:031} M{i:031} M{i + 1:031} 1 1" for i in range(first, first + count)]


def drafts_fill_it():
    sessions, replies = [], []
    while "ERR full" not in replies:
        assert len(sessions) < 20
        client = Client()
        replies = client.ask_all(line_of_sections(0, 50_000))
        assert set(replies) <= {"OK", "ERR full"}
        sessions.append((client, replies.count("OK")))

    # They take 11 MB each, so several have to fit.
    assert len(sessions) > 5
    for client, count in sessions:
        assert client.ask("STATUS").startswith(f"OK observations={count} ")
        assert client.ask("ABORT") == "OK"

    assert set(client.ask_all(line_of_sections(0, 50_000))) == {"OK"}


with small_server():
    drafts_fill_it()
