#!/usr/bin/env python3
# Pauses clients of the built server in real time, which the scenes only simulate.
#   PROGRAM=tmp/main PORT=7000 slow/pause.py [SECONDS]
import os, socket, subprocess, sys, tempfile, time

PORT = int(os.environ["PORT"])
TOKEN = "token-for-this-test-only"
ONE_HOLD = "OK observations=0 excluded=0 holds=1 fitted=no\n"


def start_session(lines, unanswered):
    connection = socket.create_connection(("127.0.0.1", PORT), timeout=30)
    replies = connection.makefile()
    for line in [f"LOGIN {TOKEN}"] + lines:
        connection.sendall(f"{line}\n".encode())
        assert replies.readline().startswith("OK")
    connection.sendall(unanswered)
    return connection, replies


def pause_and_resume(server, seconds):
    start_session([f"OBS s{i} M{i} M{i + 1} 1 1" for i in range(2_000)] + ["FIT", "COMMIT x"], b"")
    typist, typist_replies = start_session(["FIX Z 0"], b"STA")
    pager, pager_replies = start_session(["FIX Z 0"], b"MARKERS\n" * 400)
    still_paused = [start_session([], text) for text in [b"STA", b"MARKERS\n" * 400]]
    time.sleep(seconds)

    typist.sendall(b"TUS\n")
    assert typist_replies.readline() == ONE_HOLD
    for _ in range(400):
        assert pager_replies.readline() == "OK 1000\n"
        assert all(pager_replies.readline().startswith("M") for _ in range(1_000))
    pager.sendall(b"STATUS\n")
    assert pager_replies.readline() == ONE_HOLD

    server.terminate()
    assert server.wait(11) == 0
    for connection, _ in still_paused:
        connection.close()


with tempfile.TemporaryDirectory() as data:
    server = subprocess.Popen(
        [os.environ["PROGRAM"], "--listen", f"127.0.0.1:{PORT}", "--data", data],
        env={**os.environ, "TOKENS": f"ann:{TOKEN}"},
        stdout=subprocess.PIPE,
    )
    try:
        assert server.stdout.readline().startswith(b"listening")
        pause_and_resume(server, int(sys.argv[1]) if sys.argv[1:] else 75)
    finally:
        server.kill()
        server.wait()
