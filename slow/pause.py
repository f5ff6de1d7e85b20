#!/usr/bin/env python3
# Pauses clients of the built server in real time, which the scenes only simulate.
#   PROGRAM=tmp/main PORT=7000 slow/pause.py [SECONDS]
import pathlib, sys, tempfile, time

sys.path.insert(0, str(pathlib.Path(__file__).resolve().parent.parent / "test"))
from harness import Client, running_server

ONE_HOLD = "OK observations=0 excluded=0 holds=1 fitted=no"


def start_session(lines, unanswered):
    client = Client(timeout=30)
    assert all(reply.startswith("OK") for reply in client.ask_all(lines))
    client.socket.sendall(unanswered)
    return client


def pause_and_resume(server, seconds):
    start_session([f"OBS s{i} M{i} M{i + 1} 1 1" for i in range(2_000)] + ["FIT", "COMMIT x"], b"")
    typist = start_session(["FIX Z 0"], b"STA")
    pager = start_session(["FIX Z 0"], b"MARKERS\n" * 400)
    still_paused = [start_session([], text) for text in [b"STA", b"MARKERS\n" * 400]]
    time.sleep(seconds)

    assert typist.ask("TUS") == ONE_HOLD
    for _ in range(400):
        rows = pager.read_listing()
        assert len(rows) == 1_000 and all(row.startswith("M") for row in rows)
    assert pager.ask("STATUS") == ONE_HOLD

    server.terminate()
    assert server.wait(11) == 0
    for client in still_paused:
        client.socket.close()


with tempfile.TemporaryDirectory() as data, running_server("--data", data) as server:
    pause_and_resume(server, int(sys.argv[1]) if sys.argv[1:] else 75)
