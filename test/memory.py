#!/usr/bin/env python3
# Fills the memory of the built server. A request may then be refused, but no session may be lost.
import random, tempfile, time
from concurrent.futures import ThreadPoolExecutor
from contextlib import contextmanager
from harness import Client, running_server


@contextmanager
def small_server():
    with tempfile.TemporaryDirectory(dir=".") as data:
        with running_server("--data", data, STET_MEMORY="200M"):
            yield


def send_before_reading(client, lines):
    """The server has to take all of them promptly, though none of its replies is being read."""
    client.socket.settimeout(45)
    client.send(lines)


def send_then_read(client, lines):
    send_before_reading(client, lines)
    return client.read_lines(len(lines))


def line_of_sections(first, count, rise=1, sigma=1):
    numbers = range(first, first + count)
    return [f"OBS s{i:031} M{i:031} M{i + 1:031} {rise} {sigma}" for i in numbers]


def drafts_fill_it():
    sessions, replies = [], []
    while "ERR full" not in replies:
        assert len(sessions) < 20
        client = Client()
        replies = client.ask_all(line_of_sections(0, 50_000))
        assert set(replies) <= {"OK", "ERR full"}
        sessions.append((client, replies.count("OK")))

    # They take 11 MB each, so several have to fit.
    assert len(sessions) > 5
    for client, count in sessions:
        assert client.ask("STATUS").startswith(f"OK observations={count} ")
        assert client.ask("ABORT") == "OK"

    time.sleep(0.5)  # The server measures its memory every 10 ms or so.
    assert set(client.ask_all(line_of_sections(0, 50_000))) == {"OK"}


def fill_server():
    """Returns the sessions that hold the memory."""
    others = [Client()]
    while "ERR full" not in others[-1].ask_all(line_of_sections(0, 99_000)):
        others.append(Client())
    return others


def empty_server(others):
    assert all(other.ask("ABORT") == "OK" for other in others)
    time.sleep(1)


def a_gap_stops_a_commit():
    client, fitter = Client(), Client()
    assert client.ask_all(["FIX A 0", "OBS ab A B 1000 500"]) == ["OK", "OK"]
    assert fitter.ask_all(["FIX X 0", "SAVEPOINT s"]) == ["OK", "OK"]
    others = fill_server()
    assert client.ask_all(["CONTINUE", "OBS ab2 A B 3000 500"]) == ["OK", "ERR full"]
    assert fitter.ask("FIT") == "ERR full"

    empty_server(others)
    assert client.ask_all(["OBS bc B C 5 500", "FIT", "COMMIT x"])[2] == "ERR incomplete"
    assert fitter.ask_all(["ROLLBACK s", "COMMIT x"]) == ["OK", "ERR incomplete"]
    assert fitter.ask_all(["ABORT", "FIX X 0", "FIT", "COMMIT x"])[3] == "OK 1"
    replies = client.ask_all(["OBS ab2 A B 3000 500", "FIT", "CONTINUE", "COMMIT x", "HEIGHT B"])
    assert replies[2:] == ["OK", "OK 2", "OK 2000 fitted 2"]


def check_replies(client, lines, replies):
    """Each line has its reply, and the draft has its one hold and just what was accepted."""
    for line, reply in zip(lines, replies, strict=True):
        if line.startswith("HEIGHT"):
            assert reply == f"ERR no_such_marker {line.split()[1]}"
        else:
            assert reply in ["OK", "ERR full", "ERR draft_full"]
    counts = f"observations={replies.count('OK')} excluded=0 holds=1"
    assert client.ask("STATUS") == f"OK {counts} fitted=no"


def a_campaign_is_answered():
    client = Client()
    assert client.ask("FIX A 0") == "OK"
    others = fill_server()
    campaign = line_of_sections(0, 99_000, rise=1_000_000, sigma=500)
    replies = send_then_read(client, campaign)
    check_replies(client, campaign, replies)
    assert "ERR full" in replies and "ERR draft_full" not in replies

    # The runtime ends the largest sessions first, so those have to outlast it too.
    for other in others:
        assert all(reply.startswith(("OK", "ERR")) for reply in send_then_read(other, campaign))
    empty_server(others)


def largest_campaign(rng):
    """Returns just under 16 MiB of edits, with names of any one length, and a few queries."""
    width, lines, size = rng.randrange(5, 32), [], 0
    while size < (16 << 20) - 2000:
        i = len(lines)
        is_query = rng.randrange(1000) == 0
        lines.append(f"HEIGHT Q{i}" if is_query else f"OBS s{i:0{width}} A M{i:0{width}} 1 1")
        size += len(lines[-1]) + 1
    return lines


def the_largest_campaigns_are_answered():
    """Together they're more than the memory that's left."""
    clients, rng = [Client() for _ in range(5)], random.Random(3)
    assert all(client.ask("FIX A 0") == "OK" for client in clients)
    campaigns = [largest_campaign(rng) for _ in clients]
    others = fill_server()
    with ThreadPoolExecutor(len(clients)) as pool:
        replies = list(pool.map(send_then_read, clients, campaigns))
    for result in zip(clients, campaigns, replies):
        check_replies(*result)
    empty_server(others)


def a_campaign_waits_behind_listings():
    """Those replies are far larger than their requests, so the campaign has to be held."""
    client = Client()
    assert client.ask_all(line_of_sections(0, 2_000) + ["FIT", "COMMIT line"])[-1] == "OK 1"
    assert client.ask("FIX A 0") == "OK"
    others = fill_server()
    campaign = largest_campaign(random.Random(4))
    send_before_reading(client, ["MARKERS"] * 200 + campaign)
    listings = [client.read_listing() for _ in range(200)]
    assert all(listing == listings[0] and len(listing) == 1000 for listing in listings)
    check_replies(client, campaign, client.read_lines(len(campaign)))
    empty_server(others)


def paused_clients_leave_memory_alone():
    """What they've sent is as much as the whole server may use."""
    colleague, paused = Client(), [Client() for _ in range(12)]
    assert colleague.ask_all(line_of_sections(0, 2_000) + ["FIT", "COMMIT line"])[-1] == "OK 1"
    for client in paused:
        client.send(["MARKERS"] * (2 << 20))
    replies = colleague.ask_all(line_of_sections(2_000, 20_000) + ["FIT", "COMMIT more"])
    assert all(reply.startswith("OK") for reply in replies)
    assert all(client.read_line() == "OK 1000" for client in paused)


def some_work(rng, first):
    """Returns requests that take memory in one of the ways that a session can."""
    count = rng.randrange(5_000, 30_000)
    sections = line_of_sections(first, count)
    return rng.choice([
        sections,
        [f"FIX F{i:031} 0" for i in range(first, first + count)],
        ["SAVEPOINT s"] + sections + [f"EXCLUDE {line.split()[1]}" for line in sections],
        ["SAVEPOINT s"] + sections + [f"DROP {line.split()[1]}" for line in sections] + ["ROLLBACK s"],
        sections + ["FIT"] + [f"OPEN c{i} RESIDUALS" for i in range(16)],
        sections + ["FIT", "CONTINUE", "COMMIT campaign"],
    ])


def any_work_fills_it(seed):
    # Each of these can follow from a lack of memory, or from a limit on one session.
    refusals = {"full", "not_saved", "no_fit", "empty_draft", "no_such_observation", "not_in_draft"}
    refusals |= {"no_such_savepoint", "draft_full", "undo_full", "outcome_unknown"}
    rng, clients, seen = random.Random(seed), [Client() for _ in range(10)], set()
    for step in range(30):
        for reply in rng.choice(clients).ask_all(some_work(rng, step * 100_000)):
            assert reply.startswith("OK") or reply.split()[1] in refusals, (seed, step, reply)
            seen.add(reply)

    assert "ERR full" in seen
    assert all(client.ask("STATUS").startswith("OK") for client in clients)


cases = [drafts_fill_it, a_gap_stops_a_commit, a_campaign_is_answered]
cases += [the_largest_campaigns_are_answered, a_campaign_waits_behind_listings]
for case in cases + [paused_clients_leave_memory_alone]:
    with small_server():
        case()

# With 9, a fit needs all the memory that's left, and with 16, a commit runs out of it.
for seed in [0, 1, 9, 16]:
    with small_server():
        any_work_fills_it(seed)
