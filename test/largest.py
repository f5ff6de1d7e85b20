#!/usr/bin/env python3
# Runs the largest networks that the limits allow through the built server, with other clients at
# work beside them, and reads the results back after a kill.
import random, threading
from concurrent.futures import ThreadPoolExecutor
from harness import Client, running_server

MAX_DRAFT = 100_000
MAX_NETWORK = 200_000
GRID_SIDE = 316  # The largest square grid whose sections are within that limit.
ROUGH_SECTIONS = MAX_DRAFT - 3  # With a hold and two more runs, they fill a draft.
SPURS = 30


class Surveyor(Client):
    def load(self, lines):
        threading.Thread(target=self.send, args=[lines], daemon=True).start()
        for line in lines:
            assert self.read_line() == "OK", line

    def listing(self, line):
        self.send([line])
        return [row.split() for row in self.read_listing()]

    def report(self, kind):
        size = int(self.ask(f"OPEN c {kind}").removeprefix("OK "))
        rows = []
        while page := self.listing("FETCH c 1000"):
            rows += page
        assert len(rows) == size
        return rows

    def publish(self, lines):
        self.load(lines)
        assert self.ask("FIT").startswith("OK")
        assert self.ask("COMMIT campaign").startswith("OK")


def name(prefix, number):
    return f"{prefix}{number:031}"


def in_drafts(lines):
    return [lines[at : at + MAX_DRAFT] for at in range(0, len(lines), MAX_DRAFT)]


def one_long_loop():
    """Each of 200,000 sections is 1 too high, apart from the last, which closes the loop."""
    client, size = Surveyor(), MAX_NETWORK
    sections = [
        f"OBS {name('s', i)} {name('L', i)} {name('L', (i + 1) % size)} {rise} 1000000"
        for i, rise in enumerate([6] * (size - 1) + [1 - 5 * (size - 1)])
    ]
    for draft in in_drafts(sections):
        client.publish(draft)

    client.load([f"FIX {name('L', 0)} 0"])
    assert f"markers={size} observations={size} untied=0 loops=1" in client.ask("FIT")
    [loop] = client.report("LOOPS")
    assert abs(int(loop[1])) == size and len(loop) == 5 + size
    assert [int(row[2]) for row in client.report("MOVES")] == [5 * i for i in range(size)]
    assert client.ask("COMMIT tied").startswith("OK")

    # Leaving out the only hold unties the whole loop, which is never published.
    assert f" untied={size} loops=1 " in client.ask(f"FIT WITHOUT {name('L', 0)}")
    assert client.ask("COMMIT released") == f"ERR already_fixed {name('L', 0)}"

    # A full draft of LOOSENs that overlap frees half of the loop, and 1,000 markers on each side.
    client.load([f"LOOSEN {name('L', i)} 1000" for i in range(MAX_DRAFT)])
    assert client.ask(f"LOOSEN {name('L', MAX_DRAFT)}") == "ERR draft_full"
    counts = f"markers={MAX_DRAFT + 2002} observations={MAX_DRAFT + 2001} untied=0 loops=2 "
    assert counts in client.ask("FIT LOCAL")
    assert client.ask("COMMIT same") == "ERR unchanged"

    client.load(["ABORT", f"OBS extra {name('L', 0)} {name('L', 1)} 5 1"])
    assert client.ask("FIT") == client.ask("FIT LOCAL") == "ERR too_large"
    assert client.ask(f"FIT WITHOUT {name('L', 0)}") == "ERR too_large"

    # The largest edition rewrites every marker and a full draft of observations.
    client.load(["ABORT"] + [f"EXCLUDE {name('s', i)}" for i in range(0, size, 2)])
    assert client.ask("FIX X 0") == "ERR draft_full"
    client.publish([])


def grid_with_a_blunder():
    """A mesh is the slowest shape that a survey can have. One reading in it is 5 cm out."""
    client, side, rng = Surveyor(), GRID_SIDE, random.Random(1)
    truth = [rng.randrange(3_000_000_000) for _ in range(side * side)]
    pairs = [(i - 1, i) for i in range(side * side) if i % side]
    pairs += [(i - side, i) for i in range(side, side * side)]
    blunder = 150_000
    lines = [f"FIX {name('G', 0)} {truth[0]}"]
    for k, (a, b) in enumerate(pairs):
        rise = truth[b] - truth[a] + (50_000 if k == blunder else 0)
        lines.append(f"OBS {name('g', k)} {name('G', a)} {name('G', b)} {rise} {300 + k % 700}")

    first, second = in_drafts(lines)
    client.publish(first)
    client.load(second)
    assert "failing=2 " in client.ask("FIT")
    assert client.report("SUSPECTS")[0][0] == name("g", blunder)
    assert len(client.report("LOOPS")) == (side - 1) ** 2
    assert len(client.report("RESIDUALS")) == len(pairs)

    client.load([f"EXCLUDE {name('g', blunder)}"])
    assert "failing=0 suspects=0 " in client.ask("FIT")
    assert [int(row[1]) for row in client.report("HEIGHTS")] == truth
    assert client.ask("COMMIT grid").startswith("OK")

    # A wrong hold at the far corner has no effect once it's left out.
    corner = name("G", side * side - 1)
    client.load([f"FIX {corner} {truth[-1] + 50_000}"])
    assert "failing=0 suspects=0 moves=0 " in client.ask(f"FIT WITHOUT {corner}")
    assert client.ask("COMMIT same") == "ERR unchanged"
    client.load(["ABORT"])

    # Putting the blunder back moves just the diamond of markers that's loosened around it.
    center = pairs[blunder][0]
    client.load([f"INCLUDE {name('g', blunder)}", f"LOOSEN {name('G', center)} 50"])
    assert client.ask("FIT LOCAL").startswith("OK")
    moved = [int(row[0][1:]) for row in client.report("MOVES")]
    assert max(abs(i // side - center // side) + abs(i % side - center % side) for i in moved) == 50
    assert client.ask("COMMIT local").startswith("OK")


def one_section_and_two_surveyors():
    """A section has 200,000 runs, and a colleague excludes the last of a full draft's inclusions."""
    client, colleague, rng = Surveyor(), Surveyor(), random.Random(2)
    runs = [(rng.randrange(1, 1000), name("r", i)) for i in range(MAX_NETWORK)]
    ends = [f"{name('R', 0)} {name('R', 1)}", f"{name('R', 1)} {name('R', 0)}"]
    for draft in in_drafts([f"OBS {id} {rng.choice(ends)} 0 {sigma}" for sigma, id in runs]):
        client.publish(draft)

    client.load([f"INCLUDE {id}" for _, id in runs[:MAX_DRAFT]])
    _, doubtful = runs.pop(MAX_DRAFT - 1)
    colleague.publish([f"EXCLUDE {doubtful}"])
    assert client.ask("FIT") == f"ERR conflict {doubtful}"

    client.load([f"DROP {doubtful}"])
    assert f"loops={len(runs) - 1} " in client.ask("FIT")
    ranked = [id for _, id in sorted(runs)]
    pairs = {frozenset(leg[1:] for leg in row[5:]) for row in client.report("LOOPS")}
    assert pairs == set(map(frozenset, zip(ranked, ranked[1:])))


def halves_beyond_a_rough_line():
    """The hardest heights to round. The most precise ring fails by 10 km a section, at the end of
    the roughest line, whose first two runs put every marker at a half."""
    client, size = Surveyor(), ROUGH_SECTIONS
    line = [f"OBS h{i} {name('H', i)} {name('H', i + 1)} 0 1000000" for i in range(size)]
    client.publish(line + ["FIX H 0"] + [f"OBS h.{i} H {name('H', 0)} {i} 1000000" for i in [0, 1]])

    ring = [name("H", size + i % size) for i in range(size + 1)]
    client.load([f"OBS k{i} {ring[i]} {ring[i + 1]} 9999999999 1" for i in range(size)])
    assert client.ask("FIT").startswith("OK")
    assert [int(row[1]) for row in client.report("HEIGHTS")] == [0] + [1] * (2 * size)


def many_at_one_marker():
    """Each client adds a spur to the same network, and fits again for as long as it's stale."""
    Surveyor().publish(["FIX hub 1000"])

    def add_spur(i):
        client = Surveyor()
        client.load([f"OBS spur{i} hub end{i} {i} 10"])
        for _ in range(100):
            assert client.ask("FIT").startswith("OK")
            reply = client.ask("COMMIT spur")
            if not reply.startswith("ERR stale"):
                return reply

    with ThreadPoolExecutor(SPURS) as pool:
        replies = set(pool.map(add_spur, range(SPURS)))
    assert len(replies) == SPURS and all(reply.startswith("OK") for reply in replies)


def campaign_sent_before_any_reading():
    """A simple client sends all of a campaign and then reads, even when each line is refused."""
    client = Surveyor()
    ids = [name("c", i) for i in range(MAX_DRAFT)]
    lines = [f"OBS {id} {name('C', 0)} {id} -10000000000 1000000" for id in ids]
    for replies in [["OK"] * MAX_DRAFT, [f"ERR duplicate {id}" for id in ids]]:
        client.send(lines, ending="\r\n")
        assert client.read_lines(len(lines)) == replies

    assert client.ask("STATUS").startswith(f"OK observations={MAX_DRAFT} ")


# How many markers each job publishes. They all run at once, on separate networks.
MARKERS_PUBLISHED = {
    one_long_loop: MAX_NETWORK,
    grid_with_a_blunder: GRID_SIDE * GRID_SIDE,
    one_section_and_two_surveyors: 2,  # The section's ends.
    halves_beyond_a_rough_line: 1 + (ROUGH_SECTIONS + 1),  # H and the line, but not the ring.
    many_at_one_marker: 1 + SPURS,  # The hub, and each spur's end.
    campaign_sent_before_any_reading: 0,
}


def read_back():
    client = Surveyor()
    rows = client.listing("MARKERS")
    while page := client.listing(f"MARKERS {rows[-1][0]}"):
        rows += page
    heights = {row[0]: row[1] for row in rows}
    assert len(rows) == len(heights) == sum(MARKERS_PUBLISHED.values())
    assert heights[name("L", 7)] == "none"
    assert all(heights[f"end{i}"] == str(1000 + i) for i in range(SPURS))


with running_server(), ThreadPoolExecutor() as pool:
    for job in [pool.submit(f) for f in MARKERS_PUBLISHED]:
        job.result()

# That server has been killed, and this one starts on its data.
with running_server() as server:
    read_back()
    server.terminate()
    assert server.wait(30) == 0
