#!/usr/bin/env python3
"""A restart costs no memory, at once or as wear and drives are added, whatever the fleet is like.

Each fleet is sent to a collector that runs throughout, and to one that's restarted after its first
round. What the first one takes is the measure for the second.
"""
import pathlib
import random
import re
import shutil
import time
from subprocess import DEVNULL

from harness import kill, listings, report_all, start, stop

ALLOWANCE = 1.05
SECONDS_TO_FREE = 2  # Pages that were freed stay with an idle process for a while.

# The order that drives report in, their wear, the share that join later, and how the run ends.
FLEETS = [
    ("in order", "alike", 0.02, stop),
    ("in order", "varied", 0, kill),
    ("shuffled", "alike", 0, kill),
    ("shuffled", "varied", 0.05, stop),
]


def draw_rounds(rng, arrival, wear, share_joining):
    """Returns a fleet's first reports, and later ones that add a little wear."""

    def draw_counters(most):
        return [most if wear == "alike" else rng.randrange(most) for _ in range(3)]

    digits = rng.randint(6, 18)
    serials = [f"SN{number:0{digits}}" for number in range(rng.randint(50_000, 100_000))]
    if arrival == "shuffled":
        rng.shuffle(serials)

    first, later = [], []
    for serial in serials:
        counters = draw_counters(10**6)
        if rng.random() >= share_joining:
            [epochs] = rng.choices([1, 2, 100], weights=[900, 99, 1])
            first += [(serial, epochs - epoch, epoch, counters) for epoch in range(epochs)]
        later.append((serial, 1, 100, [sum(pair) for pair in zip(counters, draw_counters(1000))]))
    return first, later


def resident_kb(server):
    status = pathlib.Path(f"/proc/{server.pid}/status").read_text()
    return int(re.search(r"VmRSS:\s*(\d+)", status)[1])


def kb_with_no_restart(rounds):
    server = start("steady", DEVNULL)
    measures = []
    for reports in rounds:
        report_all(reports)
        time.sleep(SECONDS_TO_FREE)
        measures.append(resident_kb(server))
    kill(server)
    shutil.rmtree("steady")
    return measures


def check_memory(server, measure):
    deadline = time.monotonic() + 2 * SECONDS_TO_FREE
    while (taken := resident_kb(server)) > ALLOWANCE * measure:
        assert time.monotonic() < deadline, f"it takes {taken} KB, but {measure} with no restart"
        time.sleep(0.1)


for seed, (arrival, wear, share_joining, end) in enumerate(FLEETS):
    print(f"{arrival}, {wear}")
    first, later = draw_rounds(random.Random(seed), arrival, wear, share_joining)
    after_first, after_later = kb_with_no_restart([first, later])

    server = start("restarted", DEVNULL)
    report_all(first)
    before = listings()
    end(server)

    server = start("restarted", DEVNULL)
    check_memory(server, after_first)
    assert listings() == before
    report_all(later)
    check_memory(server, after_later)
    kill(server)
    shutil.rmtree("restarted")
