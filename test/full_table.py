#!/usr/bin/env python3
"""Fills the built collector's table over real sockets, kills it, and reads and lists every drive."""
import calendar
import os
import struct
import time

from harness import (
    ADDRESS, ask, client, header, kill, listed, query_ids, report, report_all, start, stop,
)

DRIVES = 100_000  # the default limit
EPOCHS = 100
LARGEST_DATAGRAM = 65_507
MOST = 2**64 - 1
FOLDER = "drives"


def fill():
    for sequence in range(EPOCHS + 1):
        report("worn", 1_000 - sequence, sequence, (MOST, MOST, MOST))
    ask("worn")

    report_all((f"SN-{number}", 1, 1, (number, 2, 3)) for number in range(1, DRIVES + 1))


def check():
    assert ask("worn", LARGEST_DATAGRAM) == ((MOST * EPOCHS,) * 3, [(MOST,) * 3] * EPOCHS)
    for number in range(1, DRIVES):
        assert ask(f"SN-{number}") == ((number, 2, 3), [(number, 2, 3)])
    assert ask(f"SN-{DRIVES}") == ((0, 0, 0), []), "one drive too many was let in"


def check_largest_page():
    query = (header(4, "") + struct.pack(">IB", next(query_ids), 1)).ljust(LARGEST_DATAGRAM, b"\0")
    client.sendto(query, ADDRESS)
    reply = client.recv(65_535)
    assert reply[:56] == header(5, "") + query[26:47] + struct.pack(">QB", DRIVES, 1)
    serials = [reply[at : at + 20].rstrip(b"\0").decode() for at in range(56, len(reply), 87)]
    assert serials == ["worn"] + [f"SN-{DRIVES - n}" for n in range(1, 752)]


def check_list():
    """Returns each drive's time, in seconds."""
    worn = f"worn\t{EPOCHS}\t" + f"{MOST * EPOCHS}\t" * 3 + f"{EPOCHS - 1}\tshut_out"
    others = [f"SN-{number}\t1\t{number}\t2\t3\t1\tok" for number in range(DRIVES - 1, 0, -1)]
    times = {}
    for order, lines, zone in ("bytes", others, "UTC0"), ("erases", sorted(others), "JST-9"):
        began = time.monotonic()
        printed = listed("--by", order, TZ=zone)
        assert time.monotonic() - began < 10
        rows = [line.rsplit("\t", 1) for line in printed]
        assert [wear for wear, _ in rows] == [worn] + lines
        for wear, shown in rows:
            assert times.setdefault(wear, shown) == shown, "the time zone changed a time"
    return [calendar.timegm(time.strptime(it, "%Y-%m-%dT%H:%M:%SZ")) for it in times.values()]


def check_folder():
    """The secret is saved with the table, so no other user may read it."""
    assert os.listdir(FOLDER) and not os.path.exists("data")
    for name in os.listdir(FOLDER):
        assert os.stat(os.path.join(FOLDER, name)).st_mode & 0o077 == 0, name


os.umask(0)
server = start(FOLDER)
first_second = int(time.time())
fill()
last_second = int(time.time())
times_before = check_list()
assert first_second <= min(times_before) and max(times_before) <= last_second
kill(server)

server = start(FOLDER)
client.sendto(b"\xff" * LARGEST_DATAGRAM, ADDRESS)
client.sendto(b"", ADDRESS)
check()
check_largest_page()
assert check_list() == times_before
stop(server)
check_folder()
