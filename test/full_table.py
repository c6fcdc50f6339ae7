#!/usr/bin/env python3
"""Fills the built collector's table over real sockets, kills it, and reads and lists every drive.

The test runner sets PROGRAM and PORT, and starts this in an empty folder.
"""
import calendar
import itertools
import os
import socket
import struct
import subprocess
import time

DRIVES = 100_000  # the default limit
EPOCHS = 100
LARGEST_DATAGRAM = 65_507
MOST = 2**64 - 1
FOLDER = "drives"
ADDRESS = ("127.0.0.1", int(os.environ["PORT"]))

client = socket.socket(socket.AF_INET, socket.SOCK_DGRAM)
client.settimeout(30)
query_ids = itertools.count()


def start():
    command = [os.environ["PROGRAM"], "--listen", "%s:%d" % ADDRESS, "--data", FOLDER]
    server = subprocess.Popen(command, stdout=subprocess.PIPE)
    assert server.stdout.readline().startswith(b"listening on")
    return server


def header(kind, serial):
    return struct.pack(">4sBB20s", b"WEAR", 1, kind, serial.encode())


def report(serial, power_ons, sequence, counters):
    client.sendto(header(1, serial) + struct.pack(">I4Q", power_ons, sequence, *counters), ADDRESS)


def ask(serial, size=130):
    """Returns the drive's lifetime totals and its listed epochs."""
    start_of_query = struct.pack(">IH", next(query_ids), 0)
    client.sendto((header(2, serial) + start_of_query).ljust(size, b"\0"), ADDRESS)
    reply = client.recv(65_535)
    assert reply[:32] == header(3, serial) + start_of_query and len(reply) <= size
    lifetime = tuple(int.from_bytes(reply[at : at + 16], "big") for at in (34, 50, 66))
    return lifetime, list(struct.iter_unpack(">3Q", reply[82:]))


def fill():
    for sequence in range(EPOCHS + 1):
        report("worn", 1_000 - sequence, sequence, (MOST, MOST, MOST))
    ask("worn")

    for number in range(1, DRIVES + 1):
        report(f"SN-{number}", 1, 1, (number, 2, 3))
        if number % 100 == 0:
            ask("worn")  # Waiting for a reply keeps the socket's buffer from overflowing.


def check():
    assert ask("worn", LARGEST_DATAGRAM) == ((MOST * EPOCHS,) * 3, [(MOST,) * 3] * EPOCHS)
    for number in range(1, DRIVES):
        assert ask(f"SN-{number}") == ((number, 2, 3), [(number, 2, 3)])
    assert ask(f"SN-{DRIVES}") == ((0, 0, 0), []), "one drive too many was let in"


def check_largest_page():
    query = (header(4, "") + struct.pack(">IB", next(query_ids), 1)).ljust(LARGEST_DATAGRAM, b"\0")
    client.sendto(query, ADDRESS)
    reply = client.recv(65_535)
    assert reply[:56] == header(5, "") + query[26:47] + struct.pack(">QB", DRIVES, 1)
    serials = [reply[at : at + 20].rstrip(b"\0").decode() for at in range(56, len(reply), 87)]
    assert serials == ["worn"] + [f"SN-{DRIVES - n}" for n in range(1, 752)]


def check_list():
    """Returns each drive's time, in seconds."""
    worn = f"worn\t{EPOCHS}\t" + f"{MOST * EPOCHS}\t" * 3 + f"{EPOCHS - 1}\tshut_out"
    others = [f"SN-{number}\t1\t{number}\t2\t3\t1\tok" for number in range(DRIVES - 1, 0, -1)]
    times = {}
    for order, lines, zone in ("bytes", others, "UTC0"), ("erases", sorted(others), "JST-9"):
        command = [os.environ["PROGRAM"], "list", "--from", "%s:%d" % ADDRESS, "--by", order]
        began = time.monotonic()
        printed = subprocess.check_output(command, text=True, env={**os.environ, "TZ": zone})
        assert time.monotonic() - began < 10
        rows = [line.rsplit("\t", 1) for line in printed.splitlines()[1:]]
        assert [wear for wear, _ in rows] == [worn] + lines
        for wear, shown in rows:
            assert times.setdefault(wear, shown) == shown, "the time zone changed a time"
    return [calendar.timegm(time.strptime(it, "%Y-%m-%dT%H:%M:%SZ")) for it in times.values()]


def check_folder():
    """The secret is saved with the table, so no other user may read it."""
    assert os.listdir(FOLDER) and not os.path.exists("data")
    for name in os.listdir(FOLDER):
        assert os.stat(os.path.join(FOLDER, name)).st_mode & 0o077 == 0, name


os.umask(0)
server = start()
try:
    first_second = int(time.time())
    fill()
    last_second = int(time.time())
    times_before = check_list()
    assert first_second <= min(times_before) and max(times_before) <= last_second
    server.kill()
    server.wait()

    server = start()
    client.sendto(b"\xff" * LARGEST_DATAGRAM, ADDRESS)
    client.sendto(b"", ADDRESS)
    check()
    check_largest_page()
    assert check_list() == times_before
    server.terminate()
    assert server.wait(10) == 0
    check_folder()
finally:
    server.kill()
