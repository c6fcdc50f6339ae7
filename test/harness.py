"""Runs the built collector, and talks to it over real sockets, for the scripts beside this file.

The test runner sets PROGRAM and PORT, and starts each script in an empty folder.
"""
import atexit
import itertools
import os
import socket
import struct
import subprocess

ADDRESS = ("127.0.0.1", int(os.environ["PORT"]))

client = socket.socket(socket.AF_INET, socket.SOCK_DGRAM)
client.settimeout(30)
query_ids = itertools.count()


def launch(folder, log=None, **settings):
    command = [os.environ["PROGRAM"], "--listen", "%s:%d" % ADDRESS, "--data", folder]
    env = {**os.environ, **settings}
    server = subprocess.Popen(command, stdout=subprocess.PIPE, stderr=log, env=env)
    atexit.register(server.kill)
    return server


def start(folder, log=None, **settings):
    server = launch(folder, log, **settings)
    assert server.stdout.readline().startswith(b"listening on")
    return server


def stop(server):
    server.terminate()
    assert server.wait(10) == 0


def kill(server):
    server.kill()
    server.wait()


def header(kind, serial):
    return struct.pack(">4sBB20s", b"WEAR", 1, kind, serial.encode())


def report(serial, power_ons, sequence, counters):
    client.sendto(header(1, serial) + struct.pack(">I4Q", power_ons, sequence, *counters), ADDRESS)


def ask(serial, size=130):
    """Returns the drive's lifetime totals and its listed epochs."""
    start_of_query = struct.pack(">IH", next(query_ids), 0)
    client.sendto((header(2, serial) + start_of_query).ljust(size, b"\0"), ADDRESS)
    reply = client.recv(65_535)
    assert reply[:32] == header(3, serial) + start_of_query and len(reply) <= size
    lifetime = tuple(int.from_bytes(reply[at : at + 16], "big") for at in (34, 50, 66))
    return lifetime, list(struct.iter_unpack(">3Q", reply[82:]))


def report_all(reports):
    """Sends each of `report`'s arguments, and returns once the collector has handled them all."""
    for sent, arguments in enumerate(reports, 1):
        report(*arguments)
        if sent % 100 == 0:
            ask("-")  # Waiting for a reply keeps the socket's buffer from overflowing.
    ask("-")


def listed(*options, **settings):
    """Returns the lines that `list` prints below its heading."""
    command = [os.environ["PROGRAM"], "list", "--from", "%s:%d" % ADDRESS, *options]
    printed = subprocess.check_output(command, text=True, env={**os.environ, **settings})
    return printed.splitlines()[1:]


def listings():
    return [listed("--by", order) for order in ("serial", "bytes", "erases", "blocks")]
