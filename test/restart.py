#!/usr/bin/env python3
"""A collector with little memory to spare goes on saving new wear after a stop or a kill."""
import pathlib

from harness import kill, listed, listings, report_all, start, stop

SERIALS = [f"SN{number:07}" for number in range(100_000)]


def without_times(lines):
    return [" ".join(line.split("\t")[:-1]) for line in lines]


for end in stop, kill:
    folder = end.__name__
    with open("log", "w") as log:
        server = start(folder, log, STET_MEMORY="64M")
        report_all((serial, 5, 1, (1000, 1, 0)) for serial in SERIALS)
        end(server)

        server = start(folder, log, STET_MEMORY="64M")
        report_all((serial, 5, 2, (70_000, 1, 0)) for serial in SERIALS)
        saved = without_times(listed("--at-least", "70000"))
        assert saved == [f"{it} 1 70000 1 0 2 ok" for it in SERIALS], f"{len(saved)} were saved"

        before = listings()
        for end_again in stop, kill:
            end_again(server)
            server = start(folder, log, STET_MEMORY="64M")
            assert listings() == before

        report_all([("SN0099999", 5, 3, (70_001, 1, 0))])
        assert without_times(listed("--top", "2")) == [
            "SN0099999 1 70001 1 0 3 ok",
            "SN0000000 1 70000 1 0 2 ok",
        ]
        stop(server)

    assert "memory is full" not in pathlib.Path("log").read_text()
