#!/usr/bin/env python3
"""Follows README.md's first run, with the test's own build and port."""
import os
import pathlib
import re
import subprocess

from harness import start, stop

README = pathlib.Path(__file__).parent.parent / "README.md"
SECTION = README.read_text().split("## A first run")[1].split("\n## ")[0]
STEPS = re.findall(r"```sh\n([^`]*)```\n```text\n([^`]*)```", SECTION)
assert len(STEPS) == 2


def fields(printed):
    without_times = re.sub(r"\d{4}-\d\d-\d\dT\d\d:\d\d:\d\dZ", "TIME", printed)
    return [line.split() for line in without_times.splitlines()]


server = start("data")
for command, shown in STEPS:
    command = command.replace("9125", os.environ["PORT"]).replace("tmp/main", '"$PROGRAM"')
    assert fields(subprocess.check_output(command, shell=True, text=True)) == fields(shown)
stop(server)
