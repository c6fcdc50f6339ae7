#!/usr/bin/env python3
"""Backs up and restores a table with the very commands that README.md gives."""
import pathlib
import re
import shutil
import subprocess

from harness import kill, launch, listings, report_all, start, stop

README = pathlib.Path(__file__).parent.parent / "README.md"
SECTION = README.read_text().split("## Backing up and restoring")[1].split("\n## ")[0]
BACK_UP, RESTORE = re.findall(r"```sh\n(.*?)```", SECTION, re.DOTALL)


def succeeds(command):
    return subprocess.run(command, shell=True).returncode == 0


server = start("data")
for number in range(50):
    report_all([(f"D{number:02}", 1, 1, (1000, 0, 0))])
before = listings()
assert len(before[0]) == 50
kill(server)
stop(start("data"))

assert succeeds(BACK_UP)
archive = pathlib.Path("backup.tar.gz")
assert archive.stat().st_mode & 0o077 == 0
whole = archive.read_bytes()

shutil.rmtree("data")
assert not succeeds(BACK_UP) and archive.read_bytes() == whole

# An archive that's cut short leaves nothing for a collector to start on.
for size in [*range(0, len(whole), 97), len(whole) - 1]:
    archive.write_bytes(whole[:size])
    assert not succeeds(RESTORE), f"{size} of its {len(whole)} bytes were enough"
    assert launch("restored", DATA_THERE="1").wait(10) == 2
    shutil.rmtree("restoring")

archive.write_bytes(whole)
assert succeeds(RESTORE)
server = start("restored", DATA_THERE="1")
assert listings() == before
stop(server)

# After that clean stop, a journal that's cut short is refused. Its contents are followed by zeros.
journal = max(pathlib.Path("restored").glob("state.[01]"), key=lambda path: path.stat().st_size)
contents = journal.read_bytes().rstrip(b"\0")
journal.write_bytes(contents[: len(contents) // 2])
assert launch("restored").wait(10) == 4
