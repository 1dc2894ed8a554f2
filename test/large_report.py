#!/usr/bin/env python3
"""Runs the built program, $PROGRAM, with a large --report, and watches the folder meanwhile."""
import os
import subprocess
from pathlib import Path

from forging import TIME_LIMIT, run

run(0, "sample -o damaged --size 256M -d overrun --times 20000")
command = "examine damaged --map --explain --at 300"
printed = run(1, command).encode()

# Neither the umask nor the file that's replaced would keep anyone out.
os.umask(0)
os.mkdir("reports")
report = Path("reports/crash.txt")
report.write_text("old")
old_inode = report.stat().st_ino

seen = set()
with subprocess.Popen(
    ["timeout", str(TIME_LIMIT), os.environ["PROGRAM"], *command.split(), "--report", report]
) as examiner:
    while examiner.poll() is None:
        for entry in os.scandir("reports"):
            try:
                stat = entry.stat()
            except FileNotFoundError:
                continue  # It has just been renamed.
            seen.add((entry.name, stat.st_ino, stat.st_mode & 0o777, stat.st_size))

assert examiner.returncode == 1
for name, inode, mode, size in seen:
    if inode == old_inode:
        assert size == len("old")
    else:
        assert mode == 0o600, (name, oct(mode))
        assert name != report.name or size == len(printed), size

assert os.listdir("reports") == [report.name]
assert report.stat().st_mode & 0o777 == 0o600
assert report.read_bytes() == printed
