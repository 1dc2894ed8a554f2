"""Helps the scripts here to forge large heaps, and to run the built program, $PROGRAM, on them."""
import os
import subprocess
from array import array

TIME_LIMIT = 60
SIZE = 32 << 20
USED, FREE = 1, 2


def run(exit_code, arguments):
    done = subprocess.run(
        [os.environ["PROGRAM"], *arguments.split()],
        capture_output=True, text=True, timeout=TIME_LIMIT,
    )
    assert done.returncode == exit_code, (arguments, done.returncode, done.stderr)
    return done.stdout


def spans(report, kind):
    row = next(line for line in report.splitlines() if line.startswith(kind + " "))
    return int(row.split()[1].replace(",", ""))


def examine_and_repair(options=""):
    report = run(1, f"examine damaged --repair repaired {options}")
    again = run(0, "examine repaired")
    assert spans(again, "fenced") == spans(report, "doubtful")
    assert all(spans(again, kind) == spans(report, kind) for kind in ["used", "free"])
    return report


def tag(start, size, state):
    seal = ((start * 0x9E3779B97F4A7C15 ^ (size | state)) * 0xD6E8FEB86659FD93) % 2**64 >> 40
    return seal << 40 | size | state


def examine_forged(blocks, link=None, options="", other_words=()):
    """Writes the tags of (start, size, state) blocks, and sets the links of each to link(start).

    Then it writes each (offset, word) of other_words.
    """
    words = array("Q", bytes(SIZE))
    words[0], words[1] = int.from_bytes(b"HEAPSNP1", "little"), SIZE
    for start, size, state in blocks:
        words[start // 8] = words[(start + size) // 8 - 1] = tag(start, size, state)
        if link:
            words[start // 8 + 1], words[start // 8 + 2] = link(start)
    for offset, word in other_words:
        words[offset // 8] = word
    with open("damaged", "wb") as file:
        words.tofile(file)
    return examine_and_repair(options)
