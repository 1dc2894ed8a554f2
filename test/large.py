#!/usr/bin/env python3
"""Runs the built program, $PROGRAM, on a large sample and on heaps that are built to be slow.

Each of the slow heaps has about a million blocks, so quadratic work would take far longer than the
time limit, which is itself a hundred times what a run should need.
"""
import filecmp
import os
from concurrent.futures import ThreadPoolExecutor
from contextlib import suppress

from forging import FREE, SIZE, USED, examine_and_repair, examine_forged, run, spans, tag


def modes_while_copying():
    """Returns every mode that's seen in the copy's folder, where it has another name at first."""
    os.mkdir("watched")
    modes = set()
    with ThreadPoolExecutor() as pool:
        copying = pool.submit(run, 0, "examine good --repair watched/copy")
        while not copying.done():
            for entry in os.scandir("watched"):
                with suppress(FileNotFoundError):
                    modes.add(entry.stat().st_mode & 0o777)
        copying.result()
    return modes | {os.stat("watched/copy").st_mode & 0o777}


os.umask(0o022)

# A large sample is copied exactly, and a damaged one loses little.
run(0, "sample -o good --size 256M")
whole = run(0, "examine good --repair copy")
assert filecmp.cmp("good", "copy", shallow=False)
kinds = "overrun underrun bit-flip half-free write-after-free unlisted still-listed lost-page"
run(0, "sample -o damaged --size 256M --times 100" + "".join(f" -d {k}" for k in kinds.split()))
report = examine_and_repair()
assert all(spans(report, kind) > 0.99 * spans(whole, kind) for kind in ["used", "free"])

# Nor does it lose any more once as many zeros again are added.
os.truncate("damaged", 512 << 20)
padded = examine_and_repair("--explain")
assert all(spans(padded, kind) == spans(report, kind) for kind in ["used", "free"])
assert spans(padded, "doubtful") == spans(report, "doubtful") + 1

# Nobody else can read the copy even while it's being written.
assert modes_while_copying() == {0o600}

# A break after every third block. Some of these chains straddle the parts of the parallel search.
starts = range(256, SIZE - 112, 112)
report = examine_forged((start + 32 * i, 32, USED) for start in starts for i in range(3))
assert spans(report, "used") == 3 * len(starts) and spans(report, "doubtful") == len(starts)

# Each block lies inside the one before. They're all weighed, even if they're too short to believe.
nest = [(at, SIZE + 256 - 2 * at, USED) for at in range(272, SIZE // 2, 16)]
assert spans(examine_forged(nest, options="--min-chain 1"), "used") == 1
assert spans(examine_forged(nest), "used") == 0

# Each block crosses all the others.
crossing = [(at, SIZE // 2, USED) for at in range(272, SIZE // 2, 16)]
for options in ["--min-chain 1", ""]:
    assert spans(examine_forged(crossing, options=options), "used") == 0

# Every link loops back to its own block, or else leaps to the last block.
for link in [lambda start: (start, start), lambda start: (SIZE - 32, SIZE - 32)]:
    all_free = ((at, 32, FREE) for at in range(256, SIZE, 32))
    assert spans(examine_forged(all_free, link), "free") == 0


# A list runs through every used block, and each free block between them has a lone link into it.
# Only the first free block is linked back to.
def run_of_used(start):
    if start % 64 == 0:
        return start + 32, 0
    return start + 64, max(start - 64, 256)


by_turns = ((at, 32, USED if at % 64 else FREE) for at in range(256, SIZE, 32))
assert spans(examine_forged(by_turns, run_of_used), "used") == 0

# The middle half of the heap is one free list. Every lone head before it covers all of that, and so
# does every lone foot after it.
middle = range(SIZE // 4, SIZE * 3 // 4, 32)


def along_middle(start):
    return [at if at in middle else 16 for at in [start + 32, start - 32]]


heads = [(at, tag(at, middle.stop - at, USED)) for at in range(272, middle.start, 16)]
feet = [
    (end - 8, tag(middle.start, end - middle.start, USED))
    for end in range(middle.stop + 16, SIZE, 16)
]
for lone_tags, free_count in [([], len(middle)), (heads, 0), (feet, 0)]:
    report = examine_forged(((at, 32, FREE) for at in middle), along_middle, other_words=lone_tags)
    assert spans(report, "free") == free_count
    assert report.count("a tag in a doubtful span says used") == len(middle) - free_count
