#!/usr/bin/env python3
"""Runs the built program, $PROGRAM, with --explain and --at on heaps that are built to be slow.

As in large.py, quadratic work would take far longer than the time limit.
"""
from forging import SIZE, USED, examine_forged, tag

# A break after every third block makes many small spans.
starts = range(256, SIZE - 112, 112)
threes = ((start + 32 * i, 32, USED) for start in starts for i in range(3))
assert examine_forged(threes, options="--explain").count("  unknown\n") == len(starts)

# Every block has lost its head, so each piece is found by its foot, and has a scar. Then comes the
# mirror image, after a gap that stops the walk from the start. Many offsets lie in that one span.
starts = range(288, SIZE, 32)
offsets = "".join(f" --at {at}" for at in starts[::50])
feet = [(at + 24, tag(at, 32, USED)) for at in [256, *starts]]
heads = [(at, tag(at, 32, USED)) for at in starts]
for lone_tags, words in [(feet, "used, by its foot"), (heads, "used, by its head")]:
    report = examine_forged([], options="--explain" + offsets, other_words=lone_tags)
    assert report.count(f"  {words}\n") == report.count("\n    scar ") == len(lone_tags)
    assert report.count(f"doubtful ({words})") == len(starts[::50])

# A million lone tags lay claim to the same start, or to the same end, and the largest block wins.
feet = [(end - 8, tag(256, end - 256, USED)) for end in starts]
heads = [(at, tag(at, SIZE - at, USED)) for at in starts]
for lone_tags, piece in [
    (feet, f"0x00000100..{SIZE - 32:#010x}  used, by its foot"),
    (heads, f"0x00000120..{SIZE:#010x}  used, by its head"),
]:
    assert piece in examine_forged([], options="--explain", other_words=lone_tags)
