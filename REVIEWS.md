# Reviews

## 2027-01-07, at 5f69e76
Three bugs, all seen on the built program.

### Bugs
**1. The snapshot is deleted if it's what an interrupted save left behind.** Ctrl-C during
`--repair fixed` leaves the partial copy in a hidden file, which is all that remains if the heap
came from a pipe. Examining that file, with the same name for the copy or the report, removes it:

    heapex sample -o '.fixed.bcd5c37fb60a29b9.saving~' -d overrun    # the name that Ctrl-C left
    heapex examine '.fixed.bcd5c37fb60a29b9.saving~' --report fixed

- Right answer: the snapshot is still there, or the run is refused with 2 (NOTES.md, rules 4 and 9).
- What it did: exit code 1, no warning, and only `fixed` is left. `--repair fixed` does the same,
  and so does piping that file in. It's rare, since the snapshot has to have just that name.

**2. A finding names the wrong culprit and the wrong size if a broken head's block holds a stale
foot.** Take a heap of 320 bytes with empty lists and one used block at 0x100..0x140. At 0x118 it
still holds the foot of an earlier used block, 0x100..0x120. That heap has no findings. Now flip bit
4 of the byte at 0x104.

- Right answer: "two tags agree but for bit 4 of the byte at 0x00000104", and "a flipped bit". It
  says so without the stale foot, and `--explain` blames a flipped bit with it.
- What it did: "a write before the start of the block at 0x00000100 (32 bytes)". There was no such
  write, and the block has 64 bytes. If the stale foot says free, it blames "a stray write".
- This is common, since a merge leaves such a foot. On the heaps of a first-fit allocator whose
  blocks are only partly written, 491 of 2,370 single flips in a head got the wrong culprit, and 375
  of 1,994 single underruns got the wrong culprit or size. `--explain` got them all right.

**3. With a piped snapshot, naming a large file for `--report` runs out of memory.**

    truncate -s 200G large
    cat crash.heap | heapex examine /dev/stdin --report large

- Right answer: exit code 2 at once, with "the report can't replace what may be the piped snapshot".
  NOTES.md keeps 102 for a heap or a report that doesn't fit, and this heap has 64 KiB.
- What it did: "stopped: Memory", and exit code 102. A file of 6 GiB was refused properly, but that
  took 6 GiB of memory. The file is unharmed either way.

### For the owner to decide
Each of these was seen, and each is a known limit or could be meant.
- **Live data can still be offered as free.** In head.heap (the first case of examples.jsonl), wipe
  the head at 0x1b0 too, and 0x220..0x420 and 0x460..0x680 are called free. That can befall even
  blocks with both tags: in a forged heap with its roots and both ends lost, three whole used blocks
  lay inside a larger chain's free block, and no finding named them. Should free blocks be fenced
  off if no root leads to them, even though they link to each other?
- **A piped snapshot's source is replaced if it begins with a report.** After `(heapex examine a;
  cat a) > both`, the command `tail -c 65536 both | heapex examine /dev/stdin --report both` leaves
  only the new report.
- **Printed output isn't checked against the snapshot.** `heapex examine a >> a` adds the report to
  the snapshot, and exits with 0.
- **`sample -o /dev/stdout` sends its summary down the pipe after the heap.** So an undamaged sample
  that's piped into `examine /dev/stdin` has two findings. Should the summary go elsewhere then?
- **Ctrl-C during a save leaves the hidden file** of bug 1, with the heap's secrets in it, until the
  next save of that name. It has mode 0600, but may be as large as the heap.
- **`--report >(gzip > r.gz)` fails with only "access is denied",** and so does a link to
  /dev/stdout. NOTES.md rules out /dev/fd/N, but the message doesn't say what would work.

### What was tried, and held
- 100,000 heaps from a separately written allocator, with up to 20 injuries and sometimes a cut. No
  live data was offered as free or lay in a false block, every map was whole, every used block was
  copied exactly, and every copy examined clean.
- Each kind of `sample` damage, once, on 700 seeds and sizes from 288 bytes: the culprit was right.
- The snapshot under other names (`..`, links, a trailing slash, /proc), odd and long file names,
  and the edges of `--at` and `--min-chain`.
- Pipes that stall for over five minutes, non-blocking pipes, terminals, closed streams, a limit on
  file size, signals during a save, and the copy piped into a second `examine`.
- Heaps of 2 to 4 GiB (damaged, piped, all zeros, random), and 500,000 injuries in 256 MiB. None
  took over 7 s, or much more memory than its size.

Not tried: a second user, or a disk that ignores modes.
