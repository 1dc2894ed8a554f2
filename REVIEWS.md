# Reviews
Nothing below is still open. The first review's bug 3 and all that was left for the owner to decide
are settled as the program behaves, and README.md gives those limits. The other five bugs are fixed.

## 2027-01-07, at 5f69e76
Three bugs, all seen on the built program.

### Bugs
**1. The snapshot is deleted if it's what an interrupted save left behind.** Ctrl-C during
`--repair fixed` leaves the partial copy in a hidden file, which is all that remains if the heap
came from a pipe. Examining that file, with the same name for the copy or the report, removes it:

    heapex sample -o '.fixed.bcd5c37fb60a29b9.saving~' -d overrun    # the name that Ctrl-C left
    heapex examine '.fixed.bcd5c37fb60a29b9.saving~' --report fixed

- Right answer: the snapshot is still there, or the run is refused with 2 (NOTES.md, rules 4 and 9).
- What it did: exit code 1, no warning, and only `fixed` is left. `--repair fixed` does the same,
  and so does piping that file in. It's rare, since the snapshot has to have just that name.

**2. A finding names the wrong culprit and the wrong size if a broken head's block holds a stale
foot.** Take a heap of 320 bytes with empty lists and one used block at 0x100..0x140. At 0x118 it
still holds the foot of an earlier used block, 0x100..0x120. That heap has no findings. Now flip bit
4 of the byte at 0x104.

- Right answer: "two tags agree but for bit 4 of the byte at 0x00000104", and "a flipped bit". It
  says so without the stale foot, and `--explain` blames a flipped bit with it.
- What it did: "a write before the start of the block at 0x00000100 (32 bytes)". There was no such
  write, and the block has 64 bytes. If the stale foot says free, it blames "a stray write".
- This is common, since a merge leaves such a foot. On the heaps of a first-fit allocator whose
  blocks are only partly written, 491 of 2,370 single flips in a head got the wrong culprit, and 375
  of 1,994 single underruns got the wrong culprit or size. `--explain` got them all right.

**3. With a piped snapshot, naming a large file for `--report` runs out of memory.**

    truncate -s 200G large
    cat crash.heap | heapex examine /dev/stdin --report large

- Right answer: exit code 2 at once, with "the report can't replace what may be the piped snapshot".
  NOTES.md keeps 102 for a heap or a report that doesn't fit, and this heap has 64 KiB.
- What it did: "stopped: Memory", and exit code 102. A file of 6 GiB was refused properly, but that
  took 6 GiB of memory. The file is unharmed either way.

### For the owner to decide
Each of these was seen, and each is a known limit or could be meant.
- **Live data can still be offered as free.** In head.heap (the first case of examples.jsonl), wipe
  the head at 0x1b0 too, and 0x220..0x420 and 0x460..0x680 are called free. That can befall even
  blocks with both tags: in a forged heap with its roots and both ends lost, three whole used blocks
  lay inside a larger chain's free block, and no finding named them. Should free blocks be fenced
  off if no root leads to them, even though they link to each other?
- **A piped snapshot's source is replaced if it begins with a report.** After `(heapex examine a;
  cat a) > both`, the command `tail -c 65536 both | heapex examine /dev/stdin --report both` leaves
  only the new report.
- **Printed output isn't checked against the snapshot.** `heapex examine a >> a` adds the report to
  the snapshot, and exits with 0.
- **`sample -o /dev/stdout` sends its summary down the pipe after the heap.** So an undamaged sample
  that's piped into `examine /dev/stdin` has two findings. Should the summary go elsewhere then?
- **Ctrl-C during a save leaves the hidden file** of bug 1, with the heap's secrets in it, until the
  next save of that name. It has mode 0600, but may be as large as the heap.
- **`--report >(gzip > r.gz)` fails with only "access is denied",** and so does a link to
  /dev/stdout. NOTES.md rules out /dev/fd/N, but the message doesn't say what would work.

### What was tried, and held
- 100,000 heaps from a separately written allocator, with up to 20 injuries and sometimes a cut. No
  live data was offered as free or lay in a false block, every map was whole, every used block was
  copied exactly, and every copy examined clean.
- Each kind of `sample` damage, once, on 700 seeds and sizes from 288 bytes: the culprit was right.
- The snapshot under other names (`..`, links, a trailing slash, /proc), odd and long file names,
  and the edges of `--at` and `--min-chain`.
- Pipes that stall for over five minutes, non-blocking pipes, terminals, closed streams, a limit on
  file size, signals during a save, and the copy piped into a second `examine`.
- Heaps of 2 to 4 GiB (damaged, piped, all zeros, random), and 500,000 injuries in 256 MiB. None
  took over 7 s, or much more memory than its size.

Not tried: a second user, or a disk that ignores modes.

## 2027-01-07, a second review, at 3885cf7
Three more bugs, all seen on the built program. The code hasn't changed since the review above.

### Bugs
**1. If bytes were added to a snapshot, stale blocks pass for real, and the copy is written in the
middle of live data.** Take a heap of 576 bytes with empty lists and two used blocks, 0x100..0x140
and 0x140..0x240. The second still holds three stale used blocks of 32 bytes, from 0x180 to 0x1e0.
That heap has no findings. Flip bit 2 of the byte at 0x140, and add one zero byte to the file, or
pad it to 4,096 bytes as `dd conv=sync` would.

- Right answer: all of 0x140..0x240 is doubtful, as it is without the added byte. Its foot is valid,
  and lies just where the intact header says that the heap ends. README.md says that no sound block
  overlaps the block that such a tag describes, and rule 3 has conflicting evidence fenced off.
- What it did: it called the three stale blocks sound, and blamed two stray writes that never
  happened. `--repair` put fence tags over the live block's contents, at 0x178 and 0x1e0.
- Real blocks are lost too, which takes no stale tags. In a heap of four used blocks of 64 bytes
  with the same flip, padding gets the last two fenced off, though a chain that touches an end of
  the heap is to be believed. On an allocator's heaps with one injury among the last three blocks,
  padding changed the sound blocks in 5,555 of 10,000. None of those had a false block.

**2. A block that was zeroed after it was freed is blamed on a flipped bit.**

    heapex sample -o a
    dd if=/dev/zero of=a bs=1 seek=62344 count=16 conv=notrunc    # both links of the block at 0xf380
    heapex examine a --explain

- Right answer: "a write to this block after it was freed". The links were 0x10 and 0xf020, so six
  bits are wrong, in two fields.
- What it did: "the next link is 0x00000000, where the tags call for 0x00000010", and "likely
  culprit: a flipped bit". That points to the hardware, and hides a use after free. `--explain`
  doesn't correct it, since there's no scar.
- Zeroing both links of a random free block got that answer on 778 of 2,997 allocator heaps of
  32 KiB. It should be rarer on heaps with longer lists.

**3. A lost page is blamed on a write after free, if it takes a link but no tag.** Take a heap with
a used block at 0x100..0xff0, a free one at 0xff0..0x2ff0, and a used one at 0x2ff0..0x3010. Zero
the page at 0x1000, which begins with the free block's previous link.

- Right answer: "a page that was lost or wiped", as it says when the wrong word is a tag.
- What it did: "a write to this block after it was freed", with or without `--explain`, and no word
  of the page. It's rare: 4 of 2,997 lost pages on the allocator's heaps.

### For the owner to decide
Each of these was seen, and each is a known limit or could be meant.
- **A snapshot whose pages are from different moments can have live data offered as free,** as when
  a running process is dumped. With one page out of date, that befell 853 of 10,000 allocator heaps,
  and 183 of those had no findings. An old page can be a perfectly good heap, so README.md's limits
  might warn of it. But in 91 of the 853, a root or a real free block had a link into the middle of
  the false free block, which NOTES.md discounts if it isn't returned. Even two such links don't
  count: with a free block at 0x120..0x1a0 and both links of the root at 0x20 set to 0x160, the
  block stays free. Should it be fenced off?
- **Ordinary data can pass for a used tag, and cost all the free space after it.** Fill a used block
  at 0x100..0x10000100 with the byte 0x01, put 1,000 free blocks after it, and flip a bit of its
  head. The word at 0xf0e89e0 has a valid seal by chance, so all 1,000 are fenced off, and blamed on
  stale tags. A block of 512 MiB of `a` does the same. The tag's block would end gigabytes past a
  heap that wasn't cut. Should such a tag count?
- **A damaged size in the header gives the false blocks of bug 1 too,** with nothing added. NOTES.md
  says that the last byte isn't an end of the heap then, but README.md's limits don't give the case.
- **A snapshot can't come from a socket,** which some parent programs give as standard input in
  place of a pipe. `/dev/stdin` is then refused with 2, and `-` always is. The copy can go to one.

### What was tried, and held
- Heaps from a newly written allocator, each with one injury: a flipped foot, link, root or size, an
  overrun by one NUL, by zeros or by text, or a cut. None had a false block.
- 10,000 heaps that were damaged, repaired and used again, three times over, and the same heaps with
  `--min-chain` 1, 2 and 1,000. No live data was offered as free. Only 1 let stale used blocks pass.
- Up to ten runs saving to the same two names at once, and names that share their first 250 bytes.
- A snapshot that's cut, replaced, renamed or still being copied while it's read, the same heap
  twice in one file, and a compressed one.
- Saving into a folder with a default ACL, over another owner's file or a hard link, through a link
  planted in a sticky folder, and to other names for standard output. Each was private or refused.
- Repairing 2 GiB with a cut off the grain, a million overruns in 2 GiB, 100,000 offsets for `--at`,
  odd spellings of the options, and the edges of `sample`'s size, seed and times.

Not tried: a second user, or a disk that ignores modes.
