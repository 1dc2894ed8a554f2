# Notes

## Open questions
None.

## Rules that must always hold
1. An undamaged heap gives no findings and an identical copy, whatever its blocks hold.
2. Every byte of my snapshot is classified exactly once.
3. A span with conflicting evidence is fenced off in the copy, and never offered as free space.
4. My data is left alone: the snapshot is never written to, and a sound block that's in use is the
   same in the copy.
5. The repaired copy is an undamaged heap.
6. No snapshot, however mangled, crashes the examiner or takes it more than near-linear time.
7. No byte is offered as free while a valid tag, in a span that the chains leave doubtful, says that
   it's used. The time stays near-linear, however many such tags overlap.
8. Only I can read the repaired copy, even while it's being written.
9. My snapshot is never replaced by its copy or its report, even when I pipe it in.
10. Each byte of a doubtful span is in exactly one piece, and each piece that isn't unknown has a
    valid tag that describes it.
11. `--explain` and `--at` never change the spans, the exit code or the copy, and the time stays
    near-linear.
12. A scar quotes only my snapshot's bytes, even with `--repair`, and never a sound block's.
13. The file of `--report` holds exactly the report that would have been printed.
14. Only I can read that file, even while it's being written.
15. No run removes my snapshot, whatever it's called.
16. If the header's size is intact, bytes after the heap's end, with no valid foot, change nothing
    that's said of its blocks.

## Other rules
- A block with one good tag is fenced off, with its contents kept. It's never mended.
- A free block that no list leads to is fenced off.
- One stale head may fence off the rest of the heap, since the data is kept.
- One unreturned link that leaps over two or more free blocks puts only its own block in doubt.
- A doubtful span has one finding, which names only the first damage in it. `--explain` adds the
  span's pieces and scars, and then the finding only keeps its own culprit if there's no scar.
- A valid tag whose block doesn't fit ends a run of pieces, even if another tag's block would fit.
- From a span's end, a lost foot is made up for by the largest block that lies in what's left. A
  head inside one of the earlier pieces doesn't count.
- A valid tag isn't broken even if it describes another block than its piece, so it leaves no scar.
- A last page that the heap or the snapshot cuts short counts as all zeros if what's there of it is.
- Added bytes are split into pieces like any span that ends the snapshot, so a valid head at their
  start can give them a piece and a scar.
- `--at` speaks of the snapshot, even with `--repair`, so the copy's padding is past the end.
- An offset's hex digits may be in either case, but `0X`, a sign, a space or `_` is refused. A
  leading zero doesn't make it octal.
- The header is always classified as the header. It has at most three findings: its signature, its
  size and its roots.
- Any file of 256 bytes or more is examined, even with no signature and no sound block.
- The snapshot's last byte only counts as an end of the heap if the header's size agrees.
- The copy of a snapshot that was cut short or added to is a heap of the snapshot's size, padded
  with zeros to a multiple of 16.
- A link that leads into a doubtful span, or past a cut, isn't held against its block, unless it
  runs against the list's order, or leaps over a free block and has no link back.
- One link alone can put a used block in doubt, if it leads to the start of one of its list's sizes,
  and so can a leap over one free block. If it strays in any other way, only its own block is
  doubted, unless its target links back.
- A list is followed through other blocks and doubtful spans only while each step links back. It's
  never followed against its order, or on from a free block of another list.
- If a list passes over a block going one way, the block's link on that side isn't judged, so it
  isn't wrong.
- A block's finding is the first thing that the lists hold against it, going forward and then
  backward. But a lone wrong link in a page of zeros outranks all else, even being passed over.
- Each free block that a used tag disputes is its own span. If the lists put it in doubt too, it has
  their finding. Tags inside it dispute nothing further.
- A fenced block from an earlier repair isn't a finding, and nor are two free blocks side by side.
- The copy is written before the report, whole or not at all, and replaces any file of its name,
  unless that's the snapshot or the snapshot is piped.
- With a piped snapshot, the names of the copy and the report are checked before the pipe is read,
  and again after it, so a file that `tee` makes on the way is safe too.
- A report that could replace the snapshot is refused with exit code 2. If that only shows once the
  pipe has been read, the copy is still made.
- An earlier report is a file that begins with `forward walk: `. If the piped snapshot begins that
  way too, the file may be its source, and isn't replaced.
- A hidden file with a number, such as `.fixed.bcd5c37fb60a29b9-2.saving~`, is only removed while
  the names before it are taken. Other saves can take them at any time, so it's spared like the
  first, unless more than 64 of them are free.
- With a piped snapshot, the hidden file of a save that's still running is refused like a leftover.
- If `--report` and `--repair` name the same file, that's only noticed once the copy is made.
- A report whose save would remove the copy as a leftover is refused with exit code 3.
- A report's name that can't be looked up, such as a loop of links, gives 3 once the copy is made.
- The copy and the report's file belong to whoever ran `examine`, even if they replace a file that
  was read-only or someone else's. A sample gets the usual mode for a new file, or keeps that of the
  one it replaces.
- The copy and the report can go to a device, or to a pipe by /dev/stdout or /dev/stderr, even the
  same one. A file that output is redirected to is refused with exit code 3, and so are a named pipe
  and any /dev/fd/N.
- A fence's foot takes the place of the last bytes before a cut, even if they were live data.
- `sample` lists all the damage that it did, even where later damage undid it or cut it off.
- A heap, or a report for `--report`, that doesn't fit in memory ends the run with exit code 102.
