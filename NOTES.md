# Notes

## Open questions
- **Should a block with one good tag be mended?** The spec fences off conflicting evidence, and
  whatever hit the tag may have hit the contents too. So it's fenced off, with its contents kept.
- **Is missing evidence as bad as conflicting evidence?** For free space, we say yes. A free block
  that no list leads to is fenced off, since losing space is cheaper than handing out live data.

## Rules that must always hold
1. An undamaged heap gives no findings and an identical copy, whatever its blocks hold.
2. Every byte of my snapshot is classified exactly once.
3. A span with conflicting evidence is fenced off in the copy, and never offered as free space.
4. My data is left alone: the snapshot is never written to, and a sound block that's in use is the
   same in the copy.
5. The repaired copy is an undamaged heap.
6. No snapshot, however mangled, crashes the examiner or takes it more than near-linear time.
