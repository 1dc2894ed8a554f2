import ./examiner { examine }
import ./sketch { add_head, cell, heap_of, smash_foot, smash_head }

// Returns the problems that aren't in the header.
fn problems(heap: [u8]) -> List<Problem> {
  examine(heap).findings.filter(finding => finding.start >= 256).map(finding => finding.problem)
}

const second = Block { start: cell(1), end: cell(3), state: :used }

test "a used block whose foot is gone overran, even into the next block" {
  var heap = heap_of("uu-uu")
  smash_foot(edit heap, 2)
  if each(true, false) { smash_head(edit heap, 3) }
  expect problems(heap) == [:overrun(second)]
}

test "a used block whose head alone is gone underran" {
  var heap = heap_of("uu-u")
  smash_head(edit heap, 1)
  expect problems(heap) == [:underrun(second)]
}

test "nobody is named for a free block's tag, or if both tags are gone" {
  var head = heap_of("ufu"), foot = heap_of("ufu"), both = heap_of("uuu")
  smash_head(edit head, 1)
  smash_foot(edit foot, 1)
  both[cell(1)..cell(2)].fill('A')
  expect problems(head) == [:smashed_tag(cell(1))] and problems(both) == [:smashed_tag(cell(1))]
  expect problems(foot) == [:smashed_tag(cell(2) - 8)]
}

test "a flipped bit is pinned down in either tag" {
  for at in [second.start, second.start + 7, second.foot(), second.foot() + 3] {
    for bit in 0..8 {
      var heap = heap_of("uu-u")
      heap[at] ^= u8(1) << bit
      expect problems(heap) == [:flipped_bit(at, bit)]
    }
  }
}

test "two valid tags that differ are an unfinished update" {
  var heap = heap_of("uufu")
  add_head(edit heap, 1, "u-")
  expect problems(heap) == [:tags_disagree(second)]
}

test "a page of zeros is a lost page, whether it begins with a head or inside a block" {
  var heap = heap_of("u".repeat(59) + each("uu", "u-") + "u".repeat(70))
  heap[4096..8192].fill(0)
  expect problems(heap) == [:lost_page(4096)]
}

test "blocks that a later tag disputes are an overlap" {
  // The free block was merging with the one before it, and got as far as its foot.
  var heap = heap_of("uffu")
  heap.store_le64(cell(3) - 8, Block { ..second, state: :free }.tag())
  expect problems(heap) == [:overlap]
}

test "a cut is recognized anywhere in a block" {
  expect problems(heap_of("uu-")[..cell(1) + each(1, 7, 8, 64, 127)]) == [:cut_short]
}

test "bytes that were added to the snapshot are beyond the heap" {
  expect problems(heap_of("uf") + List.filled(each(1, 100), u8(7))) == [:beyond_heap]
}

test "a link that's off by one bit isn't put down to a write after free" {
  var flipped = heap_of("ff"), zeroed = heap_of("ff")
  flipped.store_le64(cell(0) + 8, 0x1_0140)
  zeroed.store_le64(cell(0) + 8, 0)
  expect problems(flipped).map(problem => problem.culprit()) == ["a flipped bit"]
  expect problems(zeroed).map(problem => problem.culprit())
    == ["a write to this block after it was freed"]
}
