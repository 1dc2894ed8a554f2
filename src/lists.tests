import ./chains
import ./sketch { add_stale, cell, heap_of, smash_head }

fn findings_in(heap: [u8], min_length: Int = 3) -> List<Finding> {
  var layout = chains.survey(heap, min_length).layout
  check(heap, edit layout)
}

// Cells are often one bit apart. These tests are about which links are wrong, whatever the culprit.
fn problems(heap: [u8], min_length: Int = 3) -> List<(Size, Problem)> {
  findings_in(heap, min_length).map(finding => match finding.problem {
    :flipped_link(side, found, expected) => (finding.start, Problem.bad_link(side, found, expected))
    else => (finding.start, finding.problem)
  })
}

fn set_link(edit heap: [u8], node: Size, side: Side, target: u64) {
  heap.store_le64(link_field(node, side), target)
}

const root = header.root(1)  // This list has the blocks of one cell.

test "lists that match the tags have no problems" {
  expect problems(heap_of(each("", "u", "ff-uf---xf-f"))) == []
}

test "a bad link is blamed on the block that holds it, and not on its neighbors" {
  side = each(Side.all)
  target: u64 = each(
    0,
    0x4141_4141_4141_4141,
    u64(cell(4)),         // itself, which makes a loop
    u64(cell(4) + 16),    // the middle of a block
    u64(cell(5) + 8),     // not a boundary
    u64(cell(7)),         // a free block of another list
    u64(cell(3)),         // a fenced block
    u64(cell(40)),        // beyond the heap
    u64(header.root(2)),  // another list's root
  )
  var heap = heap_of("fffxfuuf-fff")
  set_link(edit heap, cell(4), side, target)
  neighbor = if side is :next { cell(9) } else { cell(2) }
  expect problems(heap) == [(cell(4), :bad_link(side, target, neighbor))]
}

test "a link that leads back along its list is bad" {
  var heap = heap_of("ffff")
  set_link(edit heap, cell(2), :next, u64(cell(0)))
  expect problems(heap) == [(cell(2), :bad_link(:next, u64(cell(0)), cell(3)))]
}

test "a lone link that leaps far ahead doesn't dispute the blocks between" {
  var heap = heap_of("fffff")
  set_link(edit heap, cell(0), :next, u64(cell(4)))
  expect problems(heap) == [(cell(0), :bad_link(:next, u64(cell(4)), cell(1)))]
}

test "blocks that the list passes over are unlisted, even if they link to each other" {
  var heap = heap_of("ffff")
  header.join(edit heap, cell(0), cell(3))
  expect problems(heap) == [(cell(1), :unlisted), (cell(2), :unlisted)]
  header.join(edit heap, root, root)
  expect problems(heap) == List.filled_by(4, number => (cell(number), Problem.unlisted))
}

test "a removal that stopped halfway puts both blocks in doubt" {
  var heap = heap_of("fff")
  set_link(edit heap, cell(0), :next, u64(cell(2)))
  expect problems(heap)
    == [(cell(0), :bad_link(:next, u64(cell(2)), cell(1))), (cell(1), :unlisted)]
}

test "a used block that's still listed is blamed, even once its links are written over" {
  var heap = heap_of("fff")
  add_stale(edit heap, 1, "u")
  if each(true, false) { heap[cell(1) + 8..cell(1) + 24].fill('A') }
  expect problems(heap) == [(cell(1), :still_listed)]
}

test "a lone link to a used block puts both in doubt" {
  var heap = heap_of("fuf")
  set_link(edit heap, cell(0), :next, u64(cell(1)))
  expect problems(heap)
    == [(cell(0), :bad_link(:next, u64(cell(1)), cell(2))), (cell(1), :still_listed)]
}

test "a used block of another size is only in doubt if it links back" {
  var heap = heap_of("fu-f")
  set_link(edit heap, cell(0), :next, u64(cell(1)))
  expect problems(heap) == [(cell(0), :bad_link(:next, u64(cell(1)), cell(3)))]
  set_link(edit heap, cell(1), :previous, u64(cell(0)))
  expect problems(heap) == [(cell(1), :still_listed)]
}

test "a link into a doubtful span, or past a cut, is nobody's fault" {
  var heap = heap_of("fffuff")
  heap[cell(1)..cell(2)].fill(0)
  expect problems(heap) == []
  expect problems(heap_of("ffuff")[..cell(3)]) == []
}

test "a link to the very end of the heap doesn't lead past a cut" {
  var heap = heap_of("fu")
  set_link(edit heap, cell(0), :next, u64(cell(2)))
  expect problems(heap) == [(cell(0), :bad_link(:next, u64(cell(2)), root))]
}

test "a free block needs one neighbor to link back, though that one's tags may be broken" {
  var heap = heap_of("fuufuuf")
  for number in [0, 6] { smash_head(edit heap, number) }
  expect problems(heap) == []
  for number in [0, 6] { heap[cell(number)..cell(number + 1)].fill(0) }
  expect problems(heap) == [(cell(3), :unconfirmed)]
}

test "all the bad roots make one finding" {
  var heap = heap_of("fuf")
  heap[32..80].fill(0)
  expect findings_in(heap) == [Finding { start: 32, end: 80, problem: :bad_roots(3) }]
}

test "blocks that the list passes over are unlisted, wherever it then leads" {
  var to_lost = heap_of("ffffu"), to_used = heap_of("ffffu")
  header.join(edit to_lost, cell(0), cell(3))
  smash_head(edit to_lost, 3)
  expect problems(to_lost) == [(cell(1), :unlisted), (cell(2), :unlisted)]
  header.join(edit to_used, cell(0), cell(3))
  add_stale(edit to_used, 3, "u")
  header.join(edit to_used, cell(3), root)
  expect problems(to_used) == [(cell(1), :unlisted), (cell(2), :unlisted), (cell(3), :still_listed)]
}

test "a lone link to a doubtful span or a used block is bad if it passes over a free block" {
  var heap = heap_of("fffuu")
  is_lost = each(true, false)
  if is_lost { smash_head(edit heap, 3) }
  set_link(edit heap, cell(0), :next, u64(cell(3)))
  expect problems(heap) == [(cell(0), :bad_link(:next, u64(cell(3)), cell(1)))]

  // If it passes over just one, it's believed as well.
  header.join(edit heap, cell(0), cell(1))
  set_link(edit heap, cell(1), :next, u64(cell(3)))
  var expected: List<(Size, Problem)> = [
    (cell(1), :bad_link(:next, u64(cell(3)), cell(2))),
    (cell(2), :unlisted),
  ]
  if not is_lost { expected.push((cell(3), :still_listed)) }
  expect problems(heap) == expected
}

test "a list is followed through used blocks for as long as they link back" {
  var heap = heap_of("fffffu")
  add_stale(edit heap, 1, "uuu")
  expect problems(heap) == [1, 2, 3].map(number => (cell(number), Problem.still_listed))

  // What's in a used block is the program's data, unless its target agrees that it's a link.
  set_link(edit heap, cell(3), :next, u64(cell(5)))
  expect not problems(heap).any(problem => problem.0 == cell(5))
}

test "a list is followed through doubtful spans for as long as they link back" {
  var heap = heap_of("ffffuu")
  header.join(edit heap, cell(0), cell(3))
  for number in [0, 3] { smash_head(edit heap, number) }
  expect problems(heap, 2) == [(cell(1), :unlisted), (cell(2), :unlisted)]
}

test "a returned link is believed wherever it lands, and the block there is blamed" {
  // The list goes through the middle of a block, a fenced block or a free block of a later list.
  (drawing, node) = each(("fu-f", 2), ("fx-f", 2), ("fx-f", 1), ("ff-f", 1))
  var heap = heap_of(drawing)
  header.join(edit heap, header.root(2), header.root(2))
  header.join(edit heap, cell(0), cell(node))
  header.join(edit heap, cell(node), cell(3))
  expect problems(heap) == [(cell(1), :mislisted(cell(node)))]
}

test "a list that runs into another one isn't followed along it" {
  var heap = heap_of("ff-f-f-")
  header.join(edit heap, cell(0), cell(1))

  // Each list comes to the other's block, one going forward and one backward.
  expect problems(heap) == [(cell(0), :mislisted(cell(0))), (cell(1), :mislisted(cell(1)))]
}
