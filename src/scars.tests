import ./sketch { add_foot, cell, heap_of }

// Returns the scars that the heap would have if all its blocks were one doubtful span.
fn scars_in(heap: [u8]) -> List<Scar> {
  span = Span { start: cell(0), end: heap.size, kind: :doubtful }
  find(heap, span, pieces.split(heap, span))
}

fn suspects_in(heap: [u8]) -> List<List<Problem>> { scars_in(heap).map(scar => scar.suspects) }

fn invert(edit bytes: [u8]) {
  for edit byte in bytes { byte = ~byte }
}

const left = Block { start: cell(0), end: cell(1), state: :used }
const right = Block { start: cell(1), end: cell(2), state: :used }

test "a write is put down to a used block if it begins or ends within a byte of the edge" {
  (start, end, suspects): (Int, Int, List<Problem>) = each(
    (-8, -7, [:overrun(left)]),
    (-7, 6, [:overrun(left)]),
    (-7, 7, [:overrun(left), :underrun(right)]),
    (-6, 7, [:underrun(right)]),
    (7, 8, [:underrun(right)]),
    (-6, 6, [:smashed_tag(cell(1) - 6)]),
  )
  var heap = heap_of("uu")
  invert(edit heap[cell(1) + start..cell(1) + end])
  quote = copy heap[cell(1) + start..cell(1) + end]
  expect scars_in(heap) == [Scar { start: cell(1) + start, end: cell(1) + end, quote, suspects }]
}

test "a free or fenced block isn't blamed" {
  var heap = heap_of(each("fx", "xf"))
  invert(edit heap[left.foot()..][..16])
  expect suspects_in(heap) == [[:smashed_tag(left.foot())]]
}

test "one wrong bit is a flipped bit, but not with another, or beside unknown bytes" {
  var one = heap_of("uuu")
  one[left.foot()] ^= 4
  var two = copy one, beside = copy one
  two[right.start] ^= 4
  invert(edit beside[right.start..right.end])
  expect suspects_in(one) == [[:flipped_bit(left.foot(), 2), :overrun(left)]]
  expect [two, beside].all(heap => suspects_in(heap) == [[:overrun(left)]])
}

test "unknown bytes alone are no scar, and nor is a valid tag of another block" {
  var heap = heap_of("uuu")
  invert(edit heap[right.start..right.end])
  add_foot(edit heap, 0, "f")
  expect scars_in(heap) == []
}

test "a scar is a lost page just if its first byte is in one" {
  var heap = heap_of("u" + "-".repeat(60) + "u" + "-".repeat(70))
  heap[4096..8192].fill(0)
  expect suspects_in(heap) == [[:lost_page(4096)]]

  // This block's foot is the last word before the page.
  host = Block { start: cell(0), end: 4096, state: :used }
  heap.store_le64(host.start, host.tag())
  heap.store_le64(host.foot(), 0)
  expect suspects_in(heap)
    == [[:overrun(host), :underrun(Block { start: cell(61), end: heap.size, state: :used })]]
}
