import ./examiner { examine }
import ./sketch { cell, draw, heap_of, smash_foot, smash_head }

fn repaired(heap: [u8]) -> List<u8> {
  var result = copy heap
  repair(edit result, examine(heap).layout)
  result
}

test "an undamaged heap is copied exactly" {
  heap = heap_of(each("", "uf-xff-u"))
  expect repaired(heap) == heap
}

test "a doubtful span is fenced off, and the lists go around it" {
  var heap = heap_of("fuffuf"), expected = heap_of("fx-fuf")
  smash_foot(edit heap, 1)
  smash_head(edit heap, 2)

  // What the span held is still there to look at.
  expected[cell(1) + 8..cell(3) - 8].copy_from(heap[cell(1) + 8..cell(3) - 8])
  expect repaired(heap) == expected
}

test "a wrecked header is rebuilt" {
  original = heap_of("fuff-f-")
  var heap = copy original
  heap[..256].fill(0)
  expect repaired(heap) == original
}

test "a snapshot that's cut anywhere becomes a smaller heap" {
  heap = heap_of("fuff")
  for size in 256..heap.size {
    result = repaired(heap[..size])
    expect result.size == size.round_up(16) and examine(result).findings == []
  }

  expect draw(examine(repaired(heap[..cell(3) + 5])).layout) == "fufx"
}
