import ./examiner { examine }
import ./header
import ./sketch { add_foot, add_head, cell, draw, heap_of, smash_head }

fn examined(heap: [u8]) -> Text { draw(examine(heap).layout) }

// Cells 5 to 7 are a doubtful span, and a tag in cell 6 is beside no chain.
fn heap_with_gap() -> List<u8> {
  var heap = heap_of("ff-xfu--fuf-f")
  smash_head(edit heap, 5)
  heap
}

test "a used head disputes just the free blocks that it overlaps, even in part" {
  (block, expected) = each(
    ("u-", "ff-xf???fuf-f"),
    ("u---", "ff-xf????uf-f"),
    ("u----", "ff-xf????u??f"),
    ("f----", "ff-xf???fuf-f"),
    ("x----", "ff-xf???fuf-f"),
  )
  var heap = heap_with_gap()
  add_head(edit heap, 6, block)
  expect examined(heap) == expected
}

test "a used foot disputes just the free blocks that it overlaps, even in part" {
  (block, expected) = each(
    ("u-", "ff-xf???fuf-f"),
    ("u---", "ff-x????fuf-f"),
    ("u----", "f??x????fuf-f"),
    ("f----", "ff-xf???fuf-f"),
    ("x----", "ff-xf???fuf-f"),
  )
  var heap = heap_with_gap()
  add_foot(edit heap, 7 - block.size, block)
  expect examined(heap) == expected
}

test "a used head counts even if its block runs past a cut" {
  var heap = heap_with_gap()
  add_head(edit heap, 6, "u------")
  expect examined(heap[..cell(12) + 5]) == "ff-xf????u???"
}

test "a used tag doesn't count in a block that only the lists put in doubt" {
  var heap = heap_of("ff-f")
  add_head(edit heap, 2, "u-")
  header.join(edit heap, header.root(2), header.root(2))
  expect examined(heap) == "f??f"
}

test "the lists' findings stay as they are where a used tag disputes their blocks too" {
  var heap = heap_of("uu-fff")
  smash_head(edit heap, 1)
  header.join(edit heap, cell(3), cell(5))
  add_head(edit heap, 2, "u---")
  expect examine(heap).findings[1..].map(finding => finding.problem)
    == [:called_used, :unlisted, :called_used]
}
