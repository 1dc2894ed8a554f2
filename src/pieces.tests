import ./sketch { add_foot, add_head, add_stale, cell, heap_of }

// Returns a heap of eight cells that has no tags at all.
fn blank() -> List<u8> {
  var heap = heap_of("u-------")
  heap[cell(0)..].fill('A')
  heap
}

// Splits the cells from `first` up to `last`, and names each piece by its first cell and its tags.
fn split_cells(heap: [u8], first: Int, last: Int) -> Text {
  split(heap, Span { start: cell(first), end: cell(last), kind: :doubtful })
    .map(piece => {
      tags: Str = if piece is :known(_, which) { which.name } else { "unknown" }
      "{(piece.start() - cell(0)) / 64} {tags}"
    })
    .join(", ")
}

test "a span with no tags is one unknown piece" { expect split_cells(blank(), 1, 7) == "1 unknown" }

test "one tag is enough for a piece, from either end" {
  var heap = blank()
  add_head(edit heap, 0, "u")
  add_foot(edit heap, 1, "f")
  add_stale(edit heap, 2, "x")
  add_stale(edit heap, 5, "u")
  add_head(edit heap, 6, "u")
  add_foot(edit heap, 7, "f")
  expect split_cells(heap, 0, 8) == "0 head, 1 foot, 2 both, 3 unknown, 5 both, 6 head, 7 foot"
}

test "the largest block that fits makes up for a lost tag" {
  var feet = blank(), heads = blank()
  for block in ["u", "u--", "u------"] {
    add_foot(edit feet, 1, block)
    add_head(edit heads, 7 - block.size, block)
  }

  expect split_cells(feet, 1, 7) == "1 foot, 4 unknown"
  expect split_cells(heads, 1, 7) == "1 unknown, 4 head"
}

test "a valid tag that doesn't fit ends the walk, though another tag's block would fit" {
  var heap = blank()
  add_head(edit heap, 1, "u------")
  add_foot(edit heap, 1, "u")
  add_foot(edit heap, 0, "u------")
  add_head(edit heap, 6, "u")
  expect split_cells(heap, 1, 7) == "1 unknown"
}

test "the walk from the end keeps to what's left" {
  var heap = blank()
  add_head(edit heap, 0, "u--")
  add_head(edit heap, 1, "u------")
  add_head(edit heap, 5, "u--")
  add_foot(edit heap, 2, "u--")
  expect split_cells(heap, 0, 8) == "0 head, 3 unknown, 5 head"
}

test "there's no walk from the snapshot's end if the header's size disagrees" {
  var heap = blank()
  add_stale(edit heap, 5, "uuu")
  heap.store_le64(header.size_field, each(0, u64(cell(7)), u64(cell(9))))
  expect split_cells(heap, 0, 8) == "0 unknown"
  expect split_cells(heap, 0, 7) == "0 unknown, 5 both, 6 both"
}
