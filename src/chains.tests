import ./sketch { add_head, add_stale, cell, draw, heap_of, smash_foot, smash_head }

fn trusted(heap: [u8]) -> Text { draw(survey(heap, default_min_length).layout) }

test "an undamaged heap is all sound" {
  drawing = each("", "u", "uf--ux-u")
  expect trusted(heap_of(drawing)) == drawing
}

test "the two walks close in on a broken tag" {
  var heap = heap_of("ufu-uf")
  if each(true, false) { smash_head(edit heap, 2) } else { smash_foot(edit heap, 3) }
  found = survey(heap, default_min_length)
  expect draw(found.layout) == "uf??uf"
  expect found.forward.end == cell(2) and found.backward.start == cell(4)
}

test "one walk is enough if the damage is at an end" {
  var first = heap_of("uuf"), last = heap_of("uuf")
  smash_head(edit first, 0)
  smash_foot(edit last, 2)
  expect trusted(first) == "?uf" and trusted(last) == "uu?"
}

test "a snapshot that's cut short keeps its whole blocks" {
  heap = heap_of("ufu-")
  expect trusted(heap[..cell(4) - each(1, 16, 63)]) == "uf??"
  expect trusted(heap[..cell(2) + 1]) == "uf?"
}

test "stale tags inside a sound block are just its contents" {
  var heap = heap_of("uu-----u")
  add_stale(edit heap, 2, "ufuf")
  expect trusted(heap) == "uu-----u"
}

test "a lone head disputes the blocks that it covers" {
  // The second block was growing into the free one when the program stopped.
  var heap = heap_of("uufuu")
  add_head(edit heap, 1, "u-")
  expect trusted(heap) == "u??uu"
}

test "a lone tag at either end of the heap disputes the blocks that it covers" {
  // A used block was growing into the free one beside it when the program stopped.
  var first = heap_of("ufuu"), last = heap_of("uufu")
  add_head(edit first, 0, "u-")
  last.store_le64(cell(4) - 8, Block { start: cell(2), end: cell(4), state: :used }.tag())
  expect [trusted(first), trusted(last)] == ["??uu", "uu??"]
}

test "where the two walks cross, neither is trusted" {
  var heap = heap_of("uu--u--u")
  add_stale(edit heap, 1, "f----")
  expect trusted(heap) == "u??????u"
}

test "a chain of three regains its footing between two breaks" {
  var heap = heap_of("uuufuuufuuu")
  for number in [1, 5, 9] { smash_head(edit heap, number) }
  expect trusted(heap) == "u?ufu?ufu?u"
}

test "a shorter chain is only believed on request" {
  var heap = heap_of("uuufuu")
  for number in [1, 4] { smash_foot(edit heap, number) }
  expect trusted(heap) == "u????u"
  expect draw(survey(heap, 2).layout) == "u?uf?u"
}

test "a stale chain in a broken block isn't trusted while one of the block's tags is left" {
  // The stale chain is smaller than the real ones in the first heap, and larger in the second.
  sides = each("uuuuu", "u")
  var heap = heap_of("{sides}u-----{sides}")
  add_stale(edit heap, sides.size + 1, "ufuf")
  if each(true, false) {
    smash_head(edit heap, sides.size)
  } else {
    smash_foot(edit heap, sides.size + 5)
  }

  expect trusted(heap) == "{sides}??????{sides}"
}

test "a stale chain's lone tag doesn't cast doubt on the rest of the heap" {
  var heap = heap_of("uuuuu-----uuuuu")
  add_stale(edit heap, 5, "uuu")
  add_head(edit heap, 8, "f------")
  smash_head(edit heap, 4)
  expect trusted(heap) == "uuuu??????uuuuu"
}

test "a chain that starts inside a walk and outruns it disputes the blocks that they share" {
  var heap = heap_of("uu---u----u")
  add_stale(edit heap, 2, "uu--u")
  expect trusted(heap) == "uu---u----u"
  smash_head(edit heap, 5)
  expect trusted(heap) == "u?????????u"
}

test "a stale block that ends just at a cut isn't trusted" {
  var heap = heap_of("uu---")
  add_stale(edit heap, 2, "u")
  smash_head(edit heap, 1)
  if each(true, false) { heap[..256].fill(0) }  // Then nothing says that there was a cut.
  expect trusted(heap[..cell(3)]) == "u??"
}

test "a stale chain's lone tag doesn't hide a smaller chain that's real" {
  var heap = heap_of("uuuuuuuuu-------uuuu")
  add_stale(edit heap, 9, "uuuuu")
  add_head(edit heap, 14, "f-----")
  smash_foot(edit heap, 15)
  expect trusted(heap) == "uuuuuuuu????????uuuu"
}

test "a block that ends just at a cut disputes a chain inside it, and neither is trusted" {
  var heap = heap_of("uu-uuuu-")
  add_stale(edit heap, 2, "u----")
  smash_foot(edit heap, 2)
  smash_foot(edit heap, 7)
  expect trusted(heap[..cell(7)]) == "u??????"
  smash_head(edit heap, 2)
  expect trusted(heap[..cell(7)]) == "u??uuu?"
}

test "a short chain disputes the blocks that it overlaps, but not those of a walk from an end" {
  // One stale block runs from inside the second block to inside the sixth.
  var heap = heap_of("uu--uuuu--uuuu")
  add_stale(edit heap, 2, "u------")
  smash_head(edit heap, 4)
  expect trusted(heap) == "uu--?uuu--uuuu"
  smash_head(edit heap, 12)
  expect trusted(heap) == "uu--??????uu?u"
}
