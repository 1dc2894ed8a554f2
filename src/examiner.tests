import ./sketch { add_stale, cell, draw, heap_of, smash_foot, smash_head }

test "an undamaged heap has no findings" {
  expect examine(heap_of(each("", "ufx-u"))).findings == []
}

test "each doubtful span has a finding" {
  var heap = heap_of("uuuuuu-u")
  for number in [1, 5] { smash_head(edit heap, number) }
  expect examine(heap).findings.map(finding => (finding.start, finding.end))
    == [(cell(1), cell(2)), (cell(5), cell(7))]
}

test "a block that the lists dispute is doubtful, and the findings are in address order" {
  var heap = heap_of("fffuuu")
  header.join(edit heap, cell(0), cell(2))
  smash_head(edit heap, 4)
  result = examine(heap)
  expect draw(result.layout) == "f?fu?u"
  expect result.findings.map(finding => finding.start) == [cell(1), cell(4)]
}

test "a block that took in a neighbor and left it on its list is doubtful, and no other is" {
  var grown = heap_of("fufuf"), merged = heap_of("fuffuf")
  add_stale(edit grown, 1, "u-")

  // The merged block has moved to the next list, but its second half is still on the old one.
  add_stale(edit merged, 2, "f-")
  header.join(edit merged, cell(0), cell(3))
  header.join(edit merged, header.root(2), cell(2))
  header.join(edit merged, cell(2), header.root(2))

  expect [grown, merged].map(heap => draw(examine(heap).layout)) == ["f??uf", "fu??uf"]
}

test "the blocks are salvaged even if the signature and the size are gone" {
  var heap = heap_of("ufu")
  heap[..16].fill(0)
  result = examine(heap)
  expect draw(result.layout) == "ufu"
  expect result.findings.map(finding => finding.problem) == [:bad_signature, :wrong_size(0)]
}

test "a cut between two blocks is noticed" {
  expect examine(heap_of("uuu")[..cell(2)]).findings
    == [Finding { start: 8, end: 16, problem: :wrong_size(448) }]
}

test "a file that's shorter than a header is refused" {
  expect examine(heap_of("u")[..255]) fails :too_short
}

// Losing the first page can leave a real heap looking like this.
test "a file with no signature and no sound block is still examined" {
  result = examine(List.filled(cell(3), u8(0)))
  expect draw(result.layout) == "???" and result.findings[0].problem == :bad_signature
}

test "a block that has both its tags isn't given up for the stale chain inside it" {
  // Cells 4 to 9 are now one used block. The roots are lost, so no list speaks against old links.
  var heap = heap_of("uuuuu-" + each("uuu", "fff") + "uuuuu")
  add_stale(edit heap, 4, "u-----")
  heap[16..256].fill(0)

  // Both its neighbors are broken, so it's a chain of one.
  smash_foot(edit heap, 3)
  smash_head(edit heap, 10)
  expect draw(examine(heap).layout) == "uuu????????uuu"
}
