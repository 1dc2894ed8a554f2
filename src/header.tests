fn list_for_size(size: Size) -> Int {
  list_for(Block { start: 256, end: 256 + size, state: :free })
}

test list_for_size {
  32             => 0
  48             => 0
  64             => 1
  112            => 1
  128            => 2
  (1 << 19) - 16 => 13
  1 << 19        => 14
  1 << 39        => 14
}

test "the roots fill the header" { expect root(list_count - 1) + root_size == header_size }

test "a header and its lists, worked by hand" {
  var heap = List.filled(400, u8(0)), writer = Writer.new()
  for (start, end) in [(256, 288), (288, 352), (352, 400)] {
    writer.add_free(edit heap, Block { start, end, state: :free })
  }

  writer.finish(edit heap)
  expect heap.starts_with("HEAPSNP1") and heap.le64(8) == 400

  // Each row has the offset of a node's links, and the next and previous nodes.
  for (at, next, previous) in [
    (16, 256, 352),
    (264, 352, 16),
    (360, 16, 256),
    (32, 288, 288),
    (296, 32, 32),
    (48, 48, 48),
    (240, 240, 240),
  ] {
    expect heap.le64(at) == u64(next) and heap.le64(at + 8) == u64(previous)
  }
}
