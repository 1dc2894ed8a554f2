const sample = Block { start: 288, end: 336, state: :free }

fn heap_with(block: Block) -> List<u8> {
  var heap = List.filled(block.end + 64, u8(0))
  block.write_tags(edit heap)
  heap
}

// The seal was worked out in Python, from the formula alone.
test "a tag, worked by hand" { expect sample.tag() == 0xeab3_4700_0000_0032 }

test "a block reads back from either end" (offset: u8, grains: u8, state: State) {
  start = header_size + Int(offset) * grain
  block = Block { start, end: start + state.min_size + Int(grains) * grain, state }
  heap = heap_with(block)
  expect starting_at(heap, block.start) == block
  expect ending_at(heap, block.end) == block
}

test "the largest block fits in a tag" {
  block = Block { start: header_size, end: max_heap_size, state: :fenced }
  expect decode(block.tag(), header_size) == block
}

test "a flipped bit spoils its own tag, and leaves the other readable" {
  for bit in 0..64 {
    var bad_head = heap_with(sample), bad_foot = heap_with(sample)
    bad_head.store_le64(sample.start, sample.tag() ^ (u64(1) << bit))
    bad_foot.store_le64(sample.foot(), sample.tag() ^ (u64(1) << bit))
    expect by_head(bad_head, sample.start) is none and by_foot(bad_head, sample.end) == sample
    expect by_foot(bad_foot, sample.end) is none and by_head(bad_foot, sample.start) == sample
    expect ending_at(bad_head, sample.end) is none and starting_at(bad_foot, sample.start) is none
  }
}

test "a block that's copied somewhere else isn't one" {
  var heap = heap_with(sample)
  heap.copy_items(sample.start, sample.start + 64, sample.size())
  expect by_head(heap, sample.start + 64) is none and by_foot(heap, sample.end + 64) is none
}

test "a sealed tag still has to describe a possible block" (impossible: Impossible) {
  tag = impossible.fields | (seal(impossible.start, impossible.fields) << seal_shift)
  expect decode(tag, impossible.start) is none
}

table Impossible | start: Size | fields: u64 {
  empty          | 256         | 0x03
  too_small      | 256         | 0x12
  no_state       | 256         | 0x20
  unknown_state  | 256         | 0x24
  in_header      | 240         | 0x21
  misaligned     | 264         | 0x21
  too_large      | 512         | 0xff_ffff_ff01
}

test "a block that's cut short has only its head" {
  heap = heap_with(sample)
  expect by_head(heap[..sample.end - 1], sample.start) == sample
  expect starting_at(heap[..sample.end - 1], sample.start) is none
}
