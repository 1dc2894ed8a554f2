fn make_with_seed(size: HeapSize, seed: Int) -> Sample {
  var rng = random.new(seed)
  make(size, edit rng)
}

test "a sample's blocks fill it, and have their tags" (grains: u8, seed: Int) {
  size = 288 + Int(grains) * 16
  sample = make_with_seed(size, seed)
  var at = 256
  for block in sample.blocks {
    expect blocks.starting_at(sample.heap, at) == block
    at = block.end
  }

  expect at == size and sample.heap.size == size
}

test "the seed decides the sample" {
  expect make_with_seed(4096, 1).heap == make_with_seed(4096, 1).heap
  expect make_with_seed(4096, 1).heap != make_with_seed(4096, 2).heap
}

test "a sample has used blocks, free blocks and decoys" {
  sample = make_with_seed(16_384, 1)
  var pairs = 0
  for at in 0..sample.heap.size by 16 {
    if blocks.starting_at(sample.heap, at) is not none { pairs += 1 }
  }

  expect pairs > sample.blocks.size
  expect sample.blocks.any(block => block.state is :used)
  expect sample.blocks.any(block => block.state is :free)
}
