// Makes undamaged heaps that look as if a program had been using them for a while.
import random { Rng }
import ./blocks { Block, State, grain, header_size, max_heap_size, tag_size }
import ./header

const min_block_size = State.used.min_size

pub type HeapSize = Int
  where header_size + min_block_size <= it <= max_heap_size and it % grain == 0

pub data Sample { heap: List<u8>, blocks: List<Block> }

pub fn make(size: HeapSize, edit rng: Rng) -> Sample {
  var heap = List.filled(size, u8(0)), made = List<Block>(), writer = header.Writer.new()
  var start: Size = header_size, state = State.free
  while start < size {
    // Like most allocators, this one merges free neighbors.
    state = if state is :used and rng.below(3) == 0 { :free } else { :used }
    block = Block { start, end: start + pick_size(size - start, edit rng), state }
    fill(edit heap, block, edit rng)
    block.write_tags(edit heap)
    if state is :free { writer.add_free(edit heap, block) }
    made.push(block)
    start = block.end
  }

  writer.finish(edit heap)
  Sample { heap, blocks: made }
}

// Most blocks are small, and each doubling of the size is about half as likely as the last.
fn pick_size(room: Size, edit rng: Rng) -> Size {
  doublings = min(rng.next().trailing_zeros(), 16)
  size = min_block_size + rng.below(4 << doublings) * grain
  if size + min_block_size > room { room } else { size }
}

// Gives the block random contents. Some get the stale tags of one or two earlier blocks as well, as
// decoys for the examiner.
fn fill(edit heap: [u8], block: Block, edit rng: Rng) {
  for at in block.start + tag_size..block.foot() by 8 { heap.store_le64(at, rng.next()) }
  if rng.below(4) != 0 { return }

  var start = block.start + min_block_size
  for _ in 0..rng.between(1, 2) {
    end = start + min_block_size + rng.below(3) * grain
    if end >= block.end { return }
    Block { start, end, state: if rng.below(2) == 0 { :used } else { :free } }.write_tags(edit heap)
    start = end
  }
}
