// A real allocator, to make heaps with a history. It splits and merges blocks and never wipes
// anything, so its heaps are littered with lone tags, stale chains and old links. It's written from
// the format in README.md, and uses nothing of the program's.
import random { Rng }
import ./plain { PlainBlock, free, used }

pub data Write { at: Int, word: u64 }

pub type Allocator {
  pub readonly heap: List<u8>,
  pub readonly blocks: List<PlainBlock> = [],  // These are the real ones, in order.
  pub readonly writes: List<Write> = [],       // The last step made these, in order.
}

pub fn Allocator.new(size: Size) -> Allocator {
  var allocator = Allocator { heap: List.filled(size, u8(0)) }
  allocator.heap[..8].copy_from("HEAPSNP1")
  allocator.write(8, u64(size))
  for root in 16..256 by 16 { allocator.join(root, root) }
  allocator.put(0, PlainBlock { start: 256, end: size, state: free })
  allocator
}

// Does one thing that a program might ask for, or nothing if that can't be done.
pub fn Allocator.step(edit self, edit rng: Rng) {
  @writes.clear()
  index = rng.below(@blocks.size)
  match rng.below(16) {
    0..=7 => @allocate(32 + 16 * rng.below(4), edit rng)
    8 => @allocate(32 + 16 * rng.below(48), edit rng)
    9..=10 => if @has_state(index, used) {
      @release(index)
      @merge_around(index)
    }
    // A few neighbors are freed together, and their merging is put off.
    11..=12 => for i in index..index + rng.between(1, 8) {
      if @has_state(i, used) { @release(i) }
    }
    13..=14 => if @has_state(index, free) { @merge_around(index) }
    else => if @has_state(index, used) and @has_state(index + 1, free) {
      @grow(index, 16 * rng.between(1, 4))
    }
  }
}

fn Allocator.has_state(self, index: Int, state: Int) -> Bool { @blocks.get(index)?.state == state }

// The program only writes to some of what it's given.
fn Allocator.allocate(edit self, size: Int, edit rng: Rng) {
  index =
    @blocks.find_where(block => block.state == free and block.end - block.start >= size) else return
  block = @remove(index)
  @carve(index, block.start, block.start + size, block.end)
  for i in 0..(rng.below(size / 8 - 1) >> rng.below(4)) {
    @write(block.start + 8 + 8 * i, rng.next())
  }
}

// Lets a used block grow into the free one after it.
fn Allocator.grow(edit self, index: Int, more: Int) {
  next = @remove(index + 1)
  block = @remove(index)
  @carve(index, block.start, block.end + more, next.end)
}

// Makes a used block, and splits off the rest up to `limit` if that's large enough for a block.
fn Allocator.carve(edit self, index: Int, start: Int, end: Int, limit: Int) {
  is_split = limit - end >= 32
  @put(index, PlainBlock { start, end: if is_split { end } else { limit }, state: used })
  if is_split {
    @put(index + 1, PlainBlock { start: end, end: limit, state: free })
  }
}

fn Allocator.release(edit self, index: Int) {
  block = @remove(index)
  @put(index, PlainBlock { ..block, state: free })
}

// Merges a free block with the whole run of free blocks that it's in.
fn Allocator.merge_around(edit self, index: Int) {
  var first = index
  while @has_state(first - 1, free) { first -= 1 }
  if not @has_state(first + 1, free) { return }

  var merged = @remove(first)
  while @has_state(first, free) { merged.end = @remove(first).end }
  @put(first, merged)
}

// Forgets a block, and takes it off its list. Its own tags and links stay as they were.
fn Allocator.remove(edit self, index: Int) -> PlainBlock {
  block = @blocks.remove(index)
  if block.state == free { @join(@previous(block.start), @next(block.start)) }
  block
}

fn Allocator.put(edit self, index: Int, block: PlainBlock) {
  @blocks.insert(index, block)
  for at in [block.start, block.end - 8] { @write(at, plain.tag_of(block)) }
  if block.state != free { return }

  root = 16 + 16 * plain.list_of(block)
  var after = @next(root)
  while after != root and after < block.start { after = @next(after) }
  @join(@previous(after), block.start)
  @join(block.start, after)
}

fn links(node: Int) -> Int {
  if node < 256 { node } else { node + 8 }
}

fn Allocator.next(self, node: Int) -> Int { Int(@heap.load_le64(links(node))) }
fn Allocator.previous(self, node: Int) -> Int { Int(@heap.load_le64(links(node) + 8)) }

fn Allocator.join(edit self, first: Int, second: Int) {
  @write(links(first), u64(second))
  @write(links(second) + 8, u64(first))
}

fn Allocator.write(edit self, at: Int, word: u64) {
  @heap.store_le64(at, word)
  @writes.push(Write { at, word })
}

// Returns the heap with nothing in it but the real tags and links.
pub fn Allocator.wiped_heap(self) -> List<u8> {
  var heap = copy @heap
  for block in @blocks {
    heap[block.start + (if block.state == free { 24 } else { 8 })..block.end - 8].fill(0)
  }

  heap
}

// Returns an allocator that has taken some number of steps.
pub fn aged(size: Size, steps: Int, edit rng: Rng) -> Allocator {
  var allocator = Allocator.new(size)
  for _ in 0..steps { allocator.step(edit rng) }
  allocator
}

test "the allocator keeps to the format" (seed: Int) {
  var rng = random.new(seed), allocator = Allocator.new(2048)
  for _ in 0..100 {
    allocator.step(edit rng)
    expect plain.parse(allocator.heap) == allocator.blocks
  }
}

test "it often leaves stale chains that are long enough to be believed, even in used blocks" {
  var rng = random.new(1), littered = 0
  for _ in 0..20 {
    allocator = aged(6144, 400, edit rng)
    if allocator.blocks.any(block => block.state == used and holds_chain(allocator.heap, block)) {
      littered += 1
    }
  }

  expect littered >= 5
}

fn holds_chain(heap: [u8], block: PlainBlock) -> Bool {
  for at in block.start + 16..block.end by 16 {
    if plain.chain_from(heap, at).size >= 3 { return true }
  }

  false
}
