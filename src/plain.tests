// Slow, plain versions of the rules, for tests to compare with. They use nothing of the program's.

pub data PlainBlock { start: Int, end: Int, state: Int }

pub const used = 1
pub const free = 2
pub const fenced = 3

fn word(heap: [u8], at: Int) -> u64 { heap.le64(at) else 0 }
fn size_in(tag: u64) -> Int { Int(tag % (1 << 40)) / 16 * 16 }

fn block_for(tag: u64, start: Int) -> PlainBlock? {
  (size, state) = (size_in(tag), Int(tag % 16))
  if start < 256 or state is not 1..=3 or size < if state == fenced { 16 } else { 32 } {
    return none
  }

  hash = ((u64(start) *% 0x9e3779b97f4a7c15) ^ u64(size + state)) *% 0xd6e8feb86659fd93
  if hash >> 40 == tag >> 40 { PlainBlock { start, end: start + size, state } } else { none }
}

fn whole_block(heap: [u8], start: Int) -> PlainBlock? {
  block = try block_for(word(heap, start), start)
  if word(heap, block.end - 8) == word(heap, start) { block } else { none }
}

fn chain_from(heap: [u8], start: Int) -> List<PlainBlock> {
  var chain = List<PlainBlock>(), at = start
  while whole_block(heap, at) is some(block) {
    chain.push(block)
    at = block.end
  }

  chain
}

// Returns the blocks of a heap, or none if anything about it breaks the format.
pub fn parse(heap: [u8]) -> List<PlainBlock>? {
  all = chain_from(heap, 256)
  if not heap.starts_with("HEAPSNP1") or word(heap, 8) != u64(heap.size) { return none }
  if (all.last()?.end else 256) != heap.size { return none }

  for list in 0..15 {
    root = 16 + 16 * list
    var nodes: List<Int> = [root]
    for block in all {
      size = block.end - block.start
      fits = size >= 32 << list and (size < 64 << list or list == 14)
      if block.state == free and fits { nodes.push(block.start) }
    }

    for i, node in nodes {
      links = if node == root { node } else { node + 8 }
      if word(heap, links) != u64(nodes[(i + 1) % nodes.size]) { return none }
      if word(heap, links + 8) != u64(nodes[(i - 1).floor_mod(nodes.size)]) { return none }
    }
  }

  all
}

data Witness { start: Int, end: Int, low: Int, high: Int, blocks: List<PlainBlock> }

// Tries every offset as the start of a chain, which may be empty.
fn witnesses(heap: [u8], min_length: Int) -> List<Witness> {
  is_whole = word(heap, 8) == u64(heap.size)
  var found = List<Witness>()
  for start in 256..=heap.size by 16 {
    if found.any(witness => witness.blocks.any(block => block.end == start)) { continue }
    blocks = chain_from(heap, start)
    end = blocks.last()?.end else start
    is_anchored = start == 256 or (end == heap.size and is_whole)
    if not is_anchored and blocks.size < min_length { continue }

    foot = word(heap, start - 8)
    low = block_for(foot, start - size_in(foot))?.start else start
    high = block_for(word(heap, end), end)?.end else end
    found.push(Witness { start, end, low, high, blocks })
  }

  found
}

// Returns the blocks that the tags vouch for, before the free lists have their say.
pub fn trusted(heap: [u8], min_length: Int) -> List<PlainBlock> {
  var heard = List<Witness>()
  for witness in witnesses(heap, min_length).sorted_by(each_one => each_one.start - each_one.end) {
    if not heard.any(larger => larger.low <= witness.start and witness.end <= larger.high) {
      heard.push(witness)
    }
  }

  var sound = List<PlainBlock>()
  for witness in heard {
    others = heard.filter(other => other.start != witness.start)
    for block in witness.blocks {
      if others.all(other => block.end <= other.low or other.high <= block.start) {
        sound.push(block)
      }
    }
  }

  sound.sorted_by(block => block.start)
}
