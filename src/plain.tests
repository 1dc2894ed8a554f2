// Slow, plain versions of the rules, for tests to compare with. They use nothing of the program's.

pub data PlainBlock { start: Int, end: Int, state: Int }

pub const used = 1
pub const free = 2
pub const fenced = 3

pub fn overlaps(a: PlainBlock, b: PlainBlock) -> Bool { a.start < b.end and b.start < a.end }

fn word(heap: [u8], at: Int) -> u64 { heap.le64(at) else 0 }
fn size_in(tag: u64) -> Int { Int(tag % (1 << 40)) / 16 * 16 }

fn block_for(tag: u64, start: Int) -> PlainBlock? {
  (size, state) = (size_in(tag), Int(tag % 16))
  if start < 256 or state is not 1..=3 or size < if state == fenced { 16 } else { 32 } {
    return none
  }

  block = PlainBlock { start, end: start + size, state }
  if tag_of(block) == tag { block } else { none }
}

pub fn tag_of(block: PlainBlock) -> u64 {
  low = u64(block.end - block.start + block.state)
  hash = ((u64(block.start) *% 0x9e3779b97f4a7c15) ^ low) *% 0xd6e8feb86659fd93
  ((hash >> 40) << 40) + low
}

pub fn head_at(heap: [u8], start: Int) -> PlainBlock? { block_for(word(heap, start), start) }

pub fn foot_before(heap: [u8], end: Int) -> PlainBlock? {
  foot = word(heap, end - 8)
  block_for(foot, end - size_in(foot))
}

fn whole_block(heap: [u8], start: Int) -> PlainBlock? {
  block = try head_at(heap, start)
  if word(heap, block.end - 8) == word(heap, start) { block } else { none }
}

pub fn chain_from(heap: [u8], start: Int) -> List<PlainBlock> {
  var chain = List<PlainBlock>(), at = start
  while whole_block(heap, at) is some(block) {
    chain.push(block)
    at = block.end
  }

  chain
}

pub fn list_of(block: PlainBlock) -> Int {
  var list = 0
  while list < 14 and block.end - block.start >= 64 << list { list += 1 }
  list
}

// Returns the blocks of a heap, or none if anything about it breaks the format.
pub fn parse(heap: [u8]) -> List<PlainBlock>? {
  all = chain_from(heap, 256)
  if not heap.starts_with("HEAPSNP1") or word(heap, 8) != u64(heap.size) { return none }
  if (all.last()?.end else 256) != heap.size { return none }

  for list in 0..15 {
    root = 16 + 16 * list
    var nodes: List<Int> = [root]
    for block in all {
      if block.state == free and list_of(block) == list { nodes.push(block.start) }
    }

    for i, node in nodes {
      links = if node == root { node } else { node + 8 }
      if word(heap, links) != u64(nodes[(i + 1) % nodes.size]) { return none }
      if word(heap, links + 8) != u64(nodes[(i - 1).floor_mod(nodes.size)]) { return none }
    }
  }

  all
}

// Returns the snapshot without any bytes that were added after the heap. The rules below are about
// what's left.
pub fn without_added_bytes(snapshot: [u8]) -> [u8] {
  size = word(snapshot, 8)
  if size % 16 != 0 or size < 256 or size >= u64(snapshot.size) { return snapshot }
  for at in Int(size)..snapshot.size {
    if at % 16 == 8 and foot_before(snapshot, at + 8) is not none { return snapshot }
  }

  snapshot[..Int(size)]
}

data Witness {
  start: Int,
  end: Int,
  low: Int,
  high: Int,
  blocks: List<PlainBlock>,
  is_anchored: Bool,
}

// Tries every offset as the start of a chain, which may be empty.
fn witnesses(heap: [u8], min_length: Int) -> List<Witness> {
  is_whole = word(heap, 8) == u64(heap.size)
  var found = List<Witness>()
  for start in 256..=heap.size by 16 {
    if found.any(witness => witness.blocks.any(block => block.end == start)) { continue }
    blocks = chain_from(heap, start)
    end = blocks.last()?.end else start
    is_anchored = start == 256 or (end == heap.size and is_whole)
    if not is_anchored and blocks.is_empty() { continue }

    low = foot_before(heap, start)?.start else start
    high = head_at(heap, end)?.end else end
    found.push(Witness { start, end, low, high, blocks, is_anchored })
  }

  // A short chain vouches for nothing, and only reaches what it covers between the two walks.
  forward_end = found[0].end
  backward_start =
    found.first_where(last => is_whole and last.end == heap.size)?.start else heap.size
  found.filter_map(witness => {
    if witness.is_anchored or witness.blocks.size >= min_length { return witness }
    (low, high) = (max(witness.start, forward_end), min(witness.end, backward_start))
    if low < high { Witness { ..witness, low, high, blocks: [] } } else { none }
  })
}

// Returns the blocks that the tags vouch for, before the free lists have their say.
pub fn trusted(heap: [u8], min_length: Int) -> List<PlainBlock> {
  var heard = List<Witness>()
  for witness in witnesses(heap, min_length).sorted_by(each_one => each_one.start - each_one.end) {
    is_covered = heard.any(larger => larger.low <= witness.start and witness.end <= larger.high)
    if witness.is_anchored or not is_covered { heard.push(witness) }
  }

  var sound = List<PlainBlock>()
  for witness in heard {
    others = heard.filter(other => other.start != witness.start)
    for block in witness.blocks {
      if others.all(other => block.end <= other.low or other.high <= block.start) {
        sound.push(block)
      }
    }
  }

  sound.sorted_by(block => block.start)
}

// A link that's held against its node. `field` is where it's kept.
pub data WrongLink { node: Int, field: Int, expected: Int }

// What the free lists say about the trusted blocks, and about the roots.
data Hearing {
  doubted: Set<Int> = Set(),
  linked_back_to: Set<Int> = Set(),
  wrong_links: List<WrongLink> = [],
}

fn field_of(node: Int, direction: Int) -> Int {
  node + (if node < 256 { 0 } else { 8 }) + (if direction == 1 { 0 } else { 8 })
}

// Returns where a node's link leads, or -1. A direction is 1 for next, and -1 for previous.
pub fn link(heap: [u8], node: Int, direction: Int) -> Int {
  if not 0 <= node <= heap.size { return -1 }
  value = heap.le64(field_of(node, direction)) else return -1
  if value <= 1 << 40 { Int(value) } else { -1 }
}

// Says whether a block could have been here, in a doubtful span or past a cut.
fn is_lost(heap: [u8], blocks: [PlainBlock], at: Int) -> Bool {
  declared = word(heap, 8)
  is_in_heap = at < heap.size or (declared % 16 == 0 and at < declared <= 1 << 40)
  at >= 256 and at % 16 == 0 and is_in_heap and not blocks.any(b => b.start <= at < b.end)
}

// Goes once around a list in one direction, a link at a time.
fn Hearing.go_around(edit self, heap: [u8], blocks: [PlainBlock], list: Int, direction: Int) {
  root = 16 + 16 * list
  members = blocks
    .filter(block => block.state == free and list_of(block) == list)
    .map(block => block.start)
    .sorted_by(start => start * direction)

  var at = root
  loop {
    ahead = members.filter(member => at == root or (member - at) * direction > 0)
    expected = ahead.first() else root
    to = link(heap, at, direction)
    passed = ahead.filter(member => to == root or (to - member) * direction > 0)
    in_use = blocks.first_where(block => block.start == to and block.state == used)
    is_onward = at == root or (to - at) * direction > 0
    is_possible = to == root
      or (is_onward and (members.has(to) or in_use is not none or is_lost(heap, blocks, to)))

    // A link that's returned may even lead into the middle of a block, or to one of another list.
    host = blocks.first_where(block => block.start <= to < block.end and not members.has(to))
    is_mutual = (is_possible or (is_onward and to % 16 == 0 and host is not none))
      and link(heap, to, -direction) == at

    // Off the ring, only a mutual link counts for anything.
    is_on_ring = at == root or members.has(at)
    is_believed = is_mutual
      or (is_on_ring
        and is_possible
        and passed.size < 2
        and (in_use.map(b => list_of(b) == list) else true))
    is_harmless = is_believed
      and passed.is_empty()
      and (in_use is none or link(heap, expected, -direction) == to)

    if is_mutual { @linked_back_to.add(at) }
    if is_on_ring and not is_mutual and not is_harmless {
      @doubted.add(at)
      @wrong_links.push(WrongLink { node: at, field: field_of(at, direction), expected })
    }

    if is_believed { @doubted.extend(passed) }
    if is_believed and host is some(block) { @doubted.add(block.start) }

    is_to_other_list = host is some(block) and block.start == to and block.state == free
    at = if is_mutual and not is_to_other_list {
      to
    } else {
      ahead.get(if is_believed { passed.size } else { 0 }) else root
    }

    if at == root { return }
  }
}

// Returns the used blocks that are described by a head or a foot outside all the trusted blocks.
fn used_by_doubtful_tags(heap: [u8], blocks: [PlainBlock]) -> List<PlainBlock> {
  var described = List<PlainBlock>()
  for at in 256..heap.size by 8 {
    for tag in [head_at(heap, at), foot_before(heap, at + 8)] {
      if tag is some(block) and block.state == used and not blocks.any(b => b.start <= at < b.end) {
        described.push(block)
      }
    }
  }

  described
}

pub data Verdict { sound: List<PlainBlock>, bad_roots: Int, wrong_links: List<WrongLink> }

// Returns what's left of the trusted blocks once the lists and other tags have had their say.
pub fn verdict(heap: [u8], min_length: Int) -> Verdict {
  blocks = trusted(heap, min_length)
  var hearing = Hearing {}
  for list in 0..15 {
    for direction in [1, -1] { hearing.go_around(heap, blocks, list, direction) }
  }

  maybe_live = used_by_doubtful_tags(heap, blocks)
  Verdict {
    sound: blocks.filter(block => {
      not hearing.doubted.has(block.start)
        and (block.state != free or hearing.linked_back_to.has(block.start))
        and (block.state != free or not maybe_live.any(other => overlaps(other, block)))
    }),
    bad_roots: hearing.doubted.count(node => node < 256),
    wrong_links: hearing.wrong_links,
  }
}

// Says who's to blame for one block's wrong links.
pub fn culprit_of_links(heap: [u8], wrong: [WrongLink]) -> Text {
  found = word(heap, wrong[0].field)
  if wrong.size == 1 and found != 0 and (found ^ u64(wrong[0].expected)).count_ones() == 1 {
    "a flipped bit"
  } else {
    "a write to this block after it was freed"
  }
}

// An unknown piece has no state, which is 0, and no tags.
pub data PlainPiece { block: PlainBlock, has_head: Bool = false, has_foot: Bool = false }

fn size_of(block: PlainBlock) -> Int { block.end - block.start }

fn piece_of(heap: [u8], block: PlainBlock) -> PlainPiece {
  has_head = head_at(heap, block.start) == block
  PlainPiece { block, has_head, has_foot: foot_before(heap, block.end) == block }
}

// Returns the pieces of a doubtful span. It searches all that's left for each tag that's lost.
pub fn pieces(heap: [u8], start: Int, end: Int) -> List<PlainPiece> {
  offsets = List.filled_by((end - start) / 16 + 1, i => start + 16 * i)
  heads = offsets.filter_map(at => head_at(heap, at))
  feet = offsets.filter_map(at => foot_before(heap, at))

  var found = List<PlainPiece>(), low = start, high = end
  loop {
    fitting = feet.filter(block => block.start == low and block.end <= high)
    block = head_at(heap, low) else fitting.max_by(size_of) else break
    if block.end > high { break }
    found.push(piece_of(heap, block))
    low = block.end
  }

  while high % 16 == 0 and (end < heap.size or word(heap, 8) == u64(heap.size)) {
    fitting = heads.filter(block => block.end == high and block.start >= low)
    block = foot_before(heap, high) else fitting.max_by(size_of) else break
    if block.start < low { break }
    found.push(piece_of(heap, block))
    high = block.start
  }

  if low < high {
    found.push(PlainPiece { block: PlainBlock { start: low, end: high, state: 0 } })
  }

  found.sorted_by(piece => piece.block.start)
}

pub data PlainScar { start: Int, end: Int, quote: List<u8>, culprits: List<Text> }

// A byte of a broken tag has the bits that differ from its piece's tag.
type ByteKind = fine | unknown | broken(wrong_bits: u8)

fn kind_of_byte(heap: [u8], block: PlainBlock, at: Int) -> ByteKind {
  if block.state == 0 { return :unknown }
  is_broken = (at < block.start + 8 and head_at(heap, block.start) is none)
    or (at >= block.end - 8 and foot_before(heap, block.end) is none)
  if is_broken { :broken(heap[at] ^ tag_of(block).le_bytes()[at % 8]) } else { :fine }
}

// Returns the scars of a doubtful span, going a byte at a time.
pub fn scars(heap: [u8], start: Int, end: Int) -> List<PlainScar> {
  blocks = pieces(heap, start, end).map(piece => piece.block)
  kinds = blocks.flat_map(block => {
    List.filled_by(size_of(block), i => kind_of_byte(heap, block, block.start + i))
  })

  var found = List<PlainScar>(), at = start
  for run in kinds.chunks_by(kind => kind is :fine) {
    if run.any(kind => kind is :broken(_)) {
      first = at + (run.find_where(kind => kind != :broken(0)) else panic("no byte is wrong"))
      last = at + (run.find_last_where(kind => kind != :broken(0)) else panic("no byte is wrong"))
      quote = copy heap[first..min(first + 32, last + 1)]
      culprits = culprits_of(heap, blocks, run, first, last)
      found.push(PlainScar { start: first, end: last + 1, quote, culprits })
    }

    at += run.size
  }

  found
}

pub fn is_in_zero_page(heap: [u8], at: Int) -> Bool {
  page = at - at % 4096
  heap[page..min(page + 4096, heap.size)].all(byte => byte == 0)
}

fn culprits_of(
  heap: [u8],
  blocks: [PlainBlock],
  run: [ByteKind],
  first: Int,
  last: Int,
) -> List<Text> {
  if is_in_zero_page(heap, first) { return ["a page that was lost or wiped"] }

  var found = List<Text>()
  wrong_bits = run.sum(kind => if kind is :broken(bits) { bits.count_ones() } else { 0 })
  if not run.has(:unknown) and wrong_bits == 1 { found.push("a flipped bit") }
  for block in blocks.filter(piece => piece.state == used) {
    name = "the block at 0x{block.start.hex(8)} ({size_of(block)} bytes)"
    if [block.end - 8, block.end - 7].has(first) { found.push("a write past the end of {name}") }
    if [block.start + 6, block.start + 7].has(last) {
      found.push("a write before the start of {name}")
    }
  }

  if found.is_empty() { ["a stray write"] } else { found }
}
