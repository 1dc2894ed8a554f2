// Blocks, and the tags at their ends.
//
// A heap is a header and then blocks, with no gaps. Each block begins and ends with the same
// little-endian 64-bit tag, which we call its head and its foot:
//
//   bits 0 to 3    the state
//   bits 4 to 39   the size in bytes, including both tags, which is a multiple of 16
//   bits 40 to 63  the seal, a hash of the other bits and of where the block starts
//
// The seal keeps ordinary data from passing for a tag. It can't tell a live tag from a stale one,
// which an allocator leaves behind when it merges blocks.

pub const header_size = 256
pub const grain = 16
pub const tag_size = 8
pub const max_heap_size = 1 << 40

const seal_shift = 40
const state_mask: u64 = 0xf
const size_mask: u64 = 0xff_ffff_fff0

// A free block needs room for its links. A fenced one is neither in use nor ever handed out.
pub table State | code: u64 | min_size: Int {
  used          | 1         | 32
  free          | 2         | 32
  fenced        | 3         | 16
}

pub data Block { start: Size, end: Size, state: State } where is_possible(start, end, state)

pub fn is_possible(start: Int, end: Int, state: State) -> Bool {
  header_size <= start < end <= max_heap_size
    and start % grain == 0
    and end % grain == 0
    and end - start >= state.min_size
}

// Returns where a snapshot of this size ends in the repaired copy.
pub fn padded(size: Size) -> Int {
  claim never panics

  size.round_up(grain)
}

pub fn Block.size(self) -> Size { @end - @start }

// Returns the offset of the foot. The head is at the block's start.
pub fn Block.foot(self) -> Size { @end - tag_size }

pub fn Block.tag(self) -> u64 {
  fields = u64(@size()) | @state.code
  fields | (seal(@start, fields) << seal_shift)
}

pub fn Block.write_tags(self, edit heap: [u8]) {
  require @end <= heap.size
  claim has_tags(heap, self)
  claim every at in 0..heap.size { @is_in_tag(at) or heap[at] == old heap[at] }

  heap.store_le64(@start, @tag())
  heap.store_le64(@foot(), @tag())
}

pub spec fn Block.is_in_tag(self, at: Int) -> Bool {
  @start <= at < @start + tag_size or @end - tag_size <= at < @end
}

pub spec fn has_tags(heap: [u8], block: Block) -> Bool {
  heap.le64(block.start) == block.tag() and heap.le64(block.foot()) == block.tag()
}

// No block that has its tags is overlooked.
pub proof fn tags_are_read(heap: [u8], block: Block) {
  require heap.size <= max_heap_size, has_tags(heap, block)
  claim starting_at(heap, block.start) == block

  tag_is_decoded(block)
}

proof fn tag_is_decoded(block: Block) {
  claim decode(block.tag(), block.start) == block

  fields = u64(block.size()) | block.state.code
  prove block.tag() & size_mask == block.size()
    and block.tag() & state_mask == block.state.code by bits
  prove block.tag() >> seal_shift == seal(block.start, fields) by bits
}

pub proof fn tags_survive(before: [u8], after: [u8], block: Block) {
  require before.size == after.size <= max_heap_size, has_tags(before, block)
  require every at in 0..before.size {
    if block.is_in_tag(at) { after[at] == before[at] }
  }

  claim has_tags(after, block)
}

fn seal(start: Size, fields: u64) -> u64 {
  (((u64(start) *% 0x9e37_79b9_7f4a_7c15) ^ fields) *% 0xd6e8_feb8_6659_fd93) >> seal_shift
}

table state_of(code: u64) -> State? {
  1    => :used
  2    => :free
  3    => :fenced
  else => none
}

// Returns the block that the tag describes, if it's a valid tag for a block at `start`.
inline fn decode(tag: u64, start: Size) -> Block? {
  claim if result is some(block) { block.start == start and block.tag() == tag }

  if seal(start, tag & (size_mask | state_mask)) != tag >> seal_shift { return none }
  state = try state_of(tag & state_mask)
  end = start + Int(tag & size_mask)
  if is_possible(start, end, state) { Block { start, end, state } } else { none }
}

// Returns the block that a valid head at `start` describes, whatever has become of its foot. The
// block may end beyond the snapshot.
pub fn by_head(heap: [u8], start: Size) -> Block? { decode(try heap.le64(start), start) }

// Returns the block that a valid foot just before `end` describes, whatever has become of its head.
pub fn by_foot(heap: [u8], end: Size) -> Block? {
  tag = try heap.le64(end - tag_size)
  decode(tag, try Size.of(end - Int(tag & size_mask)))
}

// Returns the block that starts at `start`, if its two tags agree.
pub fn starting_at(heap: [u8], start: Size) -> Block? {
  claim never panics
  claim if result is some(block) { block.start == start and has_tags(heap, block) }

  block = try by_head(heap, start)
  if heap.le64(block.foot()) == heap.load_le64(start) { block } else { none }
}

// Returns the block that ends at `end`, if its two tags agree.
pub fn ending_at(heap: [u8], end: Size) -> Block? {
  claim never panics
  claim if result is some(block) { block.end == end and has_tags(heap, block) }

  block = try by_foot(heap, end)
  if heap.load_le64(block.start) == heap.load_le64(block.foot()) { block } else { none }
}
