// Guesses what broke a free block's links, or the tags in a span that no chain covers.
//
// Such a span begins where a trusted block or the header ends, so a block should start there. We
// look at what's left of that block's two tags. Any later damage in the same span isn't named.
import ./blocks { Block, grain, tag_size }
import ./findings { Problem }
import ./header

pub const page_size = 4096

// This takes time in proportion to the span's size, plus at most a page.
pub fn diagnose(heap: [u8], start: Size, end: Size) -> Problem {
  require blocks.header_size <= start < end <= heap.size
  claim never panics
  claim terminates

  if header.declared_size(heap) == start { return :beyond_heap }
  if blocks.starting_at(heap, start) is not none { return :overlap }
  if heap.size - start < tag_size { return :cut_short }
  block = blocks.by_head(heap, start) else return diagnose_head(heap, start, end)
  if block.end > heap.size { :cut_short } else { diagnose_foot(heap, block) }
}

// The block's head is valid, and its foot doesn't match.
fn diagnose_foot(heap: [u8], block: Block) -> Problem {
  if blocks.by_foot(heap, block.end) is not none { return :tags_disagree(block) }
  flipped_bit(heap, block.foot(), block.tag())
    else lost_page(heap, block.foot())
    else if block.state is :used { :overrun(block) } else { :smashed_tag(block.foot()) }
}

// There's no valid head at `start`.
fn diagnose_head(heap: [u8], start: Size, end: Size) -> Problem {
  if lost_page(heap, start) is some(problem) { return problem }
  block = find_by_foot(heap, start, end) else return :smashed_tag(start)
  flipped_bit(heap, start, block.tag())
    else if block.state is :used { :underrun(block) } else { :smashed_tag(start) }
}

// Returns the largest block that a foot says began at `start`, which is the span's first piece. A
// merge leaves the feet of smaller ones behind.
fn find_by_foot(heap: [u8], start: Size, limit: Size) -> Block? {
  for grains in reverse 1..=(limit - start) / grain {
    if blocks.by_foot(heap, start + grains * grain) is some(block) and block.start == start {
      return block
    }
  }

  none
}

// Chooses a node's finding from all that the lists hold against it, in the order that it was found.
pub fn diagnose_links(heap: [u8], node: Size, problems: [Problem]) -> Problem {
  require node + grain <= heap.size, not problems.is_empty()

  wrong_links = problems.filter(problem => problem is :bad_link(..))
  [:bad_link(side, found, expected)] = wrong_links else return problems[0]

  // A root such as 0x10 is one bit from zero, but a program is far likelier to have written a zero.
  if found == 0 {
    return lost_page(heap, header.link_field(node, side)) else problems[0]
  }

  is_flipped = problems[0] is :bad_link(..) and lone_bit(found ^ u64(expected)) is not none
  if is_flipped { :flipped_link(side, found, expected) } else { problems[0] }
}

// Returns the position of the only bit that's set, if there's just one.
fn lone_bit(word: u64) -> Int? {
  if word.count_ones() == 1 { word.trailing_zeros() } else { none }
}

pub fn flipped_bit(heap: [u8], tag_offset: Size, expected: u64) -> Problem? {
  bit = try lone_bit(heap.load_le64(tag_offset) ^ expected)
  :flipped_bit(tag_offset + bit / 8, bit % 8)
}

pub fn lost_page(heap: [u8], offset: Size) -> Problem? {
  page = offset / page_size * page_size
  if heap[page..].first_items(page_size).all(byte => byte == 0) { :lost_page(page) } else { none }
}
