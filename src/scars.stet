// Finds where a write crossed the tags of a doubtful span's pieces, and guesses what made it.
//
// A known piece has a valid tag, so no scar runs right through one. Each scar lies at a seam: the
// foot of one piece, any unknown bytes, and the head of the next.
import ./blocks { Block, tag_size }
import ./culprits
import ./findings { Problem }
import ./layout { Span }
import ./pieces { Piece }

const max_quote_size = 32

// A byte that was written may match the tag by chance, so a write can reach one byte past its scar.
const edge_size = 2

// The quote is a copy of the first bytes, since a repair may overwrite them before the report.
pub data Scar { start: Size, end: Size, quote: List<u8>, suspects: List<Problem> }

// Whether the scar lies between `start` and `end`, and quotes its first 32 bytes from this heap.
pub spec fn Scar.is_quoted_from(self, heap: [u8], start: Int, end: Int) -> Bool {
  start <= @start < @end <= end
    and @end <= heap.size
    and @quote == heap[@start..min(@end, @start + 32)]
}

// The bytes from `start` to `end` are unknown, if there are any. There's no block at a span's edge.
data Seam { before: Block?, start: Size, end: Size, after: Block? }

// This runs from a tag's first wrong byte to its last.
data BrokenTag { start: Size, end: Size, flipped_bit: Problem? }

// Returns the scars among a span's pieces, in address order.
pub fn find(heap: [u8], span: Span, split: [Piece]) -> List<Scar> {
  require span.start < span.end <= heap.size <= blocks.max_heap_size
  proved require pieces.fill(split, span.start, span.end)
  claim never panics
  claim terminates
  claim every scar in result { scar.is_quoted_from(heap, span.start, span.end) }

  var found = List<Scar>(), before: Block? = none
  for i, piece in split {
    invariant if before is some(block) {
      span.start <= block.start and i > 0 and block.end <= split[i - 1].end()
    }

    :known(block, _) = piece else continue
    seam = Seam { before, start: before?.end else span.start, end: block.start, after: block }
    if scar_at(heap, seam) is some(scar) { found.push(scar) }
    before = block
  }

  last = Seam { before, start: before?.end else span.start, end: span.end, after: none }
  if scar_at(heap, last) is some(scar) { found.push(scar) }
  found
}

fn scar_at(heap: [u8], seam: Seam) -> Scar? {
  proved require seam.start <= seam.end <= heap.size <= blocks.max_heap_size
  proved require if seam.before is some(block) { block.end == seam.start }
  proved require if seam.after is some(block) { block.start == seam.end and block.end <= heap.size }
  claim never panics
  claim if result is some(scar) {
    scar.is_quoted_from(heap, seam.before?.start else seam.start, seam.after?.end else seam.end)
  }

  (foot, head) = (broken_foot(heap, seam.before), broken_head(heap, seam.after))
  (first, last) = (try (foot else head), try (head else foot))
  has_unknown = seam.start < seam.end
  start = if has_unknown { min(first.start, seam.start) } else { first.start }
  end = if has_unknown { max(last.end, seam.end) } else { last.end }
  quote = copy heap[start..end].first_items(max_quote_size)

  if culprits.lost_page(heap, start) is some(problem) {
    return Scar { start, end, quote, suspects: [problem] }
  }

  var suspects = List<Problem>()
  if not has_unknown and (foot is none or head is none) and first.flipped_bit is some(problem) {
    suspects.push(problem)
  }

  if seam.before is some(block) and block.state is :used and start - block.foot() < edge_size {
    suspects.push(:overrun(block))
  }

  if seam.after is some(block)
      and block.state is :used
      and block.start + tag_size - end < edge_size {
    suspects.push(:underrun(block))
  }

  if suspects.is_empty() { suspects.push(:smashed_tag(start)) }
  Scar { start, end, quote, suspects }
}

fn broken_foot(heap: [u8], piece: Block?) -> BrokenTag? {
  block = try piece
  if blocks.by_foot(heap, block.end) is none { compare(heap, block.foot(), block) } else { none }
}

fn broken_head(heap: [u8], piece: Block?) -> BrokenTag? {
  block = try piece
  if blocks.by_head(heap, block.start) is none { compare(heap, block.start, block) } else { none }
}

// Compares the word at `at` with the block's tag, and returns none if they're the same.
fn compare(heap: [u8], at: Size, block: Block) -> BrokenTag? {
  require at + tag_size <= heap.size
  claim never panics
  claim if result is some(tag) { at <= tag.start < tag.end <= at + tag_size }

  wrong_bits = (heap.load_le64(at) ^ block.tag()).le_bytes()
  BrokenTag {
    start: at + try wrong_bits.find_where(byte => byte != 0),
    end: at + 1 + try wrong_bits.find_last_where(byte => byte != 0),
    flipped_bit: culprits.flipped_bit(heap, at, block.tag()),
  }
}
