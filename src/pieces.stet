// Splits a doubtful span into the blocks that its remaining tags describe. One tag is enough here,
// and it may be stale, so a piece is only shown to the user, and is never trusted.
import ./blocks { Block, grain }
import ./header
import ./layout { Span }

pub type Piece = known(Block, Tags) | unknown(start: Size, end: Size)

// Which of a block's tags describe it.
pub table Tags | words: Str {
  both         | "both tags"
  head         | "its head"
  foot         | "its foot"
}

pub fn Piece.start(self) -> Size {
  match self {
    :known(block, _) => block.start
    :unknown(start, _) => start
  }
}

pub fn Piece.end(self) -> Size {
  match self {
    :known(block, _) => block.end
    :unknown(_, end) => end
  }
}

// Whether a known piece has just the tags that it names, which is at least one.
pub spec fn Piece.is_borne_out_by(self, heap: [u8]) -> Bool {
  :known(block, tags) = self else return true
  (heap.le64(block.start) == block.tag()) == (tags is :both | :head)
    and (heap.le64(block.foot()) == block.tag()) == (tags is :both | :foot)
}

// Whether the pieces go from `start` to `end` in order, with no gap and no overlap.
pub spec fn fill(pieces: [Piece], start: Int, end: Int) -> Bool {
  if pieces.is_empty() { return start == end }
  pieces[0].start() == start
    and pieces[pieces.size - 1].end() == end
    and (every piece in pieces { start <= piece.start() < piece.end() <= end })
    and (every i in 1..pieces.size { pieces[i - 1].end() == pieces[i].start() })
    and every i in 0..pieces.size, j in 0..i { pieces[j].end() <= pieces[i].start() }
}

pub spec fn are_borne_out(pieces: [Piece], heap: [u8]) -> Bool {
  every piece in pieces { piece.is_borne_out_by(heap) }
}

// Returns the span's pieces in address order. This takes time in proportion to its size.
pub fn split(heap: [u8], span: Span) -> List<Piece> {
  require blocks.header_size <= span.start < span.end <= heap.size <= blocks.max_heap_size
  claim never panics
  claim terminates
  claim fill(result, span.start, span.end), are_borne_out(result, heap)

  var pieces = walk_forward(heap, span.start, span.end)
  rest_start = pieces.last()?.end() else span.start

  // A cut can fall anywhere, so no block has to end there.
  is_cut = span.end == heap.size and header.declared_size(heap) != heap.size
  from_end: List<Piece> = if is_cut { [] } else { walk_backward(heap, rest_start, span.end) }
  rest_end = from_end.first()?.start() else span.end

  if rest_start < rest_end { pieces.push(:unknown(rest_start, rest_end)) }
  pieces.append(from_end)
  pieces
}

fn walk_forward(heap: [u8], start: Size, end: Size) -> List<Piece> {
  proved require start <= end <= heap.size <= blocks.max_heap_size
  claim never panics
  claim terminates
  claim fill(result, start, result.last()?.end() else start), are_borne_out(result, heap)
  claim (result.last()?.end() else start) <= end

  headless = headless_by_start(heap, start, end)
  var pieces = List<Piece>(), at = start
  while (blocks.by_head(heap, at) else headless.get(at)) is some(block) and block.end <= end {
    invariant start <= at <= end, fill(pieces, start, at), are_borne_out(pieces, heap)
    decreases end - at

    pieces.push(piece_for(heap, block))
    at = block.end
  }

  pieces
}

fn walk_backward(heap: [u8], start: Size, end: Size) -> List<Piece> {
  proved require start <= end <= heap.size <= blocks.max_heap_size
  claim never panics
  claim terminates
  claim fill(result, result.first()?.start() else end, end), are_borne_out(result, heap)
  claim (result.first()?.start() else end) >= start

  footless = footless_by_end(heap, start, end)
  var pieces = List<Piece>(), at = end
  while (blocks.by_foot(heap, at) else footless.get(at)) is some(block) and block.start >= start {
    invariant start <= at <= end, are_borne_out(pieces, heap)
    invariant at == (pieces.last()?.start() else end)
    invariant pieces.is_empty() or pieces[0].end() == end
    invariant every piece in pieces { at <= piece.start() < piece.end() <= end }
    invariant every i in 1..pieces.size { pieces[i].end() == pieces[i - 1].start() }
    invariant every i in 0..pieces.size, j in 0..i { pieces[i].end() <= pieces[j].start() }
    decreases at

    pieces.push(piece_for(heap, block))
    at = block.start
  }

  pieces.reverse()
  pieces
}

// For each offset with no valid head, finds the largest block in the range that a foot says starts
// there. One pass serves the whole walk, since a search for each lost head would be quadratic.
fn headless_by_start(heap: [u8], start: Size, end: Size) -> Map<Size, Block> {
  proved require end <= heap.size <= blocks.max_heap_size
  claim never panics
  claim every at, block in result { block.start == at and heap.le64(block.foot()) == block.tag() }

  var found = Map<Size, Block>()
  for at in start + grain..=end by grain {
    if blocks.by_foot(heap, at) is some(block)
        and block.start >= start
        and blocks.by_head(heap, block.start) is none {
      found[block.start] = block
    }
  }

  found
}

// This is the mirror image, for each offset with no valid foot before it.
fn footless_by_end(heap: [u8], start: Size, end: Size) -> Map<Size, Block> {
  proved require end <= heap.size <= blocks.max_heap_size
  claim never panics
  claim every at, block in result { block.end == at and heap.le64(block.start) == block.tag() }

  var found = Map<Size, Block>()
  for at in start..end by grain {
    if blocks.by_head(heap, at) is some(block)
        and block.end <= end
        and blocks.by_foot(heap, block.end) is none
        and not found.has(block.end) {
      found[block.end] = block
    }
  }

  found
}

fn piece_for(heap: [u8], block: Block) -> Piece {
  proved require heap.le64(block.start) == block.tag() or heap.le64(block.foot()) == block.tag()
  claim result.is_borne_out_by(heap), result.start() == block.start, result.end() == block.end

  has_head = heap.le64(block.start) == block.tag()
  has_foot = heap.le64(block.foot()) == block.tag()
  :known(block, if not has_head { :foot } else if has_foot { :both } else { :head })
}
