// Splits a doubtful span into the blocks that its remaining tags describe. One tag is enough here,
// and it may be stale, so a piece is only shown to the user, and is never trusted.
import ./blocks { Block, grain }
import ./header
import ./layout { Span }

pub type Piece = known(Block, Tags) | unknown(start: Size, end: Size)

// Which of a block's tags describe it.
pub table Tags | words: Str {
  both         | "both tags"
  head         | "its head"
  foot         | "its foot"
}

pub fn Piece.start(self) -> Size {
  match self {
    :known(block, _) => block.start
    :unknown(start, _) => start
  }
}

pub fn Piece.end(self) -> Size {
  match self {
    :known(block, _) => block.end
    :unknown(_, end) => end
  }
}

// Returns the span's pieces in address order. This takes time in proportion to its size.
pub fn split(heap: [u8], span: Span) -> List<Piece> {
  require blocks.header_size <= span.start < span.end <= heap.size

  var pieces = walk_forward(heap, span.start, span.end)
  rest_start = pieces.last()?.end() else span.start

  // A cut can fall anywhere, so no block has to end there.
  is_cut = span.end == heap.size and header.declared_size(heap) != heap.size
  from_end: List<Piece> = if is_cut { [] } else { walk_backward(heap, rest_start, span.end) }
  rest_end = from_end.last()?.start() else span.end

  if rest_start < rest_end { pieces.push(:unknown(rest_start, rest_end)) }
  for piece in reverse from_end { pieces.push(piece) }
  pieces
}

fn walk_forward(heap: [u8], start: Size, end: Size) -> List<Piece> {
  headless = headless_by_start(heap, start, end)
  var pieces = List<Piece>(), at = start
  while (blocks.by_head(heap, at) else headless.get(at)) is some(block) and block.end <= end {
    pieces.push(piece_for(heap, block))
    at = block.end
  }

  pieces
}

// Returns the pieces from last to first.
fn walk_backward(heap: [u8], start: Size, end: Size) -> List<Piece> {
  footless = footless_by_end(heap, start, end)
  var pieces = List<Piece>(), at = end
  while (blocks.by_foot(heap, at) else footless.get(at)) is some(block) and block.start >= start {
    pieces.push(piece_for(heap, block))
    at = block.start
  }

  pieces
}

// For each offset with no valid head, finds the largest block in the range that a foot says starts
// there. One pass serves the whole walk, since a search for each lost head would be quadratic.
fn headless_by_start(heap: [u8], start: Size, end: Size) -> Map<Size, Block> {
  var found = Map<Size, Block>()
  for at in start + grain..=end by grain {
    if blocks.by_foot(heap, at) is some(block)
        and block.start >= start
        and blocks.by_head(heap, block.start) is none {
      found[block.start] = block
    }
  }

  found
}

// This is the mirror image, for each offset with no valid foot before it.
fn footless_by_end(heap: [u8], start: Size, end: Size) -> Map<Size, Block> {
  var found = Map<Size, Block>()
  for at in start..end by grain {
    if blocks.by_head(heap, at) is some(block)
        and block.end <= end
        and blocks.by_foot(heap, block.end) is none
        and not found.has(block.end) {
      found[block.end] = block
    }
  }

  found
}

// At least one of the block's tags has to be there.
fn piece_for(heap: [u8], block: Block) -> Piece {
  has_head = heap.le64(block.start) == block.tag()
  has_foot = heap.le64(block.foot()) == block.tag()
  :known(block, if not has_head { :foot } else if has_foot { :both } else { :head })
}
