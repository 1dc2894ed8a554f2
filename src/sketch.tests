// Small heaps for tests, drawn with one character for each cell of 64 bytes. A block starts at a
// `u` (used), an `f` (free) or an `x` (fenced), and goes on through any dashes. A drawing of a
// layout also has a `?` for each doubtful cell.
import ./blocks { Block, State }
import ./header
import ./layout { Layout }

pub fn cell(number: Int) -> Size { 256 + 64 * number }

table state_for(letter: u8) -> State {
  'u'  => :used
  'f'  => :free
  'x'  => :fenced
  else => panic("no block starts with that")
}

fn blocks_in(drawing: Str, first_cell: Int) -> List<Block> {
  var found = List<Block>(), at = 0
  while at < drawing.size {
    next = drawing.bytes.skip(at + 1, "-")
    (start, end) = (cell(first_cell + at), cell(first_cell + next))
    found.push(Block { start, end, state: state_for(drawing[at]) })
    at = next
  }

  found
}

pub fn heap_of(drawing: Str) -> List<u8> {
  var heap = List.filled(cell(drawing.size), u8(0xaa)), writer = header.Writer.new()
  for block in blocks_in(drawing, 0) {
    block.write_tags(edit heap)
    if block.state is :free { writer.add_free(edit heap, block) }
  }

  writer.finish(edit heap)
  heap
}

// Writes just the tags of these blocks, as if they were left over from an earlier time.
pub fn add_stale(edit heap: [u8], first_cell: Int, drawing: Str) {
  for block in blocks_in(drawing, first_cell) { block.write_tags(edit heap) }
}

// Writes just the head of a block, as if the program had stopped before it wrote the foot.
pub fn add_head(edit heap: [u8], first_cell: Int, drawing: Str) {
  heap.store_le64(cell(first_cell), blocks_in(drawing, first_cell)[0].tag())
}

pub fn add_foot(edit heap: [u8], first_cell: Int, drawing: Str) {
  block = blocks_in(drawing, first_cell)[0]
  heap.store_le64(block.foot(), block.tag())
}

pub fn smash_head(edit heap: [u8], number: Int) { heap[cell(number)..][..8].fill('A') }
pub fn smash_foot(edit heap: [u8], number: Int) { heap[cell(number + 1) - 8..][..8].fill('A') }

pub fn draw(layout: Layout) -> Text {
  var drawing = ""
  for index in 1..layout.span_count() {
    span = layout.span(index)
    cells = span.size().ceil_div(64)
    drawing.add(match span.kind {
      :sound(:used) => "u" + "-".repeat(cells - 1)
      :sound(:free) => "f" + "-".repeat(cells - 1)
      :sound(:fenced) => "x" + "-".repeat(cells - 1)
      :doubtful => "?".repeat(cells)
      :header => panic("only the first span is the header")
    })
  }

  drawing
}
