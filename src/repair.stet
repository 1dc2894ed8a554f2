// Turns a snapshot into an undamaged heap, going by its layout alone.
import ./blocks { Block, grain, header_size }
import ./header
import ./layout { Layout, Span }

// Each doubtful span becomes one fenced block, which keeps all but its first and last 8 bytes. The
// free lists are rebuilt from the sound free blocks. A snapshot that ends off the grain is padded.
pub fn repair(edit heap: List<u8>, layout: Layout) {
  require heap.size == layout.size(), heap.size >= header_size

  // No byte of a sound block that's in use is changed, nor of one that was fenced off before.
  claim every i in 0..layout.span_count() { is_kept(layout.span(i), old heap, heap) }

  // Every doubtful span ends up fenced off.
  claim every i in 0..layout.span_count() { is_fenced_if_doubtful(layout.span(i), heap) }

  spec before = heap
  heap.grow_to(heap.size.round_up(grain), 0)
  var writer = header.Writer.new()
  for index in 0..layout.span_count() {
    invariant heap.size == before.size.round_up(grain)
    invariant every i in 0..layout.span_count() { is_kept(layout.span(i), before, heap) }
    invariant every i in 0..index { is_fenced_if_doubtful(layout.span(i), heap) }
    invariant every list in 0..header.list_count { is_safe_node(layout, writer.last_nodes[list]) }

    Span { start, end, kind } = layout.span(index)
    match kind {
      :doubtful => Block { start, end: end.round_up(grain), state: :fenced }.write_tags(edit heap)
      :sound(:free) => writer.add_free(edit heap, Block { start, end, state: :free })
      :header | :sound(:used) | :sound(:fenced) => {}
    }
  }

  writer.finish(edit heap)
}

spec fn is_kept(span: Span, before: [u8], after: [u8]) -> Bool {
  if span.kind is :sound(:used) | :sound(:fenced) {
    every at in span.start..span.end { after[at] == before[at] }
  }
}

spec fn is_fenced_if_doubtful(span: Span, heap: [u8]) -> Bool {
  if span.kind is :doubtful {
    blocks.has_tags(heap, Block {
      start: span.start,
      end: span.end.round_up(grain),
      state: :fenced,
    })
  }
}

// Whether a node's links lie in the header, or else touch nothing but a sound free block.
spec fn is_safe_node(layout: Layout, node: Int) -> Bool {
  node + 16 <= header_size
    or (node >= header_size and every i in 0..layout.span_count() {
      span = layout.span(i)
      span.kind is :sound(:free) or span.end.round_up(grain) <= node or node + 24 <= span.start
    })
}
