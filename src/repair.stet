// Turns a snapshot into an undamaged heap, going by its layout alone.
import ./blocks { Block, grain, header_size }
import ./header
import ./layout { Layout, Span }

// Each doubtful span becomes one fenced block, which keeps all but its first and last 8 bytes. The
// free lists are rebuilt from the sound free blocks. A snapshot that ends off the grain is padded.
pub fn repair(edit heap: List<u8>, layout: Layout) {
  require heap.size == layout.size(), heap.size >= header_size

  heap.grow_to(heap.size.round_up(grain), 0)
  var writer = header.Writer.new()
  for index in 0..layout.span_count() {
    Span { start, end, kind } = layout.span(index)
    match kind {
      :doubtful => Block { start, end: end.round_up(grain), state: :fenced }.write_tags(edit heap)
      :sound(:free) => writer.add_free(edit heap, Block { start, end, state: :free })
      :header | :sound(:used) | :sound(:fenced) => {}
    }
  }

  writer.finish(edit heap)
}
