// Turns a snapshot into an undamaged heap, going by its layout alone.
part proofs/repair

import ./blocks { Block, grain, header_size, padded }
import ./format
import ./header { ListNumber, Side, list_count }
import ./layout { Layout, Span }

// Each doubtful span becomes one fenced block, which keeps all but its first and last 8 bytes. The
// free lists are rebuilt from the sound free blocks. A snapshot that ends off the grain is padded.
pub fn repair(edit heap: List<u8>, layout: Layout) {
  require heap.size == layout.size(), heap.size >= header_size
  proved require layout.is_borne_out_by(heap)
  claim never panics
  claim terminates

  // Beyond the header, nothing changes but a new fence's tags and a sound free block's links.
  claim every i in 1..layout.span_count() { is_kept(layout.span(i), old heap, heap) }

  // Every doubtful span ends up fenced off, and every sound block keeps its tags.
  claim layout.is_tagged_in(heap)

  // The copy is an undamaged heap, whose lists hold just the sound free blocks.
  claim format.is_undamaged(heap), layout.is_linked_in(heap)

  // So whichever way an allocator goes around a list, it's never offered anything else.
  claim every list in 0..list_count, side: Side {
    stays_on_sound_free_blocks(heap, layout, list, side)
  }

  // An undamaged heap in which nothing was doubted is copied exactly.
  claim if format.is_undamaged(old heap) and layout.is_all_sound() { heap == old heap }

  prove if format.is_undamaged(heap) and layout.is_all_sound() {
    heap.size % grain == 0 and layout.is_linked_in(heap)
  } by {
    format.undamaged_if_linked(heap, layout)
  }

  heap.grow_to(padded(heap.size), 0)
  fence_off(edit heap, layout)
  spec fenced = heap
  relink(edit heap, layout)
  prove every i in 1..layout.span_count() { blocks.has_tags(heap, layout.copied_block(i)) } by {
    blocks.tags_survive(fenced, heap, layout.copied_block(i))
  }

  proof format.undamaged_if_linked(heap, layout)
  prove every list in 0..list_count, side: Side {
    stays_on_sound_free_blocks(heap, layout, list, side)
  } by {
    rings_are_closed(heap, layout, list, side)
  }
}

// Whether a link from the list's root, or from any of its blocks, leads to one of those too.
spec fn stays_on_sound_free_blocks(
  heap: [u8],
  layout: Layout,
  list: ListNumber,
  side: Side,
) -> Bool {
  every i in 0..layout.span_count() {
    if i == 0 or layout.is_on(i, list) {
      any j in 0..layout.span_count() {
        (j == 0 or layout.is_on(j, list))
          and header.link(heap, layout.node(i, list), side) == u64(layout.node(j, list))
      }
    }
  }
}

pub spec fn is_kept(span: Span, before: [u8], after: [u8]) -> Bool {
  every at in span.start..span.end {
    after[at] == before[at] or is_in_fence_tag(span, at) or is_in_link(span, at)
  }
}

spec fn is_in_fence_tag(span: Span, at: Int) -> Bool {
  span.kind is :doubtful
    and (span.start <= at < span.start + 8 or padded(span.end) - 8 <= at < padded(span.end))
}

spec fn is_in_link(span: Span, at: Int) -> Bool {
  span.kind is :sound(:free) and span.start + 8 <= at < span.start + 24
}

fn fence_off(edit heap: [u8], layout: Layout) {
  proved require heap.size == padded(layout.size()), layout.is_borne_out_by(heap)
  claim never panics
  claim layout.is_tagged_in(heap)
  claim if layout.is_all_sound() { heap == old heap }
  claim every i in 0..layout.span_count(), at in layout.span(i).start..layout.span(i).end {
    heap[at] == old heap[at] or is_in_fence_tag(layout.span(i), at)
  }

  for index in 1..layout.span_count() {
    invariant every i in 1..layout.span_count() {
      if i < index or layout.span(i).kind is :sound(_) {
        blocks.has_tags(heap, layout.copied_block(i))
      }
    }

    Span { start, end, kind } = layout.span(index)
    if kind is :doubtful {
      spec unfenced = heap
      Block { start, end: padded(end), state: :fenced }.write_tags(edit heap)
      prove every i in 1..layout.span_count() {
        if i != index and blocks.has_tags(unfenced, layout.copied_block(i)) {
          blocks.has_tags(heap, layout.copied_block(i))
        }
      } by {
        blocks.tags_survive(unfenced, heap, layout.copied_block(i))
      }
    }
  }
}

fn relink(edit heap: [u8], layout: Layout) {
  proved require heap.size == padded(layout.size())
  claim never panics
  claim header.is_whole(heap), layout.is_linked_in(heap)
  claim if header.is_whole(old heap) and layout.is_linked_in(old heap) { heap == old heap }
  claim every at in header_size..heap.size { heap[at] == old heap[at] or is_in_a_link(layout, at) }

  spec before = heap
  var writer = header.Writer.new()
  for index in 1..layout.span_count() {
    invariant every list in 0..list_count {
      writer.last_nodes[list] == layout.node_before(index, list)
    }

    invariant every list in 0..list_count, i in 1..index { layout.is_joined_in(heap, i, list) }
    invariant if layout.is_linked_in(before) { heap == before }
    invariant every at in header_size..heap.size {
      heap[at] == before[at] or is_in_a_link(layout, at)
    }

    Span { start, end, kind } = layout.span(index)
    if kind is :sound(:free) {
      writer.add_free(edit heap, Block { start, end, state: :free })
    }
  }

  spec open = heap
  writer.finish(edit heap)
  prove every list in 0..list_count, i in 1..layout.span_count() {
    layout.is_joined_in(heap, i, list)
  } by {
    prove layout.is_joined_in(open, i, list)
    prove if layout.is_on(i, list) {
      every other in 0..list_count { writer.last_nodes[other] != layout.node_before(i, list) }
    }
  }
}

spec fn is_in_a_link(layout: Layout, at: Int) -> Bool {
  any i in 1..layout.span_count() { is_in_link(layout.span(i), at) }
}
