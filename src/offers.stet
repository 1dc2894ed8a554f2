// Says what has to be true of a block before it's offered as free space, for claims to use. These
// are about the harm of handing out live data, and don't say how the tags or the lists are checked.
import ./blocks { Block, header_size, max_heap_size, tag_size }
import ./header { ListNumber, Side, link, list_count, root }
import ./layout { Layout, Span }

// Whether the snapshot's links bear out every block that the layout calls free.
pub spec fn are_safe(heap: [u8], layout: Layout) -> Bool {
  every list in 0..list_count, i in 1..layout.span_count() {
    if layout.is_on(i, list) {
      at = layout.span(i).start
      is_linked_back_to(heap, at)
        and leads_on(heap, layout, list, :next, at)
        and leads_on(heap, layout, list, :previous, at)
    }
  }
}

// Doubting more blocks never makes the others unsafe to offer.
pub proof fn stay_safe(heap: [u8], before: Layout, after: Layout) {
  require are_safe(heap, before), after.only_doubts(before)
  claim are_safe(heap, after)
}

// Nor do bytes that are added to a heap of the size that its header gives.
pub proof fn stay_safe_if_added_to(snapshot: [u8], alone: Layout, layout: Layout) {
  require alone.size() <= snapshot.size <= max_heap_size, layout.only_adds_doubt(alone)
  require header.declared_size(snapshot) == alone.size()
  require are_safe(snapshot[..alone.size()], alone)
  claim are_safe(snapshot, layout)

  heap = snapshot[..alone.size()]
  prove header.declared_size(heap) == heap.size
  prove every list in 0..list_count, i in 1..layout.span_count() {
    layout.is_on(i, list) == alone.is_on(i, list)
  }

  prove every node: Size, side: Side {
    if link(heap, node, side) is some(to) { link(snapshot, node, side) == to }
  }

  prove every at: Size {
    if is_linked_back_to(heap, at) { is_linked_back_to(snapshot, at) }
  }

  prove every list in 0..list_count, side: Side, from: Size {
    if leads_on(heap, alone, list, side, from) { leads_on(snapshot, layout, list, side, from) }
  }
}

// Whether every root's links agree with the layout.
pub spec fn roots_lead_on(heap: [u8], layout: Layout) -> Bool {
  every list in 0..list_count {
    leads_on(heap, layout, list, :next, root(list))
      and leads_on(heap, layout, list, :previous, root(list))
  }
}

// Whether one of a node's two neighbors agrees that it's on a list.
pub spec fn is_linked_back_to(heap: [u8], at: Size) -> Bool {
  (link(heap, at, :next) is some(to)
      and to < max_heap_size
      and link(heap, Int(to), :previous) == u64(at))
    or (link(heap, at, :previous) is some(to)
      and to < max_heap_size
      and link(heap, Int(to), :next) == u64(at))
}

// Whether a link leads to the list's root, or else onward to one of its free blocks or to a place
// that's lost. So it doesn't lead into a sound block that's in use. Nor may it pass over any of the
// list's free blocks.
pub spec fn leads_on(heap: [u8], layout: Layout, list: ListNumber, side: Side, from: Size) -> Bool {
  to = link(heap, from, side) else return false
  (to == root(list)
      or (is_onward(from, to, side)
        and (layout.is_listed_at(to, list) or is_lost(heap, layout, to))))
    and every i in 1..layout.span_count() {
      if layout.is_on(i, list) { not is_between(from, layout.span(i).start, to, side) }
    }
}

// Whether a list that's followed on this side would come to `to` after `from`. It starts and ends
// at a root.
pub spec fn is_onward(from: Int, to: Int, side: Side) -> Bool {
  from < header_size or to < header_size or if side is :next { from < to } else { from > to }
}

pub spec fn is_between(from: Int, at: Int, to: Int, side: Side) -> Bool {
  is_onward(from, at, side) and is_onward(at, to, side)
}

// Whether an offset is in a doubtful span, or in a part of the heap that was cut off.
pub spec fn is_lost(heap: [u8], layout: Layout, at: Int) -> Bool {
  (heap.size <= at and header.declared_size(heap) is some(size) and at < size)
    or any i in 1..layout.span_count() {
      layout.span(i).kind is :doubtful and layout.span(i).start <= at < layout.span(i).end
    }
}

// Whether no byte that the layout calls free is called used by a valid head or foot, at any offset
// in a span that's doubtful in `surveyed`.
pub spec fn heed_used_tags(heap: [u8], surveyed: Layout, layout: Layout) -> Bool {
  every i in 1..layout.span_count() {
    if layout.span(i).kind is :sound(:free) { not is_called_used(heap, surveyed, layout.span(i)) }
  }
}

// The same, for a tag in the bytes that were added after the heap's end.
pub spec fn heed_added_tags(snapshot: [u8], heap_end: Size, layout: Layout) -> Bool {
  every i in 1..layout.span_count(), at in heap_end..snapshot.size {
    if layout.span(i).kind is :sound(:free) { not tag_calls_used(snapshot, at, layout.span(i)) }
  }
}

pub spec fn is_called_used(heap: [u8], surveyed: Layout, span: Span) -> Bool {
  any i in 1..surveyed.span_count(), at in surveyed.span(i).start..surveyed.span(i).end {
    surveyed.span(i).kind is :doubtful and tag_calls_used(heap, at, span)
  }
}

// Whether the word at this offset is a valid head or foot of a used block that overlaps the span.
pub spec fn tag_calls_used(heap: [u8], at: Size, span: Span) -> Bool {
  at < max_heap_size
    and (is_used_in(blocks.by_head(heap, at), span)
      or is_used_in(blocks.by_foot(heap, at + tag_size), span))
}

spec fn is_used_in(described: Block?, span: Span) -> Bool {
  described is some(block)
    and block.state is :used
    and block.start < span.end
    and span.start < block.end
}
