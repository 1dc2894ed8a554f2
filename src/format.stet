// Says what an undamaged heap is, for claims to use. It follows "The heap" in README.md.
import ./blocks { header_size, max_heap_size, padded }
import ./header { ListNumber, are_neighbors, list_count, root }
import ./layout { Layout }

pub spec fn is_undamaged(heap: [u8]) -> Bool {
  claim if result { is_filled_from(heap, header_size) } by {
    prove if result { is_listed_from(heap, header_size, 0, root(0)) }
  }

  header_size <= heap.size <= max_heap_size
    and header.is_whole(heap)
    and every list in 0..list_count { is_listed_from(heap, header_size, list, root(list)) }
}

// Whether blocks fill the heap from `at` to its end, and the list goes from the node `last` through
// each of them that belongs on it, and then back to its root.
spec fn is_listed_from(heap: [u8], at: Size, list: ListNumber, last: Size) -> Bool {
  require at <= heap.size <= max_heap_size, last < max_heap_size
  decreases heap.size - at
  claim if result { is_filled_from(heap, at) }

  if at == heap.size { return are_neighbors(heap, last, root(list)) }
  block = blocks.starting_at(heap, at) else return false
  if block.state is :free and header.list_for(block) == list {
    are_neighbors(heap, last, at) and is_listed_from(heap, block.end, list, at)
  } else {
    is_listed_from(heap, block.end, list, last)
  }
}

// Whether blocks fill the heap from `at` to its end.
pub spec fn is_filled_from(heap: [u8], at: Size) -> Bool {
  decreases max(heap.size - at, 0)
  claim if result and at % 16 == 0 { heap.size % 16 == 0 }

  if at >= heap.size or heap.size > max_heap_size { return at == heap.size }
  blocks.starting_at(heap, at) is some(block) and is_filled_from(heap, block.end)
}

// A heap with a layout's tags is undamaged just if it has a whole header and that layout's lists.
pub proof fn undamaged_if_linked(heap: [u8], layout: Layout) {
  require layout.is_tagged_in(heap)
  claim is_undamaged(heap) == (header.is_whole(heap) and layout.is_linked_in(heap))

  prove every list in 0..list_count {
    is_listed_from(heap, header_size, list, root(list)) == is_linked_from(heap, layout, 1, list)
  } by {
    listed_as_laid_out(heap, layout, 1, list)
  }
}

spec fn is_linked_from(heap: [u8], layout: Layout, first: Int, list: ListNumber) -> Bool {
  layout.is_closed_in(heap, list)
    and every i in first..layout.span_count() { layout.is_joined_in(heap, i, list) }
}

proof fn listed_as_laid_out(heap: [u8], layout: Layout, index: Int, list: ListNumber) {
  require layout.is_tagged_in(heap), 0 < index <= layout.span_count()
  decreases layout.span_count() - index
  claim is_listed_from(
    heap,
    padded(layout.span(index - 1).end),
    list,
    layout.node_before(index, list),
  ) == is_linked_from(heap, layout, index, list)

  if index < layout.span_count() {
    prove blocks.starting_at(heap, layout.span(index).start) == layout.copied_block(index) by {
      blocks.tags_are_read(heap, layout.copied_block(index))
    }

    listed_as_laid_out(heap, layout, index + 1, list)
  }
}
