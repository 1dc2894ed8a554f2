// Lemmas for repair.stet.
part of repair

proof fn rings_are_closed(heap: [u8], layout: Layout, list: ListNumber, side: Side) {
  require layout.is_linked_in(heap)
  claim stays_on_sound_free_blocks(heap, layout, list, side)

  prove every i in 0..layout.span_count() {
    if i == 0 or layout.is_on(i, list) {
      any j in 0..layout.span_count() {
        (j == 0 or layout.is_on(j, list))
          and header.link(heap, layout.node(i, list), side) == u64(layout.node(j, list))
      }
    }
  } by {
    next = listed_after(layout, i, list)
    prove layout.listed_before(next, list) == i
    prove header.link(heap, layout.node(i, list), :next) == u64(layout.node(next, list))
  }
}

// Returns the first span after this one that belongs on the list, or else the number of spans.
spec fn listed_after(layout: Layout, index: Int, list: ListNumber) -> Int {
  require 0 <= index < layout.span_count()
  decreases layout.span_count() - index
  claim index < result and (result == layout.span_count() or layout.is_on(result, list))
  claim every i in index + 1..result { not layout.is_on(i, list) }

  if index + 1 == layout.span_count() or layout.is_on(index + 1, list) { return index + 1 }
  listed_after(layout, index + 1, list)
}
