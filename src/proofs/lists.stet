// Terms and lemmas for the proofs in lists.stet.
part of lists

// Whether each suspect is a root, or the start of a sound block.
spec fn are_placed(suspects: [Suspect], layout: Layout) -> Bool {
  every suspect in suspects {
    suspect.at + header.root_size <= header_size or layout.has_block_at(suspect.at)
  }
}

spec fn is_copied_from(node: Node, heap: [u8]) -> Bool {
  header.link(heap, node.at, :next) == node.next
    and header.link(heap, node.at, :previous) == node.previous
}

// Whether this is the list's root, and then its blocks among the first `count` spans.
spec fn is_ring_up_to(
  heap: [u8],
  layout: Layout,
  list: ListNumber,
  ring: [Node],
  count: Int,
) -> Bool {
  0 < ring.size <= count + 1
    and ring[0].at == header.root(list)
    and (every node in ring { is_copied_from(node, heap) })
    and (every p in 1..ring.size { layout.is_listed_at(ring[p].at, list) })
    and (every p in 1..ring.size {
      0 < count <= layout.span_count() and ring[p].at < layout.span(count - 1).end
    })
    and (every q in 1..ring.size, p in 1..q { ring[p].at < ring[q].at })
    and every i in 1..count {
      if layout.is_on(i, list) {
        any p in 1..ring.size { ring[p].at == layout.span(i).start }
      }
    }
}

spec fn Walk.root(self) -> Size { header.root(@list) }

spec fn Walk.is_node(self, node: Node) -> Bool {
  is_copied_from(node, @heap) and (node.at == @root() or @layout.is_listed_at(node.at, @list))
}

// Whether these are some of the list's blocks in this side's order, and then its root.
spec fn Walk.is_rest(self, ahead: [Node]) -> Bool {
  @heap.size == @layout.size()
    and ahead.size > 0
    and ahead[ahead.size - 1].at == @root()
    and (every node in ahead { is_copied_from(node, @heap) })
    and (every p in 0..ahead.size - 1 { @layout.is_listed_at(ahead[p].at, @list) })
    and every q in 0..ahead.size - 1, p in 0..q { comes_before(ahead[p].at, ahead[q].at, @side) }
}

// Whether these are the root, all of the list's blocks in this side's order, and the root again.
spec fn Walk.is_ring(self, ring: [Node]) -> Bool {
  ring.size >= 2
    and ring[0] == ring[ring.size - 1]
    and @is_rest(ring[1..])
    and every i in 1..@layout.span_count() {
      if @layout.is_on(i, @list) {
        any p in 1..ring.size - 1 { ring[p].at == @layout.span(i).start }
      }
    }
}

spec fn Walk.is_onward(self, from: Size, to: Size) -> Bool {
  from < header_size or to == @root() or comes_before(from, to, @side)
}

spec fn Walk.is_detour(self, detour: Detour, ahead: [Node]) -> Bool {
  detour.passed < ahead.size and detour.to < max_heap_size and match detour.target {
    :later_node => ahead[detour.passed].at == detour.to
    :used_block(_) => @layout.has_block_at(detour.to)
    :lost_block => detour.to >= header_size
  }
}

spec fn Walk.distance_left(self, at: Size) -> Int {
  if at < header_size { 0 } else if @side is :next { max_heap_size - at } else { at }
}
