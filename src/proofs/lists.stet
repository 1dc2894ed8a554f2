// Terms and lemmas for the proofs in lists.stet.
part of lists

// Whether each suspect is a root, or the start of a sound block.
spec fn are_placed(suspects: [Suspect], layout: Layout) -> Bool {
  every suspect in suspects {
    suspect.at + header.root_size <= header_size or layout.has_block_at(suspect.at)
  }
}

spec fn is_copied_from(node: Node, heap: [u8]) -> Bool {
  header.link(heap, node.at, :next) == node.next
    and header.link(heap, node.at, :previous) == node.previous
}

// Whether this is the list's root, and then its blocks among the first `count` spans.
spec fn is_ring_up_to(
  heap: [u8],
  layout: Layout,
  list: ListNumber,
  ring: [Node],
  count: Int,
) -> Bool {
  0 < ring.size <= count + 1
    and ring[0].at == header.root(list)
    and (every node in ring { is_copied_from(node, heap) })
    and (every p in 1..ring.size { layout.is_listed_at(ring[p].at, list) })
    and (every p in 1..ring.size {
      0 < count <= layout.span_count() and ring[p].at < layout.span(count - 1).end
    })
    and (every q in 1..ring.size, p in 1..q { ring[p].at < ring[q].at })
    and every i in 1..count {
      if layout.is_on(i, list) {
        any p in 1..ring.size { ring[p].at == layout.span(i).start }
      }
    }
}

spec fn Walk.root(self) -> Size { header.root(@list) }

spec fn Walk.is_node(self, node: Node) -> Bool {
  is_copied_from(node, @heap) and (node.at == @root() or @layout.is_listed_at(node.at, @list))
}

// Whether these are some of the list's blocks in this side's order, and then its root.
spec fn Walk.is_rest(self, ahead: [Node]) -> Bool {
  @heap.size == @layout.size()
    and ahead.size > 0
    and ahead[ahead.size - 1].at == @root()
    and (every node in ahead { is_copied_from(node, @heap) })
    and (every p in 0..ahead.size - 1 { @layout.is_listed_at(ahead[p].at, @list) })
    and every q in 0..ahead.size - 1, p in 0..q { comes_before(ahead[p].at, ahead[q].at, @side) }
}

// Whether these are the root, all of the list's blocks in this side's order, and the root again.
spec fn Walk.is_ring(self, ring: [Node]) -> Bool {
  ring.size >= 2
    and ring[0] == ring[ring.size - 1]
    and @is_rest(ring[1..])
    and every i in 1..@layout.span_count() {
      if @layout.is_on(i, @list) {
        any p in 1..ring.size - 1 { ring[p].at == @layout.span(i).start }
      }
    }
}

spec fn Walk.is_detour(self, detour: Detour, ahead: [Node]) -> Bool {
  detour.passed < ahead.size
    and detour.to < max_heap_size
    and @stops_by(detour.to, ahead, detour.passed)
    and match detour.target {
      :later_node => ahead[detour.passed].at == detour.to
      :other_block(block) => block.start <= detour.to < block.end
        and any i in 1..@layout.span_count() { @layout.block(i) == block }
      :lost_block => detour.to >= header_size and offers.is_lost(@heap, @layout, detour.to)
    }
}

// Whether a link to `to` passes over no more than that many of the nodes ahead.
spec fn Walk.stops_by(self, to: Int, ahead: [Node], passed: Size) -> Bool {
  passed + 1 >= ahead.size or not offers.is_onward(ahead[passed].at, to, @side)
}

spec fn Walk.distance_left(self, at: Size) -> Int {
  if at < header_size { 0 } else if @side is :next { max_heap_size - at } else { at }
}

spec fn is_suspected(suspects: [Suspect], at: Int) -> Bool {
  opaque
  any suspect in suspects { suspect.at == at }
}

spec fn has_grown(before: [Suspect], after: [Suspect]) -> Bool {
  every at: Size {
    if is_suspected(before, at) { is_suspected(after, at) }
  }
}

// Whether a link may lead there, once the suspects are doubted.
spec fn Walk.may_lead(self, from: Size, to: u64, suspects: [Suspect]) -> Bool {
  to == @root()
    or (offers.is_onward(from, to, @side)
      and to < max_heap_size
      and (@layout.is_listed_at(to, @list)
        or offers.is_lost(@heap, @layout, to)
        or any i in 1..@layout.span_count() {
          span = @layout.span(i)
          span.start <= to < span.end and is_suspected(suspects, span.start)
        }))
}

// Whether a step has dealt with the link of the node at `from`, and with the nodes that it skipped.
spec fn Walk.has_judged(
  self,
  from: Size,
  ahead: [Node],
  passed: Size,
  suspects: [Suspect],
) -> Bool {
  passed < ahead.size
    and (every p in 0..passed { is_suspected(suspects, ahead[p].at) })
    and (is_suspected(suspects, from)
      or (header.link(@heap, from, @side) is some(to)
        and @may_lead(from, to, suspects)
        and @stops_by(to, ahead, passed)))
}

// Whether a node is a suspect, or else its link will lead on once the suspects are doubted.
spec fn Walk.has_cleared(self, from: Size, suspects: [Suspect]) -> Bool {
  opaque
  if is_suspected(suspects, from) { return true }
  to = header.link(@heap, from, @side) else return false
  @may_lead(from, to, suspects) and every i in 1..@layout.span_count() {
    at = @layout.span(i).start
    if @layout.is_on(i, @list) and offers.is_between(from, at, to, @side) {
      is_suspected(suspects, at)
    }
  }
}

spec fn Walk.has_cleared_all(self, suspects: [Suspect]) -> Bool {
  @has_cleared(@root(), suspects) and every i in 1..@layout.span_count() {
    if @layout.is_on(i, @list) { @has_cleared(@layout.span(i).start, suspects) }
  }
}

spec fn is_checked(heap: [u8], layout: Layout, list: ListNumber, suspects: [Suspect]) -> Bool {
  opaque
  Walk { heap, layout, list, side: :next }.has_cleared_all(suspects)
    and Walk { heap, layout, list, side: :previous }.has_cleared_all(suspects)
    and every i in 1..layout.span_count() {
      at = layout.span(i).start
      if layout.is_on(i, list) {
        is_suspected(suspects, at) or offers.is_linked_back_to(heap, at)
      }
    }
}

// Whether `after` is `before` with just the suspects doubted.
spec fn has_doubted(before: Layout, after: Layout, suspects: [Suspect]) -> Bool {
  after.only_doubts(before) and every i in 1..before.span_count() {
    after.span(i).kind
      == if is_suspected(suspects, before.span(i).start) { :doubtful } else { before.span(i).kind }
  }
}

proof fn judged_is_cleared(
  walk: Walk,
  ring: [Node],
  position: Size,
  passed: Size,
  suspects: [Suspect],
) {
  require walk.is_ring(ring), position + 1 < ring.size
  require walk.has_judged(ring[position].at, ring[position + 1..], passed, suspects)
  claim walk.has_cleared(ring[position].at, suspects)
}

proof fn stays_cleared(walk: Walk, from: Size, before: [Suspect], after: [Suspect]) {
  require walk.has_cleared(from, before), has_grown(before, after)
  claim walk.has_cleared(from, after)
}

proof fn all_stay_cleared(walk: Walk, before: [Suspect], after: [Suspect]) {
  require walk.has_cleared_all(before), has_grown(before, after)
  claim walk.has_cleared_all(after)
}

proof fn stays_checked(
  heap: [u8],
  layout: Layout,
  list: ListNumber,
  before: [Suspect],
  after: [Suspect],
) {
  require is_checked(heap, layout, list, before), has_grown(before, after)
  claim is_checked(heap, layout, list, after)
}

proof fn cleared_leads_on(walk: Walk, after: Layout, from: Size, suspects: [Suspect]) {
  require has_doubted(walk.layout, after, suspects)
  require walk.has_cleared(from, suspects), not is_suspected(suspects, from)
  claim offers.leads_on(walk.heap, after, walk.list, walk.side, from)

  prove every i in 1..after.span_count() {
    after.is_on(i, walk.list)
      == (walk.layout.is_on(i, walk.list) and not is_suspected(suspects, after.span(i).start))
  }
}

proof fn checked_is_safe(heap: [u8], layout: Layout, after: Layout, suspects: [Suspect]) {
  require has_doubted(layout, after, suspects)
  require every list in 0..list_count { is_checked(heap, layout, list, suspects) }
  claim offers.are_safe(heap, after)
  claim if suspects.is_empty() { offers.roots_lead_on(heap, after) }

  prove every list in 0..list_count, i in 1..after.span_count() {
    if after.is_on(i, list) {
      at = after.span(i).start
      offers.is_linked_back_to(heap, at)
        and offers.leads_on(heap, after, list, :next, at)
        and offers.leads_on(heap, after, list, :previous, at)
    }
  } by {
    prove layout.is_on(i, list) and is_checked(heap, layout, list, suspects)
    cleared_leads_on(Walk { heap, layout, list, side: :next }, after, after.span(i).start, suspects)
    cleared_leads_on(
      Walk { heap, layout, list, side: :previous },
      after,
      after.span(i).start,
      suspects,
    )
  }

  if suspects.is_empty() {
    prove every list in 0..list_count {
      offers.leads_on(heap, after, list, :next, header.root(list))
        and offers.leads_on(heap, after, list, :previous, header.root(list))
    } by {
      cleared_leads_on(Walk { heap, layout, list, side: :next }, after, header.root(list), suspects)
      cleared_leads_on(
        Walk { heap, layout, list, side: :previous },
        after,
        header.root(list),
        suspects,
      )
    }
  }
}

// Whether each node of a ring in this side's order links to the one after it, which links back.
spec fn is_exact(ring: [Node], side: Side) -> Bool {
  every p in 1..ring.size {
    ring[p - 1].link(side) == u64(ring[p].at)
      and ring[p].link(side.opposite()) == u64(ring[p - 1].at)
  }
}

proof fn linked_is_exact(walk: Walk, ring: [Node]) {
  require walk.side is :next, walk.is_ring(ring), walk.layout.is_linked_in(walk.heap)
  claim is_exact(ring, :next)

  prove every p in 1..ring.size { header.are_neighbors(walk.heap, ring[p - 1].at, ring[p].at) } by {
    if p == ring.size - 1 {
      comes_just_before(walk, ring, p, walk.layout.span_count())
    } else {
      prove every i in 1..walk.layout.span_count() {
        if walk.layout.span(i).start == ring[p].at and walk.layout.is_on(i, walk.list) {
          header.are_neighbors(walk.heap, ring[p - 1].at, ring[p].at)
        }
      } by {
        comes_just_before(walk, ring, p, i)
      }
    }
  }
}

// The node before span i on the list is the one before it in the ring.
proof fn comes_just_before(walk: Walk, ring: [Node], p: Int, i: Int) {
  require walk.side is :next, walk.is_ring(ring), 0 < p < ring.size
  require if p == ring.size - 1 {
    i == walk.layout.span_count()
  } else {
    walk.layout.is_on(i, walk.list) and walk.layout.span(i).start == ring[p].at
  }

  claim walk.layout.node_before(i, walk.list) == ring[p - 1].at
}

// Where nothing is lost, a link that leads on can only lead to the very next node.
proof fn safe_is_linked(heap: [u8], layout: Layout) {
  require heap.size == layout.size(), layout.is_all_sound(), header.is_whole(heap)
  require offers.are_safe(heap, layout), offers.roots_lead_on(heap, layout)
  claim layout.is_linked_in(heap)

  prove every list in 0..list_count, i in 1..layout.span_count() {
    layout.is_joined_in(heap, i, list)
  } by {
    if layout.is_on(i, list) { safe_is_joined(heap, layout, list, i) }
  }
}

proof fn safe_is_joined(heap: [u8], layout: Layout, list: ListNumber, i: Int) {
  require heap.size == layout.size(), layout.is_all_sound(), header.is_whole(heap)
  require offers.are_safe(heap, layout), offers.roots_lead_on(heap, layout)
  require i == layout.span_count() or layout.is_on(i, list)
  claim header.are_neighbors(heap, layout.node_before(i, list), layout.node(i, list))

  prove every at: u64 { not offers.is_lost(heap, layout, at) }
  prove offers.leads_on(heap, layout, list, :next, layout.node_before(i, list))
  prove offers.leads_on(heap, layout, list, :previous, layout.node(i, list))
  prove header.link(heap, layout.node_before(i, list), :next) == u64(layout.node(i, list))
}
