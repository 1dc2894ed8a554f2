// Compares the free lists with what the tags say they should be.
//
// The lists are in address order, so the tags alone say where every link should lead. We follow
// each list forward and then backward. A bad link can't send us astray or around a loop, since we
// only take one that leads onward, and then go on from the next block that the tags call free.
import ./blocks { Block, grain, header_size, max_heap_size }
import ./findings { Finding, Problem }
import ./header { ListNumber, Side, link_field, list_count }
import ./layout { Layout }

// A root or a free block. Its links are copied here so that each block is only visited once.
data Node { at: Size, next: u64, previous: u64, is_confirmed: Bool = false }

fn Node.read(heap: [u8], at: Size) -> Node {
  next = heap.load_le64(link_field(at, :next))
  Node { at, next, previous: heap.load_le64(link_field(at, :previous)) }
}

fn Node.link(self, side: Side) -> u64 {
  if side is :next { @next } else { @previous }
}

// A node or a used block that the lists cast doubt on.
data Suspect { at: Size, problem: Problem }

// Returns a finding for each block whose tags the lists don't bear out, and one for all the bad
// roots, in address order.
pub fn check(heap: [u8], layout: Layout) -> List<Finding> {
  require heap.size == layout.size(), heap.size >= header_size

  var suspects = List<Suspect>(), rings = expected_rings(heap, layout)
  for list, edit ring in rings {
    var walk = Walk { heap, layout, list, suspects: [] }
    walk.follow(edit ring, :next)
    ring.reverse()
    walk.follow(edit ring, :previous)
    suspects.append(take walk.suspects)
    for node in ring[1..ring.size - 1] {
      if not node.is_confirmed {
        suspects.push(Suspect { at: node.at, problem: :unconfirmed })
      }
    }
  }

  findings_for(suspects, layout)
}

// Returns the nodes that the tags put on each list, in order, with the root at both ends.
fn expected_rings(heap: [u8], layout: Layout) -> List<List<Node>> {
  var rings = List.filled_by(list_count, _ => List<Node>())
  for list, edit ring in rings { ring.push(Node.read(heap, header.root(list))) }
  for index in 0..layout.span_count() {
    if layout.block(index) is some(block) and block.state is :free {
      rings[header.list_for(block)].push(Node.read(heap, block.start))
    }
  }

  for edit ring in rings { ring.push(ring[0]) }
  rings
}

// The sort is stable, so a block keeps the first problem that was found with it.
fn findings_for(take suspects: List<Suspect>, layout: Layout) -> List<Finding> {
  suspects.sort_by_int(suspect => suspect.at)
  suspects.dedup_by(suspect => suspect.at)
  roots = suspects.count(suspect => suspect.at < header_size)

  var found = List<Finding>()
  if roots > 0 {
    end = suspects[roots - 1].at + header.root_size
    found.push(Finding { start: suspects[0].at, end, problem: :bad_roots(roots) })
  }

  for Suspect { at, problem } in suspects[roots..] {
    found.push(Finding { start: at, end: layout.span(layout.find(at)).end, problem })
  }

  found
}

type Walk { heap: [u8], layout: read Layout, list: ListNumber, suspects: List<Suspect> }

// Where a link leads, if it isn't to the node that the tags put next. On the way it passes over
// that many of the ring's free blocks.
data Detour { to: Size, target: Target, passed: Size }

type Target =
  | later_node  // farther along the same ring
  | used_block(Block)
  | lost_block  // in a doubtful span, or a part of the heap that was cut off

// Follows one side's links around a ring whose nodes are in that side's order. A node is confirmed
// once one of its links leads somewhere plausible that links back.
fn Walk.follow(edit self, edit ring: [Node], side: Side) {
  var position: Size = 0
  while position + 1 < ring.size {
    (holder, expected) = (ring[position], ring[position + 1])
    if holder.link(side) == u64(expected.at) {
      if expected.link(side.opposite()) == u64(holder.at) { ring[position].is_confirmed = true }
      position += 1
    } else if @returned_detour(holder.at, ring[position + 1..], side) is some(detour) {
      ring[position].is_confirmed = true
      position += 1 + @go_along(detour, ring[position + 1..], side)
    } else {
      position += 1 + @weigh_lone_link(holder, ring[position + 1..], side)
    }
  }
}

// Follows the list off the ring, through used and lost blocks, for as long as each links back.
// `ahead` has the rest of the ring. Returns how many of its nodes the list passes over.
//
// A block links back to just one other, so no two of these trips go through the same one.
fn Walk.go_along(edit self, first: Detour, ahead: [Node], side: Side) -> Size {
  var detour = first, passed: Size = 0
  loop {
    @believe(detour, ahead[passed..])
    passed += detour.passed
    if detour.target is :later_node { return passed }
    detour = @returned_detour(detour.to, ahead[passed..], side) else return passed
  }
}

// Judges a link that strays from the ring, and that nothing links back to. Returns how many of the
// nodes ahead the list is taken to pass over.
fn Walk.weigh_lone_link(edit self, holder: Node, ahead: [Node], side: Side) -> Size {
  var passed: Size = 0, is_excused = false
  if @detour(holder.at, ahead, side) is some(detour) and @is_credible_alone(detour) {
    @believe(detour, ahead)
    passed = detour.passed
    is_excused = passed == 0
      and (detour.target is :lost_block or ahead[0].link(side.opposite()) == u64(detour.to))
  }

  if not is_excused {
    @suspect(holder.at, :bad_link(side, holder.link(side), ahead[0].at))
  }

  passed
}

// A removal that stopped halfway passes over one node, and has no link back yet.
fn Walk.is_credible_alone(self, detour: Detour) -> Bool {
  if detour.target is :used_block(block) and header.list_for(block) != @list { return false }
  detour.passed <= 1
}

// Suspects the blocks whose tags are wrong if the list really goes this way.
fn Walk.believe(edit self, detour: Detour, ahead: [Node]) {
  for node in ahead[..detour.passed] { @suspect(node.at, :unlisted) }
  if detour.target is :used_block(_) { @suspect(detour.to, :still_listed) }
}

fn Walk.suspect(edit self, at: Size, problem: Problem) { @suspects.push(Suspect { at, problem }) }

// Returns the detour if the bytes that it leads to hold a link back, whatever their tags say.
fn Walk.returned_detour(self, from: Size, ahead: [Node], side: Side) -> Detour? {
  detour = try @detour(from, ahead, side)
  if @heap.le64(link_field(detour.to, side.opposite())) == u64(from) { detour } else { none }
}

// Returns none if the list can't go on where the link of the node at `from` leads.
fn Walk.detour(self, from: Size, ahead: [Node], side: Side) -> Detour? {
  to = try offset_in(try @heap.le64(link_field(from, side)))
  last = ahead.size - 1
  if to == ahead[last].at { return Detour { to, target: :later_node, passed: last } }
  if to < header_size or (from >= header_size and not comes_before(from, to, side)) { return none }

  passed = ahead[..last].partition_point(node => comes_before(node.at, to, side))
  target = if ahead[passed].at == to { Target.later_node } else { try @stray_target(to) }
  Detour { to, target, passed }
}

// Says what's at an offset where the ring has no node, or returns none if no node could be there.
fn Walk.stray_target(self, at: Size) -> Target? {
  if at >= @heap.size {
    was_cut_off = header.declared_size(@heap) is some(size) and at < size
    return if was_cut_off { :lost_block } else { none }
  }

  index = @layout.find(at)
  if @layout.span(index).kind is :doubtful { return :lost_block }
  block = try @layout.block(index)
  if block.start == at and block.state is :used { :used_block(block) } else { none }
}

// Returns none if no node of any heap could be where the link leads.
fn offset_in(link: u64) -> Size? {
  if link < max_heap_size and link % grain == 0 { Int(link) } else { none }
}

fn comes_before(first: Size, second: Size, side: Side) -> Bool {
  if side is :next { first < second } else { first > second }
}
