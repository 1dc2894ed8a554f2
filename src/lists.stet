// Compares the free lists with what the tags say they should be.
//
// The lists are in address order, so the tags alone say where every link should lead. We follow
// each list forward and then backward. A bad link can't send us astray or around a loop, since we
// go on from the next block that the tags call free.
import ./blocks { Block, grain, header_size, max_heap_size }
import ./findings { Finding, Problem }
import ./header { ListNumber, Side, link_field, list_count }
import ./layout { Layout }

// A root or a free block. Its links are copied here so that each block is only visited once.
data Node { at: Size, next: u64, previous: u64, is_confirmed: Bool = false }

fn Node.read(heap: [u8], at: Size) -> Node {
  next = heap.load_le64(link_field(at, :next))
  Node { at, next, previous: heap.load_le64(link_field(at, :previous)) }
}

fn Node.link(self, side: Side) -> u64 {
  if side is :next { @next } else { @previous }
}

// A node or a used block that the lists cast doubt on.
data Suspect { at: Size, problem: Problem }

// Returns a finding for each block whose tags the lists don't bear out, and one for all the bad
// roots, in address order.
pub fn check(heap: [u8], layout: Layout) -> List<Finding> {
  require heap.size == layout.size(), heap.size >= header_size

  var suspects = List<Suspect>(), rings = expected_rings(heap, layout)
  for list, edit ring in rings {
    var walk = Walk { heap, layout, list, suspects: [] }
    walk.follow(edit ring, :next)
    ring.reverse()
    walk.follow(edit ring, :previous)
    suspects.append(take walk.suspects)
    for node in ring[1..ring.size - 1] {
      if not node.is_confirmed {
        suspects.push(Suspect { at: node.at, problem: :unconfirmed })
      }
    }
  }

  findings_for(suspects, layout)
}

// Returns the nodes that the tags put on each list, in order, with the root at both ends.
fn expected_rings(heap: [u8], layout: Layout) -> List<List<Node>> {
  var rings = List.filled_by(list_count, _ => List<Node>())
  for list, edit ring in rings { ring.push(Node.read(heap, header.root(list))) }
  for index in 0..layout.span_count() {
    if layout.span(index).block() is some(block) and block.state is :free {
      rings[header.list_for(block)].push(Node.read(heap, block.start))
    }
  }

  for edit ring in rings { ring.push(ring[0]) }
  rings
}

// The sort is stable, so a block keeps the first problem that was found with it.
fn findings_for(take suspects: List<Suspect>, layout: Layout) -> List<Finding> {
  suspects.sort_by_int(suspect => suspect.at)
  suspects.dedup_by(suspect => suspect.at)
  roots = suspects.count(suspect => suspect.at < header_size)

  var found = List<Finding>()
  if roots > 0 {
    end = suspects[roots - 1].at + header.root_size
    found.push(Finding { start: suspects[0].at, end, problem: :bad_roots(roots) })
  }

  for Suspect { at, problem } in suspects[roots..] {
    found.push(Finding { start: at, end: layout.span(layout.find(at)).end, problem })
  }

  found
}

type Walk { heap: [u8], layout: read Layout, list: ListNumber, suspects: List<Suspect> }

// Where a link leads, if it isn't to the node that the tags put next.
type Detour =
  | later_node(position: Size)  // farther along the same ring
  | used_block(Block)           // one that lies before the next node
  | lost_block                  // in a doubtful span, or a part of the heap that was cut off
  | nowhere

// Follows one side's links around a ring whose nodes are in that side's order. A node is confirmed
// once one of its links leads somewhere plausible that links back.
fn Walk.follow(edit self, edit ring: [Node], side: Side) {
  var position: Size = 0
  while position + 1 < ring.size {
    (holder, expected) = (ring[position], ring[position + 1])
    if holder.link(side) == u64(expected.at) {
      if expected.link(side.opposite()) == u64(holder.at) { ring[position].is_confirmed = true }
      position += 1
      continue
    }

    var resume = position + 1, is_excused = false
    is_returned = @is_returned(holder, side)
    match @detour(ring, position, side) {
      // A removal that stopped halfway passes over one node, and has no link back yet.
      :later_node(later) if is_returned or later == position + 2 => {
        for node in ring[position + 1..later] { @suspect(node.at, :unlisted) }
        (resume, is_excused) = (later, is_returned)
      }
      :used_block(block) if is_returned or header.list_for(block) == @list => {
        @suspect(block.start, :still_listed)
        is_excused = is_returned or expected.link(side.opposite()) == u64(block.start)
      }
      :lost_block => is_excused = true
      :later_node(_) | :used_block(_) | :nowhere => {}
    }

    if not is_excused {
      @suspect(holder.at, :bad_link(side, holder.link(side), expected.at))
    }

    if is_excused and is_returned { ring[position].is_confirmed = true }
    position = resume
  }
}

fn Walk.suspect(edit self, at: Size, problem: Problem) { @suspects.push(Suspect { at, problem }) }

// Says whether the bytes that a link leads to hold a link back, whatever their tags say.
fn Walk.is_returned(self, holder: Node, side: Side) -> Bool {
  target = offset_in(holder.link(side)) else return false
  @heap.le64(link_field(target, side.opposite())) == u64(holder.at)
}

// Returns none if no node of any heap could be where the link leads.
fn offset_in(link: u64) -> Size? {
  if link < max_heap_size and link % grain == 0 { Int(link) } else { none }
}

fn Walk.detour(self, ring: [Node], position: Size, side: Side) -> Detour {
  target = offset_in(ring[position].link(side)) else return :nowhere
  last = ring.size - 1
  if target == ring[last].at { return :later_node(last) }
  if target < header_size { return :nowhere }
  if position > 0 and not comes_before(ring[position].at, target, side) { return :nowhere }

  passed = ring[position + 1..last].partition_point(node => comes_before(node.at, target, side))
  if passed > 0 {
    later = position + 1 + passed
    return if ring[later].at == target { :later_node(later) } else { :nowhere }
  }

  if target >= @heap.size {
    was_cut_off = header.declared_size(@heap) is some(size) and target < size
    return if was_cut_off { :lost_block } else { :nowhere }
  }

  span = @layout.span(@layout.find(target))
  if span.kind is :doubtful { return :lost_block }
  block = span.block() else return :nowhere
  if block.start == target and block.state is :used { :used_block(block) } else { :nowhere }
}

fn comes_before(first: Size, second: Size, side: Side) -> Bool {
  if side is :next { first < second } else { first > second }
}
