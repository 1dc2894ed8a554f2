// Compares the free lists with what the tags say they should be.
//
// The lists are in address order, so the tags alone say where every link should lead. We follow
// each list forward and then backward. A bad link can't send us astray or around a loop, since we
// only take one that leads onward, and then go on from the next block that the tags call free.
part proofs/lists

import ./blocks { Block, grain, header_size, max_heap_size }
import ./culprits
import ./findings { Finding, Problem }
import ./header { ListNumber, Side, link_field, list_count }
import ./layout { Layout }
import ./offers

// A root or a free block. Its links are copied here so that each block is only visited once.
data Node { at: Size, next: u64, previous: u64 }

fn Node.read(heap: [u8], at: Size) -> Node {
  next = heap.load_le64(link_field(at, :next))
  Node { at, next, previous: heap.load_le64(link_field(at, :previous)) }
}

fn Node.link(self, side: Side) -> u64 {
  if side is :next { @next } else { @previous }
}

// A root or a sound block that the lists cast doubt on.
data Suspect { at: Size, problem: Problem }

// Makes each block doubtful whose tags the lists don't bear out. Returns a finding for each of
// them, and one for all the bad roots, in address order.
pub fn check(heap: [u8], edit layout: Layout) -> List<Finding> {
  require heap.size == layout.size(), heap.size >= header_size
  claim never panics
  claim terminates
  claim layout.only_doubts(old layout)

  // A block ends up doubtful just if it has a finding.
  claim every finding in result { finding.is_heeded_by(layout) }
  claim every i in 1..layout.span_count() {
    layout.span(i).kind == (old layout).span(i).kind or findings.names(result, layout.span(i))
  }

  // The blocks that are left free are safe to offer.
  claim offers.are_safe(heap, layout)

  // Where the tags and the header are whole, there are no findings just if the lists are exact.
  claim if (old layout).is_all_sound() and header.is_whole(heap) {
    result.is_empty() == (old layout).is_linked_in(heap)
  }

  claim if result.is_empty() { layout == old layout }

  var suspects = List<Suspect>(), rings = expected_rings(heap, layout)
  for list in 0..list_count {
    // On the lists so far, each node is a suspect, or will be safe once the suspects are doubted.
    invariant every done in 0..list { is_checked(heap, layout, done, suspects) }
    invariant if layout.is_linked_in(heap) { suspects.is_empty() }

    spec earlier = suspects
    check_ring(heap, layout, list, edit rings[list], edit suspects)
    prove every done in 0..list { is_checked(heap, layout, done, suspects) } by {
      stays_checked(heap, layout, done, earlier, suspects)
    }
  }

  spec trusted = layout
  spec accused = suspects
  found = doubt_all(heap, suspects, edit layout)
  proof checked_is_safe(heap, trusted, layout, accused)
  prove if found.is_empty() and layout.is_all_sound() and header.is_whole(heap) {
    layout.is_linked_in(heap)
  } by {
    safe_is_linked(heap, layout)
  }

  found
}

// Returns the nodes that the tags put on each list, in order, with the root at both ends.
fn expected_rings(heap: [u8], layout: Layout) -> List<List<Node>> {
  require heap.size == layout.size()
  claim never panics
  claim result.size == list_count
  claim every list in 0..list_count {
    Walk { heap, layout, list, side: :next }.is_ring(result[list])
  }

  var rings: List<List<Node>> =
    List.filled_by(list_count, list => [Node.read(heap, header.root(list))])
  for index in 0..layout.span_count() {
    invariant every list in 0..list_count { is_ring_up_to(heap, layout, list, rings[list], index) }

    if layout.block(index) is some(block) and block.state is :free {
      rings[header.list_for(block)].push(Node.read(heap, block.start))
    }
  }

  for list in 0..list_count { rings[list].push(rings[list][0]) }

  rings
}

// Leaves the ring reversed.
fn check_ring(
  heap: [u8],
  layout: Layout,
  list: ListNumber,
  edit ring: [Node],
  edit suspects: List<Suspect>,
) {
  proved require Walk { heap, layout, list, side: :next }.is_ring(ring),
    are_placed(suspects, layout)
  claim never panics
  claim are_placed(suspects, layout), has_grown(old suspects, suspects)
  claim is_checked(heap, layout, list, suspects)
  claim if layout.is_linked_in(heap) { suspects == old suspects }

  forward = Walk { heap, layout, list, side: :next }
  backward = Walk { heap, layout, list, side: :previous }
  prove if layout.is_linked_in(heap) { is_exact(ring, :next) } by { linked_is_exact(forward, ring) }
  forward.follow(ring, edit suspects)
  spec halfway = suspects
  ring.reverse()
  prove if layout.is_linked_in(heap) { is_exact(ring, :previous) }
  backward.follow(ring, edit suspects)
  spec walked = suspects
  for position in 1..ring.size - 1 {
    invariant are_placed(suspects, layout), has_grown(walked, suspects)
    invariant if layout.is_linked_in(heap) { suspects == walked }
    invariant every p in 1..position {
      is_suspected(suspects, ring[p].at) or offers.is_linked_back_to(heap, ring[p].at)
    }

    if not is_confirmed(heap, ring[position], ring[position + 1]) {
      accuse(edit suspects, ring[position].at, :unconfirmed)
    }
  }

  proof all_stay_cleared(forward, halfway, suspects)
}

fn accuse(edit suspects: List<Suspect>, at: Size, problem: Problem) {
  claim is_suspected(suspects, at), has_grown(old suspects, suspects)

  suspects.push(Suspect { at, problem })
}

// Says whether one of a block's links is returned. It's usually the one to the node before it.
fn is_confirmed(heap: [u8], node: Node, previous: Node) -> Bool {
  proved require is_copied_from(node, heap), is_copied_from(previous, heap)
  claim if result { offers.is_linked_back_to(heap, node.at) }

  (node.previous == u64(previous.at) and previous.next == u64(node.at))
    or is_returned(heap, node.at, :next)
    or is_returned(heap, node.at, :previous)
}

// Says whether the bytes that a link leads to hold a link back, whatever their tags say.
fn is_returned(heap: [u8], from: Size, side: Side) -> Bool {
  to = target_of(heap, from, side) else return false
  heap.le64(link_field(to, side.opposite())) == u64(from)
}

// Returns where a link leads, or none if no node of any heap could be there.
fn target_of(heap: [u8], from: Size, side: Side) -> Size? {
  link = try heap.le64(link_field(from, side))
  if link < max_heap_size and link % grain == 0 { Int(link) } else { none }
}

// Gives each node's first entry the problem that speaks for them all. They have to be sorted.
fn diagnose_all(heap: [u8], edit suspects: [Suspect]) {
  proved require every suspect in suspects { suspect.at + grain <= heap.size }
  claim never panics
  claim every i in 0..suspects.size { suspects[i].at == old suspects[i].at }

  var first: Size = 0
  for i in 0..suspects.size {
    if suspects.get(i + 1)?.at == suspects[i].at { continue }
    problems = suspects[first..i + 1].map(suspect => suspect.problem)
    suspects[first].problem = culprits.diagnose_links(heap, suspects[i].at, problems)
    first = i + 1
  }
}

// Leaves one entry for each node, in address order.
fn merge_suspects(heap: [u8], edit suspects: List<Suspect>) {
  proved require every suspect in suspects { suspect.at + grain <= heap.size }
  claim never panics
  claim every j in 0..suspects.size, i in 0..j { suspects[i].at < suspects[j].at }
  claim every at: Size { is_suspected(suspects, at) == is_suspected(old suspects, at) }

  // The sort is stable, so a block's problems stay in the order that they were found.
  suspects.sort_by_int(suspect => suspect.at)
  diagnose_all(heap, edit suspects)
  suspects.dedup_by(suspect => suspect.at)
}

fn doubt_all(heap: [u8], take suspects: List<Suspect>, edit layout: Layout) -> List<Finding> {
  proved require heap.size == layout.size(), are_placed(suspects, layout)
  claim never panics
  claim layout.only_doubts(old layout)
  claim every finding in result { finding.is_heeded_by(layout) }
  claim every i in 1..layout.span_count() {
    layout.span(i).kind == (old layout).span(i).kind or findings.names(result, layout.span(i))
  }

  claim has_doubted(old layout, layout, old suspects)
  claim result.is_empty() == (old suspects).is_empty()
  claim if result.is_empty() { layout == old layout }

  spec before = layout
  merge_suspects(heap, edit suspects)
  prove are_placed(suspects, layout)
  roots = suspects.partition_point(suspect => suspect.at < header_size)

  var found = List<Finding>()
  if roots > 0 {
    end = suspects[roots - 1].at + header.root_size
    found.push(Finding { start: suspects[0].at, end, problem: :bad_roots(roots) })
  }

  for n in roots..suspects.size {
    invariant every i in 1..layout.span_count() {
      layout.span(i).kind
        == if any k in roots..n { suspects[k].at == layout.span(i).start } {
          :doubtful
        } else {
          before.span(i).kind
        }
    }

    Suspect { at, problem } = suspects[n]
    index = layout.find(at)
    layout.doubt(index)
    found.push(Finding { start: at, end: layout.span(index).end, problem })
  }

  found
}

// One trip around one list, by the links on one side.
type Walk { heap: [u8], layout: read Layout, list: ListNumber, side: Side }

// Where a link leads, if it isn't to the node that the tags put next. On the way it passes over
// that many of the ring's free blocks.
data Detour { to: Size, target: Target, passed: Size }

type Target =
  | later_node          // farther along the same ring
  | other_block(Block)  // anywhere else in a sound block
  | lost_block          // in a doubtful span, or a part of the heap that was cut off

// Says whether it leads to a node of this ring, or of another list's.
fn Detour.is_to_a_node(self) -> Bool {
  match @target {
    :later_node => true
    :other_block(block) => @to == block.start and block.state is :free
    :lost_block => false
  }
}

// The ring's nodes have to be in this side's order.
fn Walk.follow(self, ring: [Node], edit suspects: List<Suspect>) {
  proved require @is_ring(ring), are_placed(suspects, @layout)
  claim never panics
  claim terminates
  claim are_placed(suspects, @layout), has_grown(old suspects, suspects)
  claim @has_cleared_all(suspects)
  claim if is_exact(ring, @side) { suspects == old suspects }

  var position: Size = 0
  while position + 1 < ring.size {
    invariant are_placed(suspects, @layout), has_grown(old suspects, suspects)
    invariant position < ring.size
    invariant if is_exact(ring, @side) { suspects == old suspects }
    invariant every p in 0..position { @has_cleared(ring[p].at, suspects) }

    spec earlier = suspects

    (holder, ahead) = (ring[position], ring[position + 1..])
    passed = if holder.link(@side) == u64(ahead[0].at) {
      0
    } else if is_returned(@heap, holder.at, @side) and @detour(holder.at, ahead) is some(detour) {
      @go_along(detour, ahead, edit suspects)
    } else {
      @weigh_lone_link(holder, ahead, edit suspects)
    }

    prove @has_judged(holder.at, ahead, passed, suspects)
    prove @has_cleared(holder.at, suspects) by {
      judged_is_cleared(self, ring, position, passed, suspects)
    }

    prove every p in 0..position { @has_cleared(ring[p].at, suspects) } by {
      stays_cleared(self, ring[p].at, earlier, suspects)
    }

    prove every p in position + 1..position + 1 + passed { is_suspected(suspects, ring[p].at) } by {
      prove ring[p] == ahead[p - position - 1]
    }

    position += 1 + passed
  }
}

// Follows the list off the ring, through other blocks and lost ones, for as long as each links
// back. `ahead` has the rest of the ring. Returns how many of its nodes the list passes over.
//
// A trip ends at a node of any list, and a block links back to just one other, so no two of these
// trips go through the same one.
fn Walk.go_along(self, first: Detour, ahead: [Node], edit suspects: List<Suspect>) -> Size {
  proved require @is_rest(ahead), @is_detour(first, ahead), are_placed(suspects, @layout)
  claim never panics
  claim terminates
  claim result < ahead.size, are_placed(suspects, @layout), has_grown(old suspects, suspects)
  claim result >= first.passed, every node in ahead[..result] { is_suspected(suspects, node.at) }
  claim if first.target is :other_block(block) { is_suspected(suspects, block.start) }

  var detour = first, passed: Size = 0
  loop {
    // Each node that the list has passed over so far is a suspect.
    invariant every p in 0..passed { is_suspected(suspects, ahead[p].at) }
    invariant (detour == first and passed == 0)
      or (passed >= first.passed
        and if first.target is :other_block(block) { is_suspected(suspects, block.start) })
    decreases @distance_left(detour.to)

    @believe(detour, ahead[passed..], edit suspects)
    passed += detour.passed
    if detour.is_to_a_node() or not is_returned(@heap, detour.to, @side) { return passed }
    detour = @detour(detour.to, ahead[passed..]) else return passed
  }
}

// Judges a link that strays from the ring, and that nothing links back to. Returns how many of the
// nodes ahead the list is taken to pass over.
fn Walk.weigh_lone_link(self, holder: Node, ahead: [Node], edit suspects: List<Suspect>) -> Size {
  proved require @is_rest(ahead), @is_node(holder), are_placed(suspects, @layout)
  claim never panics
  claim result < ahead.size, are_placed(suspects, @layout), has_grown(old suspects, suspects)
  claim @has_judged(holder.at, ahead, result, suspects)

  var passed: Size = 0, is_excused = false
  if @detour(holder.at, ahead) is some(detour) and @is_credible_alone(detour) {
    @believe(detour, ahead, edit suspects)
    passed = detour.passed
    is_excused = passed == 0
      and (detour.target is :lost_block or ahead[0].link(@side.opposite()) == u64(detour.to))
  }

  if not is_excused {
    accuse(edit suspects, holder.at, :bad_link(@side, holder.link(@side), ahead[0].at))
  }

  passed
}

// A removal that stopped halfway passes over one node, and has no link back yet. A block that was
// handed out while on the list has a size that belongs there, and may have lost its links since.
fn Walk.is_credible_alone(self, detour: Detour) -> Bool {
  if detour.target is :other_block(block) {
    if not is_start_of_used(detour.to, block) or header.list_for(block) != @list { return false }
  }

  detour.passed <= 1
}

// Suspects the blocks whose tags are wrong if the list really goes this way.
fn Walk.believe(self, detour: Detour, ahead: [Node], edit suspects: List<Suspect>) {
  proved require @is_rest(ahead), @is_detour(detour, ahead), are_placed(suspects, @layout)
  claim never panics
  claim are_placed(suspects, @layout), has_grown(old suspects, suspects)
  claim every p in 0..detour.passed { is_suspected(suspects, ahead[p].at) }
  claim if detour.target is :other_block(block) { is_suspected(suspects, block.start) }

  if detour.target is :other_block(block) {
    problem: Problem = if is_start_of_used(detour.to, block) {
      :still_listed
    } else {
      :mislisted(detour.to)
    }

    accuse(edit suspects, block.start, problem)
  }

  for n in 0..detour.passed { accuse(edit suspects, ahead[n].at, :unlisted) }
}

fn is_start_of_used(at: Size, block: Block) -> Bool { at == block.start and block.state is :used }

// Returns none if the list can't go on where the link of the node at `from` leads.
fn Walk.detour(self, from: Size, ahead: [Node]) -> Detour? {
  proved require @is_rest(ahead), from < max_heap_size
  claim never panics
  claim if result is some(detour) {
    @is_detour(detour, ahead)
      and offers.is_onward(from, detour.to, @side)
      and header.link(@heap, from, @side) == u64(detour.to)
  }

  to = try target_of(@heap, from, @side)
  last = ahead.size - 1
  if to == ahead[last].at { return Detour { to, target: :later_node, passed: last } }
  if to < header_size or (from >= header_size and not comes_before(from, to, @side)) { return none }

  passed = ahead[..last].partition_point(node => comes_before(node.at, to, @side))
  target = if ahead[passed].at == to { Target.later_node } else { try @stray_target(to) }
  Detour { to, target, passed }
}

// Says what's at an offset where the ring has no node, or returns none if no node could be there.
fn Walk.stray_target(self, at: Size) -> Target? {
  if at >= @heap.size {
    was_cut_off = header.declared_size(@heap) is some(size) and at < size
    return if was_cut_off { :lost_block } else { none }
  }

  if @layout.block(@layout.find(at)) is some(block) { :other_block(block) } else { :lost_block }
}

fn comes_before(first: Size, second: Size, side: Side) -> Bool {
  if side is :next { first < second } else { first > second }
}
