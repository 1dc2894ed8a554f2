// Finds the blocks that the tags vouch for.
//
// A chain is a run of adjacent blocks whose two tags agree. An undamaged heap is a single chain. In
// a damaged one, we walk a chain from each end, search for chains that touch neither end, and
// trust the blocks that only one chain lays claim to, if it's anchored or long.
//
// At most one block starts or ends at any offset, so no two chains share a block. That's what keeps
// the work linear, however many chains there are and however they overlap.
import parallel
import ./blocks { Block, grain, header_size, max_heap_size }
import ./format { is_filled_from }
import ./header
import ./layout { Layout }
import ./prefix_max { PrefixMax }

const search_part_size = 1 << 20
const prefetch_distance = 2048
const cache_line = 64

// A lone tag just beyond either end of a chain still says where its block lay. The chain's reach
// takes in that block, so that nothing else is trusted there.
pub data Chain {
  start: Size,
  end: Size,
  length: Size,
  reach_start: Size,
  reach_end: Size,
  standing: Standing,
}

pub type Standing =
  | anchored  // It was walked from an end of the heap, so it can't be stale.
  | long      // It was found by the search, and has enough blocks to be believed.
  | short     // It has too few to be believed, but still disputes the chains that overlap it.

// The fewest blocks that a chain needs to be believed, unless it touches an end of the heap.
pub type MinLength = Int where it >= 1
pub const default_min_length = 3

pub data Survey { layout: Layout, forward: Chain, backward: Chain }

pub fn survey(heap: [u8], min_length: MinLength) -> Survey {
  require header_size <= heap.size <= max_heap_size
  claim never panics
  claim terminates
  claim result.layout.size() == heap.size, result.layout.is_borne_out_by(heap)

  // If blocks fill the heap, they're all trusted, whatever stale tags they hold.
  claim if is_filled_from(heap, header_size) { result.layout.is_all_sound() }

  last_boundary = heap.size / grain * grain
  forward = walk_forward(heap, header_size, :anchored)
  if forward.end == last_boundary {
    return Survey { layout: classify(heap, [forward]), forward, backward: forward }
  }

  // A cut can fall just after a stale block, so the end of the snapshot only vouches for the
  // backward walk if the header says that the heap ends there.
  backward = walk_backward(heap, last_boundary)
  chains = if header.declared_size(heap) == heap.size {
    [forward]
      + search(heap, Gap { start: forward.end, end: backward.start }, min_length)
      + [backward]
  } else {
    [forward] + search(heap, Gap { start: forward.end, end: last_boundary }, min_length)
  }

  Survey { layout: classify(heap, without_stale(chains)), forward, backward }
}

fn walk_forward(heap: [u8], start: Size, standing: Standing) -> Chain {
  claim result.start == start, result.reach_end >= result.end, result.standing == standing
  claim if is_filled_from(heap, start) { result.end == heap.size }

  var end = start, length: Size = 0
  while blocks.starting_at(heap, end) is some(block) {
    invariant if is_filled_from(heap, start) { is_filled_from(heap, end) }

    prefetch_beyond(heap, block)
    end = block.end
    length += 1
  }

  chain_between(heap, start, end, length, standing)
}

// Each step of a walk needs the one before, so it would otherwise wait for memory at every block.
inline fn prefetch_beyond(heap: [u8], block: Block) {
  from = max(block.start + prefetch_distance, block.end)
  for at in from..block.end + prefetch_distance by cache_line { heap.prefetch(at) }
}

fn walk_backward(heap: [u8], end: Size) -> Chain {
  var start = end, length: Size = 0
  while blocks.ending_at(heap, start) is some(block) {
    start = block.start
    length += 1
  }

  chain_between(heap, start, end, length, :anchored)
}

fn chain_between(heap: [u8], start: Size, end: Size, length: Size, standing: Standing) -> Chain {
  reach_start = blocks.by_foot(heap, start)?.start else start
  reach_end = blocks.by_head(heap, end)?.end else end
  Chain { start, end, length, reach_start, reach_end, standing }
}

// The bytes that neither anchored walk got to. If the walks cross, it ends before it starts.
data Gap { start: Size, end: Size }

// Returns the chains that start after the first block and before the gap's end, in order. It looks
// inside the forward walk's blocks too, since a chain that starts there may dispute them.
fn search(heap: [u8], gap: Gap, min_length: MinLength) -> List<Chain> {
  parts = parallel.filled_by(gap.end.ceil_div(search_part_size), part => {
    from = max(part * search_part_size, header_size + grain)
    search_part(heap, from, min((part + 1) * search_part_size, gap.end), gap, min_length)
  })

  parts.join([])
}

// A chain belongs to the part that it starts in, however far it runs.
fn search_part(heap: [u8], from: Size, to: Size, gap: Gap, min_length: MinLength) -> List<Chain> {
  var found = List<Chain>()
  for at in from..to by grain {
    heap.prefetch(at + prefetch_distance)
    if blocks.by_head(heap, at) is none or blocks.ending_at(heap, at) is not none { continue }
    chain = walk_forward(heap, at, :long)
    if chain.length >= min_length {
      found.push(chain)
    } else if as_short(chain, gap) is some(short) {
      found.push(short)
    }
  }

  found
}

// Most short chains are stale, so one only reaches its own blocks, and only those parts of them
// that are in the gap. Returns none if that leaves nothing.
fn as_short(chain: Chain, gap: Gap) -> Chain? {
  (reach_start, reach_end) = (max(chain.start, gap.start), min(chain.end, gap.end))
  if reach_start >= reach_end { return none }
  Chain { ..chain, reach_start, reach_end, standing: :short }
}

// Takes the chains from the largest down, and drops each that lies within the reach of one that was
// kept, as stale tags in that one's blocks, unless it's anchored. The chains have to be in order of
// their starts. No chain that's left then lies inside one that's believed.
fn without_stale(chains: [Chain]) -> List<Chain> {
  var largest_first = List.filled_by(chains.size, i => i)
  largest_first.sort_by_int(i => chains[i].start - chains[i].end)

  // Position i has the farthest reach of the kept chains that reach back as far as chain i.
  var reaches = PrefixMax.new(chains.size), is_kept = List.filled(chains.size, false)
  for i in largest_first {
    chain = chains[i]
    if chain.standing is not :anchored and reaches.get(i) >= chain.end { continue }
    is_kept[i] = true
    first_reached = chains.partition_point(other => other.start < chain.reach_start)
    reaches.raise_from(first_reached, chain.reach_end)
  }

  var kept = List<Chain>()
  for i, chain in chains {
    if is_kept[i] { kept.push(chain) }
  }

  kept
}

// A block is sound if its chain is believed and no other reaches it. Everything else is doubtful.
// The chains have to be in order of their starts, and none may lie inside one that's believed.
fn classify(heap: [u8], chains: [Chain]) -> Layout {
  proved require header_size <= heap.size <= max_heap_size
  claim never panics
  claim result.size() == heap.size, result.is_borne_out_by(heap)

  // No sound block lies within the reach of two chains, even in part.
  claim is_undisputed(result, chains)

  claim if is_one_chain(heap, chains) { result.is_all_sound() }

  // ceilings[i] is the lowest offset that any chain after chain i reaches.
  var ceilings = List.filled(chains.size, heap.size)
  for i in reverse 1..chains.size {
    invariant every k in max(i - 1, 0)..chains.size, j in k + 1..chains.size {
      ceilings[k] <= chains[j].reach_start
    }

    ceilings[i - 1] = min(ceilings[i], chains[i].reach_start)
  }

  var layout = Layout.new(), floor: Size = header_size
  for i, chain in chains {
    invariant layout.is_borne_out_by(heap)
    invariant is_undisputed(layout, chains), every j in 0..i { chains[j].reach_end <= floor }
    invariant if is_one_chain(heap, chains) {
      layout.is_all_sound()
        and if i == 0 {
          floor == header_size and ceilings[0] == heap.size
        } else {
          layout.size() == heap.size
        }
    }

    if chain.standing is not :short {
      trust_chain(heap, chain.start, floor, min(chain.reach_end, ceilings[i]), edit layout)
    }

    floor = max(floor, chain.reach_end)
  }

  layout.extend_to(heap.size, :doubtful)
  layout
}

// Adds the blocks of the chain at `start` that lie between `floor` and `limit`, as sound.
fn trust_chain(heap: [u8], start: Size, floor: Size, limit: Size, edit layout: Layout) {
  proved require heap.size <= max_heap_size,
    layout.size() <= min(floor, heap.size),
    layout.size() % grain == 0
  proved require layout.is_borne_out_by(heap)
  claim never panics
  claim layout.size() <= min(max(floor, limit), heap.size), layout.size() % grain == 0
  claim layout.is_borne_out_by(heap), has_only_trusted(old layout, layout, floor, limit)
  claim if is_filled_from(heap, start)
      and start == floor == (old layout).size()
      and limit >= heap.size
      and (old layout).is_all_sound() {
    layout.is_all_sound() and layout.size() == heap.size
  }

  spec before = layout
  var at = start
  while blocks.starting_at(heap, at) is some(block) and block.end <= limit {
    invariant layout.size() <= min(max(floor, min(at, limit)), heap.size),
      layout.size() % grain == 0
    invariant if is_filled_from(heap, start)
        and start == floor == before.size()
        and before.is_all_sound() {
      layout.is_all_sound() and layout.size() == at >= floor and is_filled_from(heap, at)
    }

    if block.start >= floor {
      layout.extend_to(block.start, :doubtful)
      layout.extend_to(block.end, :sound(block.state))
    }

    prefetch_beyond(heap, block)
    at = block.end
  }
}

// Whether each sound span of `after` was there before, or else lies between `floor` and `limit`.
spec fn has_only_trusted(before: Layout, after: Layout, floor: Size, limit: Size) -> Bool {
  every i in 1..after.span_count() {
    span = after.span(i)
    span.kind is :doubtful
      or (i < before.span_count() and span == before.span(i))
      or (floor <= span.start and span.end <= limit)
  }
}

spec fn is_undisputed(layout: Layout, chains: [Chain]) -> Bool {
  every i in 1..layout.span_count(), b in 0..chains.size, a in 0..b {
    span = layout.span(i)
    if span.kind is :sound(_) {
      chains[a].reach_end <= span.start or span.end <= chains[b].reach_start
    }
  }
}

spec fn is_one_chain(heap: [u8], chains: [Chain]) -> Bool {
  chains.size == 1
    and chains[0].start == header_size
    and chains[0].standing is :anchored
    and chains[0].reach_end >= heap.size
    and is_filled_from(heap, header_size)
}
