// Finds the blocks that the tags vouch for.
//
// A chain is a run of adjacent blocks whose two tags agree. An undamaged heap is a single chain. In
// a damaged one, we walk a chain from each end, and trust the blocks that only one chain lays claim
// to.
import ./blocks { grain, header_size }
import ./layout { Layout }

// A lone tag just beyond either end of a chain still says where its block lay. The chain's reach
// takes in that block, so that nothing else is trusted there.
pub data Chain { start: Size, end: Size, length: Size, reach_start: Size, reach_end: Size }

pub data Survey { layout: Layout, forward: Chain, backward: Chain }

pub fn survey(heap: [u8]) -> Survey {
  require heap.size >= header_size

  forward = walk_forward(heap, header_size)
  backward = walk_backward(heap, heap.size / grain * grain)
  chains: List<Chain> = if backward == forward { [forward] } else { [forward, backward] }
  Survey { layout: classify(heap, chains), forward, backward }
}

fn walk_forward(heap: [u8], start: Size) -> Chain {
  var end = start, length: Size = 0
  while blocks.starting_at(heap, end) is some(block) {
    end = block.end
    length += 1
  }

  chain_between(heap, start, end, length)
}

fn walk_backward(heap: [u8], end: Size) -> Chain {
  var start = end, length: Size = 0
  while blocks.ending_at(heap, start) is some(block) {
    start = block.start
    length += 1
  }

  chain_between(heap, start, end, length)
}

fn chain_between(heap: [u8], start: Size, end: Size, length: Size) -> Chain {
  reach_start = blocks.by_foot(heap, start)?.start else start
  reach_end = blocks.by_head(heap, end)?.end else end
  Chain { start, end, length, reach_start, reach_end }
}

// A block is sound if it's beyond the reach of every other chain, and everything else is doubtful.
// The chains have to be in order of their starts, and of their ends.
fn classify(heap: [u8], chains: [Chain]) -> Layout {
  // ceilings[i] is the lowest offset that any chain after chain i reaches.
  var ceilings = List.filled(chains.size, heap.size)
  for i in reverse 1..chains.size { ceilings[i - 1] = min(ceilings[i], chains[i].reach_start) }

  var layout = Layout.new(), floor: Size = header_size
  layout.extend_to(header_size, :header)
  for i, chain in chains {
    var at = chain.start
    while blocks.starting_at(heap, at) is some(block) and block.end <= ceilings[i] {
      if block.start >= floor {
        layout.extend_to(block.start, :doubtful)
        layout.extend_to(block.end, :sound(block.state))
      }

      at = block.end
    }

    floor = max(floor, chain.reach_end)
  }

  layout.extend_to(heap.size, :doubtful)
  layout
}
