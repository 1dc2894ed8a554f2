// Damages a sample in the ways that real programs do, and keeps a record to compare a report with.
import random { Rng }
import ./blocks { Block, State, header_size, tag_size }
import ./culprits { page_size }
import ./header { Side }
import ./sample { Sample }

// No tag begins with this byte, or with any that's one bit away from it.
const scribble: u8 = 0x4f

// Each kind befalls a block in one state, or else the snapshot as a whole.
pub table Damage   | victim: State? {
  overrun          | :used
  underrun         | :used
  bit_flip         | :used
  half_free        | :used
  write_after_free | :free
  unlisted         | :free
  still_listed     | :free
  lost_page        | none
  header           | none
  truncate         | none
}

// `at` is the start of the block that was hit, or else the first byte that was.
pub data Injury { damage: Damage, at: Size }

pub data NoVictim { damage: Damage, state: State }

// The sample's list of blocks goes on describing the heap as it was before.
pub fn inflict(edit sample: Sample, damages: [Damage], times: Int, edit rng: Rng) -> List<Injury> {
  var injuries = List<Injury>()
  for damage in damages {
    for _ in 0..times {
      injuries.push(Injury { damage, at: strike(edit sample, damage, edit rng) })
    }
  }

  // Cuts come last, so that all the other damage has somewhere to land.
  for injury in injuries {
    if injury.damage is :truncate { sample.heap.truncate(injury.at) }
  }

  injuries
}

fn strike(edit sample: Sample, damage: Damage, edit rng: Rng) -> Size {
  var index: Size = rng.below(sample.blocks.size)
  if damage.victim is some(state) {
    index = find_victim(sample.blocks, index, state) else fail NoVictim { damage, state }
  }

  block = sample.blocks[index]
  edit heap = sample.heap
  payload = block.start + tag_size
  match damage {
    :overrun => heap[block.foot()..min(block.foot() + rng.between(1, 40), heap.size)].fill(scribble)
    :underrun => heap[payload - rng.between(4, tag_size)..payload].fill(scribble)
    :bit_flip => {
      tag = if rng.below(2) == 0 { block.start } else { block.foot() }
      heap[tag + rng.below(tag_size)] ^= u8(1) << rng.below(8)
    }
    :half_free => heap.store_le64(block.start, Block { ..block, state: :free }.tag())
    :write_after_free => heap[payload..][..rng.between(8, 16)].fill(scribble)
    :unlisted => {
      previous = neighbor(sample.blocks, index, :previous)
      header.join(edit heap, previous, neighbor(sample.blocks, index, :next))
    }
    :still_listed => Block { ..block, state: :used }.write_tags(edit heap)
    :lost_page => {
      page = block.start / page_size * page_size
      heap[page..min(page + page_size, heap.size)].fill(0)
      return page
    }
    :header => {
      field = rng.below(header_size / 8) * 8
      heap[field..][..8].fill(scribble)
      return field
    }
    :truncate => return heap.size - rng.between(1, (heap.size - header_size) / 4)
  }

  block.start
}

// Returns the index of the first block in that state from `first` on, going around if it has to.
fn find_victim(all: [Block], first: Size, state: State) -> Size? {
  if all[first..].find_where(block => block.state == state) is some(n) { return first + n }
  all.find_where(block => block.state == state)
}

// Returns the node beside a free block on its list.
fn neighbor(all: [Block], index: Size, side: Side) -> Size {
  list = header.list_for(all[index])
  found = match side {
    :next => all[index + 1..].first_where(block => is_on_list(block, list))
    :previous => all[..index].last_where(block => is_on_list(block, list))
  }

  found?.start else header.root(list)
}

fn is_on_list(block: Block, list: Int) -> Bool {
  block.state is :free and header.list_for(block) == list
}
