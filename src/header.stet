// The heap's header, and the free lists that start in it. Every number is 64 bits, little-endian.
//
//   bytes 0 to 7     the signature, HEAPSNP1
//   bytes 8 to 15    the size of the heap, including the header
//   bytes 16 to 255  the roots of 15 free lists
//
// List n has the free blocks of 32 << n bytes up to twice that, and the last list has all the
// larger ones too. Each list is a ring of nodes: its root, and then its blocks in address order. A
// node has two links, which hold the offsets of the next node and the previous one. A block's links
// follow its head. No link is ever zero, so zeroed memory can't pass for an empty list.
import ./blocks { Block, grain, header_size, max_heap_size, tag_size }

pub const signature = "HEAPSNP1"
pub const size_field = 8
pub const list_count = 15
pub const root_size = 16

const first_root = 16

pub type ListNumber = Int where 0 <= it < list_count

pub table Side | offset: Size {
  next         | 0
  previous     | 8
}

pub fn Side.opposite(self) -> Side {
  if self is :next { :previous } else { :next }
}

pub spec fn is_whole(heap: [u8]) -> Bool {
  heap.starts_with(signature) and heap.le64(size_field) is some(size) and size == heap.size
}

// Returns the heap's size as the header gives it, unless no heap could have that size.
pub fn declared_size(heap: [u8]) -> Size? {
  size = try heap.le64(size_field)
  if header_size <= size <= max_heap_size and size % grain == 0 { Int(size) } else { none }
}

// Returns where the heap ends. That's the snapshot's end, unless bytes were added after it.
pub fn heap_end(snapshot: [u8]) -> Size {
  require snapshot.size <= max_heap_size
  claim never panics
  claim terminates
  claim result
    == if declared_size(snapshot) is some(size)
        and size < snapshot.size
        and not has_foot_past(snapshot, size) {
          size
        } else {
          snapshot.size
        }

  size = declared_size(snapshot) else return snapshot.size
  var at = size
  while at + grain <= snapshot.size {
    invariant at % grain == 0, at >= size
    invariant every end in size + tag_size..=at { blocks.by_foot(snapshot, end) is none }

    // This foot is more likely the heap's own, and then it's the size that's wrong.
    if blocks.by_foot(snapshot, at + grain) is not none { return snapshot.size }
    at += grain
  }

  min(size, snapshot.size)
}

spec fn has_foot_past(snapshot: [u8], size: Size) -> Bool {
  any end in size + tag_size..=snapshot.size { blocks.by_foot(snapshot, end) is not none }
}

pub fn list_for(block: Block) -> ListNumber {
  claim result == 0 or block.size() >= 32 << result
  claim result == list_count - 1 or block.size() < 64 << result

  min(u64(block.size() / 64).bit_width(), list_count - 1)
}

pub fn root(list: ListNumber) -> Size { first_root + list * root_size }

// Returns the offset at which a node, which is a root or a block, keeps one of its links.
pub fn link_field(node: Size, side: Side) -> Int {
  if node < header_size { node + side.offset } else { node + tag_size + side.offset }
}

// Whether a root or a block could be at this offset, with its links inside the heap.
pub spec fn is_node(heap: [u8], at: Int) -> Bool {
  first_root <= at < max_heap_size
    and at % grain == 0
    and link_field(at, :previous) + 8 <= heap.size
}

pub spec fn link(heap: [u8], node: Size, side: Side) -> u64? {
  opaque
  if node < max_heap_size { heap.le64(link_field(node, side)) } else { none }
}

pub spec fn are_neighbors(heap: [u8], first: Size, second: Size) -> Bool {
  link(heap, first, :next) == u64(second) and link(heap, second, :previous) == u64(first)
}

// Makes two nodes neighbors on their list.
pub fn join(edit heap: [u8], first: Size, second: Size) {
  claim every at in 0..heap.size {
    heap[at] == old heap[at] or is_in_field(first, :next, at) or is_in_field(second, :previous, at)
  }

  // It sets those two links, and no others.
  claim if is_node(heap, first) and is_node(heap, second) {
    are_neighbors(heap, first, second) and every node in 0..max_heap_size {
      if node % grain == 0 {
        (node == first or link(heap, node, :next) == link(old heap, node, :next))
          and (node == second or link(heap, node, :previous) == link(old heap, node, :previous))
      }
    }
  }

  claim if are_neighbors(old heap, first, second) { heap == old heap }

  heap.store_le64(link_field(first, :next), u64(second))
  heap.store_le64(link_field(second, :previous), u64(first))
}

pub spec fn is_in_field(node: Size, side: Side, at: Int) -> Bool {
  link_field(node, side) <= at < link_field(node, side) + 8
}

// Writes the free lists from scratch, and then the header. It reads nothing from the heap.
pub type Writer { pub readonly last_nodes: [Size; list_count] }

pub fn Writer.new() -> Writer {
  var last_nodes = [Size(0); list_count]
  for list in 0..list_count { last_nodes[list] = root(list) }
  Writer { last_nodes }
}

// The blocks have to come in address order.
pub fn Writer.add_free(edit self, edit heap: [u8], block: Block) {
  require block.state is :free, block.end <= heap.size, @last_nodes[list_for(block)] < block.start

  list = list_for(block)
  join(edit heap, @last_nodes[list], block.start)
  @last_nodes[list] = block.start
}

pub fn Writer.finish(self, edit heap: [u8]) {
  require heap.size >= header_size

  // Beyond the header, it only writes the next link of each list's last block.
  claim every at in header_size..heap.size {
    heap[at] == old heap[at]
      or any list in 0..list_count { is_in_field(@last_nodes[list], :next, at) }
  }

  claim if @fits(heap) { is_whole(heap) and @has_closed(list_count, old heap, heap) }

  claim if is_whole(old heap) and @is_closed_in(old heap) { heap == old heap }

  spec before = heap
  for list in 0..list_count {
    invariant every at in header_size..heap.size {
      heap[at] == before[at]
        or any other in 0..list_count { is_in_field(@last_nodes[other], :next, at) }
    }

    invariant if @is_closed_in(before) { heap == before }
    invariant if @fits(heap) { @has_closed(list, before, heap) }

    join(edit heap, @last_nodes[list], root(list))
  }

  spec linked = heap
  heap[..size_field].copy_from(signature)
  heap.store_le64(size_field, u64(heap.size))
  prove every node in first_root..max_heap_size {
    link(heap, node, :next) == link(linked, node, :next)
      and link(heap, node, :previous) == link(linked, node, :previous)
  }
}

// Whether each list ends in a node of its own.
spec fn Writer.fits(self, heap: [u8]) -> Bool {
  every list in 0..list_count {
    is_node(heap, @last_nodes[list])
      and every other in 0..list { @last_nodes[other] != @last_nodes[list] }
  }
}

spec fn Writer.is_closed_in(self, heap: [u8]) -> Bool {
  every list in 0..list_count { are_neighbors(heap, @last_nodes[list], root(list)) }
}

// Whether the first `count` lists have been joined back to their roots, with no other link changed.
spec fn Writer.has_closed(self, count: Int, before: [u8], after: [u8]) -> Bool {
  (every list in 0..list_count {
    if list < count { are_neighbors(after, @last_nodes[list], root(list)) }
  })
    and every node in first_root..max_heap_size {
      if node % grain == 0 {
        (link(after, node, :next) == link(before, node, :next)
            or any list in 0..list_count { @last_nodes[list] == node })
          and (link(after, node, :previous) == link(before, node, :previous) or node < header_size)
      }
    }
}
