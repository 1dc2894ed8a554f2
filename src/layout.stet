// A layout says what each byte of a snapshot is. It only stores where each span ends, since the
// next one starts there, so it has no way to skip a byte or to count one twice.
import ./blocks { Block, State, grain, header_size, max_heap_size, padded }
import ./header { ListNumber }

pub type Kind = header | sound(State) | doubtful

pub data Span { start: Size, end: Size, kind: Kind }

pub fn Span.size(self) -> Int { @end - @start }

// Two lists take 9 bytes for each span, where a list of Spans would take 24.
pub type Layout { ends: List<Size>, kinds: List<Kind> }
  claim @ends.size == @kinds.size > 0
  claim @ends[0] == header_size and @kinds[0] is :header
  claim every i in 0..@ends.size, j in 0..i { @ends[j] < @ends[i] }

  // Only the last span can end off the grain, as it does if a snapshot was cut short.
  claim every i in 0..@ends.size - 1 { @ends[i] % grain == 0 }
  claim every i in 1..@ends.size { can_follow_header(@ends[i - 1], @ends[i], @kinds[i]) }

// There's only one header, and a span is only called sound if a block could be there.
pub spec fn can_follow_header(start: Size, end: Size, kind: Kind) -> Bool {
  match kind {
    :header => false
    :sound(state) => blocks.is_possible(start, end, state)
    :doubtful => end <= max_heap_size
  }
}

// Returns a layout of just the header.
pub fn Layout.new() -> Layout { Layout { ends: [header_size], kinds: [:header] } }

pub fn Layout.span_count(self) -> Size { @ends.size }

// Returns the number of bytes that have been classified.
pub fn Layout.size(self) -> Size { @ends[@ends.size - 1] }

pub fn Layout.span(self, index: Size) -> Span {
  require index < @span_count()

  Span {
    start: if index == 0 { 0 } else { @ends[index - 1] },
    end: @ends[index],
    kind: @kinds[index],
  }
}

// Returns the block that a span is, if it's sound.
pub fn Layout.block(self, index: Size) -> Block? {
  require index < @span_count()
  claim never panics

  Span { start, end, kind } = @span(index)
  if kind is :sound(state) { Block { start, end, state } } else { none }
}

// Returns the index of the span that holds the byte at `offset`.
pub fn Layout.find(self, offset: Size) -> Size {
  require offset < @size()

  // Every byte is in one span, and in no other.
  claim result < @span_count()
  claim every index in 0..@span_count() {
    (@span(index).start <= offset < @span(index).end) == (index == result)
  }

  @ends.partition_point(end => end <= offset)
}

// Classifies all the bytes up to `end` that haven't been yet, if there are any, as one span.
pub fn Layout.extend_to(edit self, end: Size, kind: Kind) {
  require end >= @size(), @size() % grain == 0
  proved require end == @size() or can_follow_header(@size(), end, kind)
  claim @size() == end

  if end == @size() { return }
  @ends.push(end)
  @kinds.push(kind)
}

pub fn Layout.doubt(edit self, index: Size) {
  require 0 < index < @span_count()
  claim @size() == (old self).size()

  @kinds[index] = :doubtful
}

// Whether a sound block starts at this offset.
pub spec fn Layout.has_block_at(self, at: Int) -> Bool {
  any i in 1..@span_count() { @span(i).start == at and @span(i).kind is :sound(_) }
}

// Whether this is `before`, but for the spans that were doubted since.
pub spec fn Layout.only_doubts(self, before: Layout) -> Bool {
  @ends == before.ends
    and every i in 0..@span_count() { @kinds[i] == before.kinds[i] or @kinds[i] is :doubtful }
}

// Whether this is `before`, with at most one more span at the end, which is doubtful.
pub spec fn Layout.only_adds_doubt(self, before: Layout) -> Bool {
  count = before.span_count()
  count <= @span_count() <= count + 1
    and (every i in 0..count { @span(i) == before.span(i) })
    and (@span_count() == count or @span(count).kind is :doubtful)
}

// Whether each block that's called sound has both of its tags in the heap.
pub spec fn Layout.is_borne_out_by(self, heap: [u8]) -> Bool {
  every i in 0..@span_count() {
    if @block(i) is some(block) { blocks.has_tags(heap, block) }
  }
}

pub spec fn Layout.is_all_sound(self) -> Bool {
  every i in 1..@span_count() { @span(i).kind is :sound(_) }
}

// Returns the block that a span becomes in the repaired copy.
pub spec fn Layout.copied_block(self, index: Int) -> Block {
  require 0 < index < @span_count()

  span = @span(index)
  @block(index) else Block { start: span.start, end: padded(span.end), state: :fenced }
}

// Whether the heap's blocks are just the layout's spans, with the doubtful ones fenced off.
pub spec fn Layout.is_tagged_in(self, heap: [u8]) -> Bool {
  heap.size == padded(@size())
    and every i in 1..@span_count() { blocks.has_tags(heap, @copied_block(i)) }
}

// Whether a span is a sound free block that belongs on this list.
pub spec fn Layout.is_on(self, index: Int, list: ListNumber) -> Bool {
  0 < index < @span_count()
    and @span(index).kind is :sound(:free)
    and header.list_for(@copied_block(index)) == list
}

// Returns the last span before this one that belongs on the list, or else the header, which is 0.
pub spec fn Layout.listed_before(self, index: Int, list: ListNumber) -> Int {
  claim result == 0 or (result < index and @is_on(result, list))
  claim every i in result + 1..index { not @is_on(i, list) }

  if index <= 1 { return 0 }
  if @is_on(index - 1, list) { index - 1 } else { @listed_before(index - 1, list) }
}

// Whether a sound free block that belongs on the list starts at this offset.
pub spec fn Layout.is_listed_at(self, at: Int, list: ListNumber) -> Bool {
  any i in 1..@span_count() { @span(i).start == at and @is_on(i, list) }
}

// Returns the offset of a span's node on a list. The header's is the list's root.
pub spec fn Layout.node(self, index: Int, list: ListNumber) -> Size {
  if 0 < index < @span_count() { @span(index).start } else { header.root(list) }
}

pub spec fn Layout.node_before(self, index: Int, list: ListNumber) -> Size {
  @node(@listed_before(index, list), list)
}

// Whether each of the heap's lists is a ring of just the layout's sound free blocks of its sizes.
pub spec fn Layout.is_linked_in(self, heap: [u8]) -> Bool {
  every list in 0..header.list_count {
    @is_closed_in(heap, list) and every i in 1..@span_count() { @is_joined_in(heap, i, list) }
  }
}

pub spec fn Layout.is_joined_in(self, heap: [u8], index: Int, list: ListNumber) -> Bool {
  if @is_on(index, list) {
    header.are_neighbors(heap, @node_before(index, list), @span(index).start)
  }
}

pub spec fn Layout.is_closed_in(self, heap: [u8], list: ListNumber) -> Bool {
  header.are_neighbors(heap, @node_before(@span_count(), list), header.root(list))
}
