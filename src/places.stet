// Says what holds each offset that `--at` asks about.
import ./layout { Layout, Span }
import ./pieces { Piece }

// This may be far beyond any heap, as a crash address often is.
pub data Offset { value: Int } where value >= 0

pub Offset is Shown {
  fn text(self) -> Text { "{@value}" }
}

pub Offset is FromText {
  misfit = "must be decimal, or hex after 0x, from 0 to 2^63 - 1"

  fn read(text: Str) -> Offset? {
    value = if text.strip_prefix("0x") is some(hex) {
      hex.parse_digits(16)
    } else {
      text.parse_digits(10)
    }

    Offset { value: try value }
  }
}

// An offset in a doubtful span is placed in one of its pieces.
pub type Holder = span(Span) | piece(Piece) | past_the_end

pub data Place { offset: Int, holder: Holder }

// Whether the offset is where the holder says, and a piece is in a doubtful span and has its tags.
spec fn Holder.holds(self, offset: Int, heap: [u8], layout: Layout) -> Bool {
  match self {
    :past_the_end => offset >= heap.size
    :span(span) => span.start <= offset < span.end
      and span.kind is not :doubtful
      and any i in 0..layout.span_count() { layout.span(i) == span }
    :piece(piece) => piece.is_borne_out_by(heap) and any i in 0..layout.span_count() {
      span = layout.span(i)
      span.kind is :doubtful and span.start <= piece.start() <= offset < piece.end() <= span.end
    }
  }
}

pub spec fn are_true(found: [Place], offsets: [Offset], heap: [u8], layout: Layout) -> Bool {
  found.size == offsets.size and every i, place in found {
    place.offset == offsets[i].value and place.holder.holds(place.offset, heap, layout)
  }
}

spec fn are_split(pieces_by_index: Map<Size, List<Piece>>, heap: [u8], layout: Layout) -> Bool {
  every index, split in pieces_by_index {
    index < layout.span_count()
      and pieces.fill(split, layout.span(index).start, layout.span(index).end)
      and pieces.are_borne_out(split, heap)
  }
}

// Returns a place for each offset, in the same order.
pub fn locate(heap: [u8], layout: Layout, offsets: [Offset]) -> List<Place> {
  require heap.size == layout.size()
  claim never panics
  claim terminates
  claim are_true(result, offsets, heap, layout)

  // Each span is only split once, however many of the offsets it holds.
  var pieces_by_index = Map<Size, List<Piece>>(), found = List<Place>()
  for offset in offsets {
    found.push(Place {
      offset: offset.value,
      holder: holder_of(heap, layout, offset.value, edit pieces_by_index),
    })
  }

  found
}

fn holder_of(
  heap: [u8],
  layout: Layout,
  offset: Int,
  edit pieces_by_index: Map<Size, List<Piece>>,
) -> Holder {
  proved require offset >= 0, heap.size == layout.size(), are_split(pieces_by_index, heap, layout)
  claim never panics
  claim are_split(pieces_by_index, heap, layout), result.holds(offset, heap, layout)

  if offset >= heap.size { return :past_the_end }
  index = layout.find(offset)
  span = layout.span(index)
  if span.kind is not :doubtful { return :span(span) }

  split = pieces_by_index.get_or_insert_by(index, () => pieces.split(heap, span))
  :piece(split[split.partition_point(piece => piece.end() <= offset)])
}
