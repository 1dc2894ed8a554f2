// Gathers what `--explain` shows. It's all read from the snapshot at once, since a repair changes
// those bytes before the report is written.
import ./blocks { header_size, max_heap_size }
import ./header
import ./layout { Layout, Span }
import ./pieces { Piece }
import ./scars { Scar }

pub data Explanation { pieces: List<Piece>, scars: List<Scar> }

// Whether the pieces fill the span and have their tags, and each scar quotes bytes of that span.
spec fn Explanation.is_true_of(self, heap: [u8], span: Span) -> Bool {
  pieces.fill(@pieces, span.start, span.end)
    and pieces.are_borne_out(@pieces, heap)
    and every scar in @scars { scar.is_quoted_from(heap, span.start, span.end) }
}

// Whether each doubtful span has an explanation that's true of it, and nothing else has one.
pub spec fn are_true(by_start: Map<Size, Explanation>, heap: [u8], layout: Layout) -> Bool {
  (every i in 1..layout.span_count() {
    span = layout.span(i)
    if span.kind is :doubtful {
      by_start.get(span.start) is some(explanation) and explanation.is_true_of(heap, span)
    }
  })
    and every start, _ in by_start {
      any i in 1..layout.span_count() {
        layout.span(i).start == start and layout.span(i).kind is :doubtful
      }
    }
}

// Returns the explanation of each doubtful span, by where the span starts.
pub fn explain(snapshot: [u8], layout: Layout) -> Map<Size, Explanation> {
  require snapshot.size == layout.size()
  claim never panics
  claim terminates
  claim are_true(result, snapshot, layout)

  heap_end = header.heap_end(snapshot)
  var by_start = Map<Size, Explanation>()
  for index in 1..layout.span_count() {
    span = layout.span(index)
    if span.kind is :doubtful {
      by_start[span.start] = explain_span(snapshot, heap_end, span)
    }
  }

  by_start
}

fn explain_span(snapshot: [u8], heap_end: Size, span: Span) -> Explanation {
  proved require header_size <= span.start < span.end <= snapshot.size <= max_heap_size
  proved require heap_end <= snapshot.size
  claim never panics
  claim result.is_true_of(snapshot, span)

  // Added bytes have no say in the heap's own spans, even where they share a page.
  heap = snapshot[..if span.end <= heap_end { heap_end } else { snapshot.size }]
  found = pieces.split(heap, span)
  Explanation { scars: scars.find(heap, span, found), pieces: found }
}
