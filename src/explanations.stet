// Gathers what `--explain` shows. It's all read from the snapshot at once, since a repair changes
// those bytes before the report is written.
import ./layout { Layout, Span }
import ./pieces { Piece }
import ./scars { Scar }

pub data Explanation { pieces: List<Piece>, scars: List<Scar> }

// Whether the pieces fill the span and have their tags, and each scar quotes bytes of that span.
spec fn Explanation.is_true_of(self, heap: [u8], span: Span) -> Bool {
  pieces.fill(@pieces, span.start, span.end)
    and pieces.are_borne_out(@pieces, heap)
    and every scar in @scars { scar.is_quoted_from(heap, span.start, span.end) }
}

// Whether each doubtful span has an explanation that's true of it, and nothing else has one.
pub spec fn are_true(by_start: Map<Size, Explanation>, heap: [u8], layout: Layout) -> Bool {
  (every i in 1..layout.span_count() {
    span = layout.span(i)
    if span.kind is :doubtful {
      by_start.get(span.start) is some(explanation) and explanation.is_true_of(heap, span)
    }
  })
    and every start, _ in by_start {
      any i in 1..layout.span_count() {
        layout.span(i).start == start and layout.span(i).kind is :doubtful
      }
    }
}

// Returns the explanation of each doubtful span, by where the span starts.
pub fn explain(heap: [u8], layout: Layout) -> Map<Size, Explanation> {
  require heap.size == layout.size()
  claim never panics
  claim terminates
  claim are_true(result, heap, layout)

  var by_start = Map<Size, Explanation>()
  for index in 1..layout.span_count() {
    span = layout.span(index)
    if span.kind is :doubtful {
      found = pieces.split(heap, span)
      by_start[span.start] = Explanation { scars: scars.find(heap, span, found), pieces: found }
    }
  }

  by_start
}
