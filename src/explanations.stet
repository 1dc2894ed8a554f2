// Gathers what `--explain` shows. It's all read from the snapshot at once, since a repair changes
// those bytes before the report is written.
import ./layout { Layout }
import ./pieces { Piece }
import ./scars { Scar }

pub data Explanation { pieces: List<Piece>, scars: List<Scar> }

// Returns the explanation of each doubtful span, by where the span starts.
pub fn explain(heap: [u8], layout: Layout) -> Map<Size, Explanation> {
  require heap.size == layout.size()

  var by_start = Map<Size, Explanation>()
  for index in 1..layout.span_count() {
    span = layout.span(index)
    if span.kind is :doubtful {
      found = pieces.split(heap, span)
      by_start[span.start] = Explanation { scars: scars.find(heap, span, found), pieces: found }
    }
  }

  by_start
}
