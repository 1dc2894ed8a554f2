// Keeps live data off the free lists if all that's left of its block is a tag in a doubtful span.
// Such a tag may well be stale, so it only counts against free blocks.
import ./blocks { grain }
import ./findings { Finding }
import ./layout { Layout, Span }
import ./offers

// A doubtful span, together with every used block whose head or foot is in it. Each of those blocks
// overlaps the span, so they make one range, however many there are.
pub data Reach { start: Size, end: Size }

spec fn Reach.overlaps(self, span: Span) -> Bool { @start < span.end and span.start < @end }

pub spec fn is_reached(reaches: [Reach], span: Span) -> Bool {
  any reach in reaches { reach.overlaps(span) }
}

// Returns the reach of each doubtful span.
pub fn find_reaches(heap: [u8], layout: Layout) -> List<Reach> {
  require heap.size == layout.size()
  claim never panics
  claim every span: Span {
    if offers.is_called_used(heap, layout, span) { is_reached(result, span) }
  }

  claim if layout.is_all_sound() { result.is_empty() }

  var reaches = List<Reach>()
  for index in 1..layout.span_count() {
    span = layout.span(index)
    if span.kind is :doubtful { reaches.push(reach_of(heap, span)) }
  }

  reaches
}

fn reach_of(heap: [u8], span: Span) -> Reach {
  proved require span.start % grain == 0, span.end % grain == 0 or span.end == heap.size
  proved require span.end <= blocks.max_heap_size
  claim never panics
  claim every at in span.start..span.end, other: Span {
    if offers.tag_calls_used(heap, at, other) { result.overlaps(other) }
  }

  var reach = Reach { start: span.start, end: span.end }, at = span.start
  while at < span.end {
    invariant at % grain == 0, reach.start <= span.start, reach.end >= span.end
    invariant every done in span.start..at, other: Span {
      if done < span.end and offers.tag_calls_used(heap, done, other) { reach.overlaps(other) }
    }

    if blocks.by_head(heap, at) is some(block) and block.state is :used {
      reach.end = max(reach.end, block.end)
    }

    if blocks.by_foot(heap, at + grain) is some(block) and block.state is :used {
      reach.start = min(reach.start, block.start)
    }

    at += grain
  }

  reach
}

// Makes each free block doubtful that any of the reaches overlaps, and returns a finding for each.
pub fn doubt_free_blocks(take reaches: List<Reach>, edit layout: Layout) -> List<Finding> {
  claim never panics
  claim terminates
  claim layout.only_doubts(old layout)

  // Just those blocks change.
  claim every i in 1..layout.span_count() {
    span = (old layout).span(i)
    layout.span(i).kind
      == if span.kind is :sound(:free) and is_reached(old reaches, span) {
        :doubtful
      } else {
        span.kind
      }
  }

  // A block ends up doubtful just if it has a finding.
  claim every finding in result { finding.is_heeded_by(layout) }
  claim every i in 1..layout.span_count() {
    layout.span(i).kind == (old layout).span(i).kind or findings.names(result, layout.span(i))
  }

  claim if (old reaches).is_empty() { result.is_empty() and layout == old layout }

  spec before = layout
  reaches.sort_by_int(reach => reach.start)

  // Of the `begun` reaches that start before the span ends, the farthest goes to `reach_end`.
  var found = List<Finding>(), begun: Size = 0, reach_end: Size = 0
  for index in 1..layout.span_count() {
    invariant every k in 0..begun {
      reaches[k].start < before.span(index - 1).end and reaches[k].end <= reach_end
    }

    Span { start, end, kind } = layout.span(index)
    while begun < reaches.size and reaches[begun].start < end {
      invariant reach_end == 0 or any k in 0..begun { reaches[k].end == reach_end }

      reach_end = max(reach_end, reaches[begun].end)
      begun += 1
    }

    if start < reach_end and kind is :sound(:free) {
      layout.doubt(index)
      found.push(Finding { start, end, problem: :called_used })
    }
  }

  found
}
