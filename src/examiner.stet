// Puts all the evidence about a snapshot together.
import ./blocks { header_size, max_heap_size }
import ./chains { Chain, MinLength }
import ./culprits
import ./findings { Finding }
import ./format
import ./header
import ./layout { Layout }
import ./lists
import ./offers
import ./used_tags

// The findings are in address order. Each doubtful span has one, and the rest are about the header.
pub data Examination { layout: Layout, forward: Chain, backward: Chain, findings: List<Finding> }

pub table NotAHeap | reason: Str {
  too_short        | "it's shorter than a heap's header"
  too_long         | "it's longer than any heap"
}

pub fn examine(heap: [u8], min_length: MinLength = chains.default_min_length) -> Examination {
  claim never panics
  claim terminates

  // Any bytes that are the size of a heap are examined, and all of them are classified.
  claim succeeds == (header_size <= heap.size <= max_heap_size)
  claim if succeeds { result.layout.size() == heap.size }
  claim if succeeds { result.layout.is_borne_out_by(heap) }

  // There are no findings just if the heap is undamaged, and then all of it is sound.
  claim if succeeds { result.findings.is_empty() == format.is_undamaged(heap) }
  claim if succeeds and result.findings.is_empty() { result.layout.is_all_sound() }

  // Whatever a finding objects to is doubtful, and nothing is doubtful without a finding.
  claim if succeeds {
    every finding in result.findings { finding.is_heeded_by(result.layout) }
  }

  claim if succeeds { explains(result.findings, result.layout) }

  // No block is called free while the snapshot's links speak against it.
  claim if succeeds { offers.are_safe(heap, result.layout) }

  // Nor is any byte, while a tag in a span that the chains leave doubtful says that it's used.
  claim if succeeds {
    offers.heed_used_tags(heap, chains.survey(heap, min_length).layout, result.layout)
  }

  if heap.size < header_size { fail NotAHeap.too_short }
  if heap.size > max_heap_size { fail NotAHeap.too_long }

  survey = chains.survey(heap, min_length)
  var layout = take survey.layout
  var found = check_header(heap) + explain_gaps(heap, layout)
  prove if layout.is_all_sound() {
    format.is_undamaged(heap) == (header.is_whole(heap) and layout.is_linked_in(heap))
  } by {
    format.undamaged_if_linked(heap, layout)
  }

  // Both checks go by the layout as the chains left it, and the lists' findings take precedence.
  reaches = used_tags.find_reaches(heap, layout)
  found.append(lists.check(heap, edit layout))
  spec listed = layout
  found.append(used_tags.doubt_free_blocks(reaches, edit layout))
  proof offers.stay_safe(heap, listed, layout)
  found.sort_by_int(finding => finding.start)
  Examination { layout, forward: survey.forward, backward: survey.backward, findings: found }
}

spec fn explains(found: [Finding], layout: Layout) -> Bool {
  every i in 1..layout.span_count() {
    if layout.span(i).kind is :doubtful { findings.names(found, layout.span(i)) }
  }
}

fn check_header(heap: [u8]) -> List<Finding> {
  require heap.size >= header_size
  claim every finding in result { finding.start < finding.end <= header_size }
  claim result.is_empty() == header.is_whole(heap)

  var found = List<Finding>()
  if not heap.starts_with(header.signature) {
    found.push(Finding { start: 0, end: header.signature.size, problem: :bad_signature })
  }

  declared = heap.load_le64(header.size_field)
  if declared != u64(heap.size) {
    start = header.size_field
    found.push(Finding { start, end: start + 8, problem: :wrong_size(declared) })
  }

  found
}

fn explain_gaps(heap: [u8], layout: Layout) -> List<Finding> {
  require heap.size == layout.size()
  claim never panics
  claim every finding in result { finding.is_heeded_by(layout) }
  claim explains(result, layout)
  claim result.is_empty() == layout.is_all_sound()

  var found = List<Finding>()
  for index in 0..layout.span_count() {
    span = layout.span(index)
    if span.kind is :doubtful {
      problem = culprits.diagnose(heap, span.start, span.end)
      found.push(Finding { start: span.start, end: span.end, problem })
    }
  }

  found
}
