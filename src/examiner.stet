// Puts all the evidence about a snapshot together.
import ./blocks { grain, header_size, max_heap_size }
import ./chains { Chain, MinLength }
import ./culprits
import ./findings { Finding }
import ./format
import ./header
import ./layout { Layout }
import ./lists
import ./offers
import ./used_tags

// The findings are in address order. Each doubtful span has one, and the rest are about the header.
pub data Examination {
  layout: Layout,
  heap_end: Size,
  forward: Chain,
  backward: Chain,
  findings: List<Finding>,
}

pub table NotAHeap | reason: Str {
  too_short        | "it's shorter than a heap's header"
  too_long         | "it's longer than any heap"
}

pub fn examine(snapshot: [u8], min_length: MinLength = chains.default_min_length) -> Examination {
  claim never panics
  claim terminates

  // Any bytes that are the size of a heap are examined, and all of them are classified.
  claim succeeds == (header_size <= snapshot.size <= max_heap_size)
  claim if succeeds { result.layout.size() == snapshot.size }
  claim if succeeds { result.layout.is_borne_out_by(snapshot) }

  // There are no findings just if the heap is undamaged, and then all of it is sound.
  claim if succeeds { result.findings.is_empty() == format.is_undamaged(snapshot) }
  claim if succeeds and result.findings.is_empty() { result.layout.is_all_sound() }

  // Whatever a finding objects to is doubtful, and nothing is doubtful without a finding.
  claim if succeeds {
    every finding in result.findings { finding.is_heeded_by(result.layout) }
  }

  claim if succeeds { explains(result.findings, result.layout) }

  // No block is called free while the snapshot's links speak against it.
  claim if succeeds { offers.are_safe(snapshot, result.layout) }

  // No byte is called free while a tag says that it's used, if that tag is in a span that the
  // chains leave doubtful, or in the added bytes.
  claim if succeeds {
    heap = snapshot[..header.heap_end(snapshot)]
    offers.heed_used_tags(heap, chains.survey(heap, min_length).layout, result.layout)
      and offers.heed_added_tags(snapshot, heap.size, result.layout)
  }

  // The heap gets the walks and the spans that it would get alone, and added bytes are one more.
  claim if succeeds {
    alone = examine_heap(snapshot[..header.heap_end(snapshot)], min_length)
    result.forward == alone.forward
      and result.backward == alone.backward
      and result.layout.only_adds_doubt(alone.layout)
  }

  if snapshot.size < header_size { fail NotAHeap.too_short }
  if snapshot.size > max_heap_size { fail NotAHeap.too_long }

  heap_end = header.heap_end(snapshot)
  var examination = examine_heap(snapshot[..heap_end], min_length)
  if heap_end < snapshot.size {
    spec alone = examination.layout
    doubt_added_bytes(snapshot.size, edit examination.layout, edit examination.findings)
    proof stays_borne_out(snapshot, alone, examination.layout)
    proof offers.stay_safe_if_added_to(snapshot, alone, examination.layout)
  }

  examination
}

// Adds a span for the bytes from the heap's end up to `end`, and the two findings about them.
fn doubt_added_bytes(end: Size, edit layout: Layout, edit found: List<Finding>) {
  proved require layout.size() < end <= max_heap_size, layout.size() % grain == 0
  proved require explains(found, layout), every finding in found { finding.is_heeded_by(layout) }
  claim never panics
  claim layout.size() == end, layout.only_adds_doubt(old layout), not found.is_empty()
  claim explains(found, layout)
  claim every finding in found { finding.is_heeded_by(layout) }

  start = layout.size()
  layout.extend_to(end, :doubtful)
  found.push(wrong_size(u64(start)))
  found.push(Finding { start, end, problem: :beyond_heap })
  found.sort_by_int(finding => finding.start)
}

proof fn stays_borne_out(snapshot: [u8], alone: Layout, layout: Layout) {
  require alone.size() <= snapshot.size <= max_heap_size, layout.only_adds_doubt(alone)
  require alone.is_borne_out_by(snapshot[..alone.size()])
  claim layout.is_borne_out_by(snapshot)
}

// Takes all of these bytes for the heap, whatever size its header gives.
fn examine_heap(heap: [u8], min_length: MinLength) -> Examination {
  require header_size <= heap.size <= max_heap_size
  claim never panics
  claim terminates
  claim result.layout.size() == heap.size, result.layout.is_borne_out_by(heap)
  claim result.findings.is_empty() == format.is_undamaged(heap)
  claim if result.findings.is_empty() { result.layout.is_all_sound() }
  claim every finding in result.findings { finding.is_heeded_by(result.layout) }
  claim explains(result.findings, result.layout)
  claim offers.are_safe(heap, result.layout)
  claim offers.heed_used_tags(heap, chains.survey(heap, min_length).layout, result.layout)

  survey = chains.survey(heap, min_length)
  var layout = take survey.layout
  var found = check_header(heap) + explain_gaps(heap, layout)
  prove if layout.is_all_sound() {
    format.is_undamaged(heap) == (header.is_whole(heap) and layout.is_linked_in(heap))
  } by {
    format.undamaged_if_linked(heap, layout)
  }

  // Both checks go by the layout as the chains left it, and the lists' findings take precedence.
  reaches = used_tags.find_reaches(heap, layout)
  found.append(lists.check(heap, edit layout))
  spec listed = layout
  found.append(used_tags.doubt_free_blocks(reaches, edit layout))
  proof offers.stay_safe(heap, listed, layout)
  found.sort_by_int(finding => finding.start)
  Examination {
    layout,
    heap_end: heap.size,
    forward: survey.forward,
    backward: survey.backward,
    findings: found,
  }
}

spec fn explains(found: [Finding], layout: Layout) -> Bool {
  every i in 1..layout.span_count() {
    if layout.span(i).kind is :doubtful { findings.names(found, layout.span(i)) }
  }
}

fn check_header(heap: [u8]) -> List<Finding> {
  require heap.size >= header_size
  claim every finding in result { finding.start < finding.end <= header_size }
  claim result.is_empty() == header.is_whole(heap)

  var found = List<Finding>()
  if not heap.starts_with(header.signature) {
    found.push(Finding { start: 0, end: header.signature.size, problem: :bad_signature })
  }

  declared = heap.load_le64(header.size_field)
  if declared != u64(heap.size) { found.push(wrong_size(declared)) }
  found
}

fn wrong_size(declared: u64) -> Finding {
  Finding { start: header.size_field, end: header.size_field + 8, problem: :wrong_size(declared) }
}

fn explain_gaps(heap: [u8], layout: Layout) -> List<Finding> {
  require heap.size == layout.size()
  claim never panics
  claim every finding in result { finding.is_heeded_by(layout) }
  claim explains(result, layout)
  claim result.is_empty() == layout.is_all_sound()

  var found = List<Finding>()
  for index in 0..layout.span_count() {
    span = layout.span(index)
    if span.kind is :doubtful {
      problem = culprits.diagnose(heap, span.start, span.end)
      found.push(Finding { start: span.start, end: span.end, problem })
    }
  }

  found
}
