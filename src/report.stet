// Words an examination for the user.
import ./blocks { header_size }
import ./chains { Chain }
import ./examiner { Examination }
import ./explanations { Explanation }
import ./findings { Finding, address }
import ./layout { Kind, Layout }
import ./pieces { Piece }
import ./places { Place }
import ./scars { Scar }

// Every report begins with this.
pub const opening = "forward walk: "

const kinds: List<Kind> = [:header, :sound(:used), :sound(:free), :sound(:fenced), :doubtful]

// Returns the kind's position in `kinds`.
table row_of(kind: Kind) -> Size {
  :header         => 0
  :sound(:used)   => 1
  :sound(:free)   => 2
  :sound(:fenced) => 3
  :doubtful       => 4
}

fn name_of(kind: Kind) -> Str {
  match kind {
    :header => "header"
    :sound(state) => state.name
    :doubtful => "doubtful"
  }
}

// Passes the report to `add` in pieces, since the map of a large heap has millions of lines.
pub fn write<E>(
  examination: Examination,
  has_map: Bool,
  explained: Map<Size, Explanation>,
  located: [Place],
  add: fn([u8]) fails E,
) {
  Examination { layout, heap_end, forward, backward, findings: found } = examination
  add(walk_line("forward", forward, forward.end, heap_end))
  add(walk_line("backward", backward, backward.start, header_size))
  add("\n{totals(layout)}\n")
  if has_map {
    for index in 0..layout.span_count() {
      span = layout.span(index)
      add("{range(span.start, span.end)}  {name_of(span.kind)}\n")
    }

    add("\n")
  }

  for finding in found {
    if explained.get(finding.start) is some(explanation) {
      write_explained(finding, explanation, add)
    } else {
      add(evidence_line(finding) + culprit_line(finding))
    }
  }

  add(if found.is_empty() { "no findings\n" } else { "\n{found.size.with_noun("finding")}\n" })
  for place in located { add(place_line(place)) }
}

fn range(start: Size, end: Size) -> Text { "{address(start)}..{address(end)}" }

fn walk_line(direction: Str, walk: Chain, stop: Size, goal: Size) -> Text {
  outcome: Text = if stop == goal { "all the way" } else { "then stopped at {address(stop)}" }
  "{direction} walk: {walk.length.with_noun("block")}, {outcome}\n"
}

fn totals(layout: Layout) -> Text {
  var spans = [0; 5], bytes = [0; 5]
  for index in 0..layout.span_count() {
    invariant spans.all(n => 0 <= n <= index), spans.sum() == index
    invariant bytes.all(n => n >= 0),
      bytes.sum() == if index == 0 { 0 } else { layout.span(index - 1).end }

    span = layout.span(index)
    spans[row_of(span.kind)] += 1
    bytes[row_of(span.kind)] += span.size()
  }

  var text = row("", "spans", "bytes")
  for i, kind in kinds {
    text.add(row(name_of(kind), spans[i].with_commas(), bytes[i].with_commas()))
  }

  text + row("total", spans.sum().with_commas(), bytes.sum().with_commas())
}

fn row(name: Str, spans: Str, bytes: Str) -> Text {
  "{name.pad_end(8)} {spans.pad_start(11)} {bytes.pad_start(15)}\n"
}

fn evidence_line(finding: Finding) -> Text {
  "{range(finding.start, finding.end)}  {finding.problem.evidence()}\n"
}

fn culprit_line(finding: Finding) -> Text { "    likely culprit: {finding.problem.culprit()}\n" }

fn write_explained<E>(finding: Finding, explanation: Explanation, add: fn([u8]) fails E) {
  add(evidence_line(finding))
  if explanation.scars.is_empty() { add(culprit_line(finding)) }
  for piece in explanation.pieces {
    add("    {range(piece.start(), piece.end())}  {describe(piece)}\n")
  }

  for scar in explanation.scars { add(scar_lines(scar)) }
}

fn describe(piece: Piece) -> Text {
  match piece {
    :known(block, tags) => "{block.state.name}, by {tags.words}"
    :unknown(..) => "unknown"
  }
}

fn scar_lines(scar: Scar) -> Text {
  ellipsis: Str = if scar.end - scar.start > scar.quote.size { "..." } else { "" }
  culprits = scar.suspects.map(problem => problem.culprit()).join(", or ")
  "    scar {range(scar.start, scar.end)}  \"{escaped(scar.quote)}\"{ellipsis}\n"
    + "        likely culprit: {culprits}\n"
}

// A heap may hold anything, including a terminal's control codes.
fn escaped(bytes: [u8]) -> Text {
  var text = ""
  for byte in bytes {
    if byte is ' '..='~' and byte is not '"' | '\\' {
      text.push(byte)
    } else {
      text.add("\\x{byte.hex(2)}")
    }
  }

  text
}

fn place_line(place: Place) -> Text {
  position: Text = match place.holder {
    :span(span) => "in {range(span.start, span.end)}  {name_of(span.kind)}"
    :piece(piece) => "in {range(piece.start(), piece.end())}  doubtful ({describe(piece)})"
    :past_the_end => "past the end"
  }

  "{address(place.offset)} is {position}\n"
}
