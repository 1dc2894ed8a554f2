// The proofs stop at the examination, so this reads the report back and compares it with the model.
import random
import ./damage { Damage }
import ./examiner { examine }
import ./plain { PlainBlock }
import ./sample

fn report_on(heap: [u8]) -> List<Text> {
  var text = List<u8>()
  write(examine(heap), true, Map(), [], piece => text.extend(piece))
  (text.utf8() else panic("the report isn't text")).lines().map(line => "{line}")
}

data MapLine { start: Int, end: Int, kind: Text }

fn parse_map_line(line: Str) -> MapLine? {
  [span, kind] = line.words().list() else return none
  (start, end) = (try span.strip_prefix("0x")).cut_text("..0x")
  MapLine { start: try start.parse_digits(16), end: try (try end).parse_digits(16), kind }
}

// Returns the spans and the bytes in one row of the totals.
fn parse_row(lines: [Text], name: Str) -> List<Int> {
  line = lines.first_where(each_line => each_line.starts_with(name)) else panic("a row is missing")
  line.replace(",", "").words().filter_map(word => word.to_int())
}

type Damages = List<Damage> where it.size <= 8

test "the map has each byte once, and the totals add it up" (seed: Int, damages: Damages) {
  var rng = random.new(seed), made = sample.make(8192, edit rng)
  _ = damage.inflict(edit made, damages, 1, edit rng) catch damage.NoVictim { return }
  lines = report_on(made.heap)
  map = lines.filter_map(line => parse_map_line(line))
  expect [0] + map.map(span => span.end) == map.map(span => span.start) + [made.heap.size]

  sound = map.filter_map(span => {
    state = try ["used", "free", "fenced"].find(span.kind)
    PlainBlock { start: span.start, end: span.end, state: state + 1 }
  })

  expect sound == plain.verdict(made.heap, 3).sound

  for name in ["header", "used", "free", "fenced", "doubtful", "total"] {
    spans = map.filter(span => name == "total" or span.kind == name)
    expect parse_row(lines, name) == [spans.size, spans.sum(span => span.end - span.start)]
  }

  // Each doubtful span is listed a second time, with its finding.
  for span in map.filter(span => span.kind == "doubtful") {
    expect lines.count(line => line.starts_with("0x{span.start.hex(8)}..0x{span.end.hex(8)}")) == 2
  }
}

expect escaped([0x1f, ' ', '!', '"', '\\', '~', 0x7f, 0x80, 0xff]) == `\x1f !\x22\x5c~\x7f\x80\xff`

test "a quote is only followed by dots if it leaves something out" {
  (end, ending) = each((0x120, ""), (0x121, "..."))
  scar = Scar {
    start: 0x100,
    end,
    quote: List.filled(32, u8('Z')),
    suspects: [:smashed_tag(0x100)],
  }

  expect scar_lines(scar).lines()[0].ends_with("  \"" + "Z".repeat(32) + "\"" + ending)
}
