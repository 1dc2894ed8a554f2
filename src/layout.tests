test "each byte is in just the span that find gives" (steps: List<(u8, State?)>) {
  var layout = Layout.new(), kind_of_byte = List.filled(256, Kind.header)
  for (grains, state) in steps {
    size = Int(grains) % 4 * 16
    kind = if state is some(sound) and size >= sound.min_size {
      Kind.sound(sound)
    } else {
      :doubtful
    }

    kind_of_byte.grow_by(size, kind)
    layout.extend_to(kind_of_byte.size, kind)
  }

  expect layout.size() == kind_of_byte.size
  for offset, kind in kind_of_byte {
    expect layout.span(layout.find(offset)).kind == kind
    for index in 0..layout.span_count() {
      span = layout.span(index)
      expect (span.start <= offset < span.end) == (index == layout.find(offset))
    }
  }
}

test "doubting a span changes only its kind" {
  var layout = Layout.new()
  layout.extend_to(288, :sound(:free))
  layout.doubt(1)
  expect layout.span(0) == Span { start: 0, end: 256, kind: :header }
  expect layout.span(1) == Span { start: 256, end: 288, kind: :doubtful }
}
