test "an offset is decimal, or hex after 0x, up to the largest Int" {
  (text, value) = each(
    ("0", 0),
    ("010", 10),
    ("0x0", 0),
    ("0xaB", 171),
    ("0x000000000000000000012c", 300),
    ("9223372036854775807", Int.max_value()),
    ("0x7fffffffffffffff", Int.max_value()),
  )
  expect Offset.read(text) == Offset { value }
}
