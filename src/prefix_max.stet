// A row of numbers that start at zero, where each can be read, and all from some position on can be
// raised, in logarithmic time. It's a Fenwick tree.

// Node n, counting from 1, has the highest value that was given for the `lowest_bit(n)` positions
// that end with position n - 1.
pub type PrefixMax { nodes: List<Size> }

pub fn PrefixMax.new(size: Size) -> PrefixMax { PrefixMax { nodes: List.filled(size, Size(0)) } }

// Makes every number from `position` on at least `value`.
pub fn PrefixMax.raise_from(edit self, position: Size, value: Size) {
  var node = position + 1
  while node <= @nodes.size {
    @nodes[node - 1] = max(@nodes[node - 1], value)
    node += lowest_bit(node)
  }
}

pub fn PrefixMax.get(self, position: Size) -> Size {
  require position < @nodes.size

  var node = position + 1, highest: Size = 0
  while node > 0 {
    highest = max(highest, @nodes[node - 1])
    node -= lowest_bit(node)
  }

  highest
}

fn lowest_bit(n: Int) -> Int { n & -n }

test "it agrees with a plain list" (raises: List<(u8, u8)>) {
  var tree = PrefixMax.new(20), plain = List.filled(20, 0)
  for (position, value) in raises {
    tree.raise_from(position % 21, value)
    for i in Int(position % 21)..20 { plain[i] = max(plain[i], value) }
    for i in 0..20 { expect tree.get(i) == plain[i] }
  }
}
