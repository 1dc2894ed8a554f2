import ./examiner { examine }
import ./sample as samples

test "an undamaged sample has no findings" (seed: Int) {
  var rng = random.new(seed)
  expect examine(samples.make(8192, edit rng).heap).findings == []
}

test "every kind of damage is noticed" (seed: Int) {
  for damage in Damage.all {
    var rng = random.new(seed), made = samples.make(32_768, edit rng)
    injuries = inflict(edit made, [damage], 1, edit rng) catch NoVictim { continue }
    expect injuries.map(injury => injury.damage) == [damage]
    expect examine(made.heap).findings != []
  }
}

test "a cut doesn't get in the way of later damage" (seed: Int) {
  var rng = random.new(seed), made = samples.make(4096, edit rng)
  injuries = inflict(edit made, [:truncate, :truncate, :overrun, :lost_page], 1, edit rng)
  expect made.heap.size == min(injuries[0].at, injuries[1].at)
}

test "damage to a free block is refused if there's none" {
  var rng = random.new(1), made = samples.make(288, edit rng)
  expect inflict(edit made, [:unlisted], 1, edit rng) fails NoVictim {
    damage: :unlisted,
    state: :free,
  }
}
