import ./examiner { examine }
import ./findings { Finding }
import ./sample as samples

test "an undamaged sample has no findings" (seed: Int) {
  var rng = random.new(seed)
  expect examine(samples.make(8192, edit rng).heap).findings == []
}

// Says whether a finding names what was done, and where.
fn explains(finding: Finding, injury: Injury) -> Bool {
  is_there = finding.start == injury.at
  match injury.damage {
    :overrun => finding.problem is :overrun(block) and block.start == injury.at
    :underrun => finding.problem is :underrun(block) and block.start == injury.at
    :half_free => finding.problem is :tags_disagree(block) and block.start == injury.at
    :bit_flip => finding.problem is :flipped_bit(..) and is_there
    :write_after_free => finding.problem is :bad_link(..) and is_there
    :unlisted => finding.problem is :unlisted and is_there
    :still_listed => finding.problem is :still_listed and is_there
    :lost_page => finding.problem == :lost_page(injury.at)
    :header => finding.start <= injury.at < finding.end <= header_size
    :truncate => finding.problem is :wrong_size(_)
  }
}

test "every kind of damage is noticed, and its culprit is named" (seed: Int) {
  for damage in Damage.all {
    var rng = random.new(seed), made = samples.make(32_768, edit rng)
    injuries = inflict(edit made, [damage], 1, edit rng) catch NoVictim { continue }
    expect injuries.map(injury => injury.damage) == [damage]
    expect examine(made.heap).findings.any(finding => explains(finding, injuries[0]))
  }
}

test "a cut doesn't get in the way of later damage" (seed: Int) {
  var rng = random.new(seed), made = samples.make(4096, edit rng)
  injuries = inflict(edit made, [:truncate, :truncate, :overrun, :lost_page], 1, edit rng)
  expect made.heap.size == min(injuries[0].at, injuries[1].at)
}

test "damage to a free block is refused if there's none" {
  var rng = random.new(1), made = samples.make(288, edit rng)
  expect inflict(edit made, [:unlisted], 1, edit rng) fails NoVictim {
    damage: :unlisted,
    state: :free,
  }
}
