// Tries the rules in NOTES.md on heaps that are damaged at random, and on heaps that are forged.
import random { Rng }
import ./allocator
import ./blocks { Block, State }
import ./chains
import ./damage { Damage }
import ./examiner { examine }
import ./explanations { Explanation }
import ./findings { Finding }
import ./header { Side }
import ./layout { Layout, Span }
import ./pieces { Piece }
import ./places { Offset }
import ./plain { PlainBlock, PlainPiece, PlainScar, WrongLink, overlaps }
import ./repair { repair }
import ./report
import ./sample { Sample }
import ./sketch { add_stale, cell, heap_of }

fn as_plain(block: Block) -> PlainBlock {
  PlainBlock { start: block.start, end: block.end, state: Int(block.state.code) }
}

fn sound_blocks(layout: Layout) -> List<PlainBlock> {
  List.filled_by(layout.span_count(), i => layout.block(i)).filter_map(block => block.map(as_plain))
}

// Checks what has to hold for any bytes at all, and returns the sound blocks.
fn check_rules(snapshot: [u8], min_length: Int) -> List<PlainBlock> {
  result = examine(snapshot, min_length)
  explained = explanations.explain(snapshot, result.layout)
  var fixed = copy snapshot
  repair(edit fixed, result.layout)

  heap = plain.without_added_bytes(snapshot)
  is_undamaged = plain.parse(snapshot) is not none
  expect result.findings.is_empty() == is_undamaged
  expect (fixed == snapshot) == is_undamaged
  expect sound_blocks(chains.survey(heap, min_length).layout) == plain.trusted(heap, min_length)
  verdict = plain.verdict(heap, min_length)
  expect sound_blocks(result.layout) == verdict.sound
  expect result.findings.sum(finding => if finding.problem is :bad_roots(n) { n } else { 0 })
    == verdict.bad_roots

  check_bordering_tags(heap, verdict.sound)
  for list in 0..15 {
    for direction in [1, -1] { check_returned_links(heap, verdict.sound, list, direction) }
  }

  // The copy is a heap, with one block for each span.
  copied = plain.parse(fixed) else panic("the copy is damaged")
  expect examine(fixed).findings == []
  expect result.layout.size() == snapshot.size and result.layout.span_count() == copied.size + 1
  for i, block in copied {
    span = result.layout.span(i + 1)
    expect (block.start, block.end) == (Int(span.start), span.end.round_up(16))
    expect block.state == if span.kind is :sound(state) { Int(state.code) } else { plain.fenced }
    expect result.findings.count(finding => finding.start == span.start)
      == Int(span.kind is :doubtful)
    if span.kind is :doubtful {
      whole = if span.start < heap.size { heap } else { snapshot }
      check_pieces_and_scars(whole, span, explained[span.start])
      finding =
        result.findings.first_where(about => about.start == span.start) else panic("it was counted")
      check_broken_head(heap, finding)
      check_wrong_links(heap, finding, verdict.wrong_links.filter(link => link.node == span.start))
    }

    // Only a new fence's tags and a free block's links may change.
    (from, to) = match span.kind {
      :doubtful => (block.start + 8, min(block.end - 8, span.end))
      :sound(:free) => (block.start + 24, block.end)
      else => (block.start, block.end)
    }

    if from < to { expect fixed[from..to] == snapshot[from..to] }
  }

  sound_blocks(result.layout)
}

fn as_plain_piece(piece: Piece) -> PlainPiece {
  match piece {
    :known(block, tags) => PlainPiece {
      block: as_plain(block),
      has_head: tags != :foot,
      has_foot: tags != :head,
    }
    :unknown(start, end) => PlainPiece { block: PlainBlock { start, end, state: 0 } }
  }
}

fn check_pieces_and_scars(heap: [u8], span: Span, explanation: Explanation) {
  expect explanation.pieces.map(as_plain_piece) == plain.pieces(heap, span.start, span.end)

  marks = explanation.scars.map(scar => {
    culprits = scar.suspects.map(problem => problem.culprit())
    PlainScar { start: scar.start, end: scar.end, quote: scar.quote, culprits }
  })

  expect marks == plain.scars(heap, span.start, span.end)
}

// If a span begins with a broken head, its finding goes by its first piece.
fn check_broken_head(heap: [u8], finding: Finding) {
  start = finding.start
  head = heap.le64(start) else return
  if plain.head_at(heap, start) is not none or heap.le64(8) == u64(start) { return }

  first = plain.pieces(heap, start, finding.end)[0].block
  culprit: Text = if plain.is_in_zero_page(heap, start) {
    "a page that was lost or wiped"
  } else if first.state != 0 and (head ^ plain.tag_of(first)).count_ones() == 1 {
    "a flipped bit"
  } else if first.state == plain.used {
    "a write before the start of the block at 0x{start.hex(8)} ({first.end - start} bytes)"
  } else {
    "a stray write"
  }

  expect finding.problem.culprit() == culprit
}

fn check_wrong_links(heap: [u8], finding: Finding, wrong: [WrongLink]) {
  if wrong is [only] and plain.is_in_zero_page(heap, only.field) {
    expect finding.problem == :lost_page(only.field / 4096 * 4096)
  } else if finding.problem.evidence().contains(" link is ") {
    expect finding.problem.culprit() == plain.culprit_of_links(heap, wrong)
  }
}

// A block has to begin or end beside a sound block, and at each end of the heap. So a valid tag
// there is evidence, and no other block is sound in the bytes that it lays claim to.
fn check_bordering_tags(heap: [u8], sound: [PlainBlock]) {
  var starts = sound.map(block => block.end), ends = sound.map(block => block.start)
  starts.push(256)
  if heap.size % 16 == 0 and heap.le64(8) == u64(heap.size) { ends.push(heap.size) }

  heads = starts.filter_map(start => plain.head_at(heap, start))
  for claimed in heads + ends.filter_map(end => plain.foot_before(heap, end)) {
    expect sound.filter(block => block != claimed and overlaps(block, claimed)) == []
  }
}

// As far as a list goes on from its root with each link returned, it's evidence. So the only sound
// blocks that it comes to are its own free blocks, at their starts, and it passes over none of
// those.
fn check_returned_links(heap: [u8], sound: [PlainBlock], list: Int, direction: Int) {
  root = 16 + 16 * list
  members = sound.filter(block => block.state == plain.free and plain.list_of(block) == list)
  var at = root
  loop {
    to = plain.link(heap, at, direction)
    is_onward = to >= 256 and to % 16 == 0 and (at == root or (to - at) * direction > 0)
    if not (is_onward or to == root) or plain.link(heap, to, -direction) != at { return }

    ahead = members.filter(block => at == root or (block.start - at) * direction > 0)
    expect ahead.filter(block => to == root or (to - block.start) * direction > 0) == []
    if to == root { return }

    expect sound.filter(block => block.start <= to < block.end)
      == members.filter(block => block.start == to)

    // From a free block of another list on, the links may be that list's.
    if plain.head_at(heap, to) is some(block)
        and block.state == plain.free
        and plain.list_of(block) != list {
      return
    }

    at = to
  }
}

fn has_its_tags(heap: [u8], block: Block) -> Bool {
  heap.le64(block.start) == block.tag() and heap.le64(block.foot()) == block.tag()
}

type Damages = List<Damage> where it.size <= 12

test "what's salvaged from a damaged sample was really there" (seed: Int, damages: Damages) {
  var rng = random.new(seed), made = sample.make(12_288, edit rng)
  _ = damage.inflict(edit made, damages, 1, edit rng) catch damage.NoVictim { return }
  sound = check_rules(made.heap, 3)

  // No decoy is salvaged, and no live data is offered as free.
  for block in sound {
    real = made.blocks.first_where(other => other.start == block.start) else panic("a decoy")
    expect real.end == block.end and (block.state == plain.used or real.state is :free)
  }

  // Fencing off everything wouldn't do: used blocks survive if three in a row have their tags.
  for i in 0..made.blocks.size - 2 {
    run = made.blocks[i..i + 3]
    if run.all(block => has_its_tags(made.heap, block)) {
      expect run.all(block => block.state is :free or sound.has(as_plain(block)))
    }
  }
}

test "an allocator's heap is undamaged, whatever it has left lying about" (seed: Int, steps: u8) {
  var rng = random.new(seed)
  aged = allocator.aged(4096, 2 * Int(steps), edit rng)
  for min_length in [1, 3] { expect check_rules(aged.heap, min_length) == aged.blocks }
}

test "an allocator that stops at any write doesn't harm the other used blocks" (seed: Int) {
  var rng = random.new(seed), after = allocator.aged(3072, 200, edit rng)
  for _ in 0..4 {
    before = copy after
    after.step(edit rng)
    bystanders =
      before.blocks.filter(block => block.state == plain.used and after.blocks.has(block))
    var littered = copy before.heap, wiped = before.wiped_heap()
    for write in after.writes {
      littered.store_le64(write.at, write.word)
      wiped.store_le64(write.at, write.word)

      // Old tags and links beside the half-written ones may cast doubt on a bystander, but that's
      // all that they can do. Without them, every bystander is sound.
      for block in check_rules(littered, 3) {
        expect bystanders.all(other => other == block or not overlaps(other, block))
      }

      sound = check_rules(wiped, 3)
      expect bystanders.all(block => sound.has(block))
    }
  }
}

test "a flipped bit in an allocator's head is pinned down if its block is a span alone" (
  seed: Int,
) {
  var rng = random.new(seed)
  aged = allocator.aged(4096, 300, edit rng)
  for block in aged.blocks {
    var heap = copy aged.heap
    (byte, bit) = (block.start + rng.below(8), rng.below(8))
    heap[byte] ^= u8(1) << bit
    finding = examine(heap).findings.first_where(about => about.start <= byte < about.end)
      else panic("the flip was missed")

    // Stale tags may put its neighbors in the same span, whose first piece may then be another.
    if (finding.start, finding.end) == (block.start, block.end) {
      expect finding.problem == :flipped_bit(byte, bit)
    } else {
      check_broken_head(heap, finding)
    }
  }
}

type LinkHarm = spared | flipped | zeroed | scribbled

fn harm_link(edit heap: [u8], field: Size, harm: LinkHarm, edit rng: Rng) {
  heap.store_le64(field, match harm {
    :spared => heap.load_le64(field)
    :flipped => heap.load_le64(field) ^ (u64(1) << rng.below(64))
    :zeroed => 0
    :scribbled => rng.next() | (3 << 62)
  })
}

test "a write over a free block's link is never blamed on a flipped bit" (
  seed: Int,
  next: LinkHarm,
  previous: LinkHarm,
) {
  var rng = random.new(seed)
  aged = allocator.aged(2048, 100, edit rng)
  victim = rng.choice(aged.blocks.filter(block => block.state == plain.free)) else return
  var heap = aged.wiped_heap()
  harm_link(edit heap, victim.start + 8, next, edit rng)
  harm_link(edit heap, victim.start + 16, previous, edit rng)
  _ = check_rules(heap, 3)
  if next is :zeroed | :scribbled or previous is :zeroed | :scribbled {
    expect examine(heap).findings.all(finding => finding.problem.culprit() != "a flipped bit")
  }
}

// Returns a heap whose second free block starts just before the page at 4096, and runs through it.
fn heap_across_page(edit rng: Rng) -> List<u8> {
  var heap = List.filled(16_384, u8('.')), writer = header.Writer.new(), start: Size = 256
  for end in [1024, 4096 - 16 * rng.between(1, 2), 8192 + 16 * rng.below(3), 9216, heap.size] {
    block = Block { start, end, state: if end - start > 2048 { :free } else { :used } }
    block.write_tags(edit heap)
    if block.state is :free { writer.add_free(edit heap, block) }
    start = end
  }

  writer.finish(edit heap)
  heap
}

test "a lost page is named if it's the only damage, whatever it takes" (seed: Int, next: LinkHarm) {
  var rng = random.new(seed), heap = heap_across_page(edit rng)
  heap[4096..8192].fill(0)
  _ = check_rules(heap, 3)
  expect examine(heap).findings.all(finding => finding.problem == :lost_page(4096))

  // It's another matter if the other link is wrong too, or if the page isn't all zeros.
  harm_link(edit heap, 4088, next, edit rng)
  if rng.below(3) == 0 { heap[rng.between(4096, 8191)] = 1 }
  if rng.below(3) == 0 { heap.store_le64(9216 + 8 * rng.below(3), 0) }
  if rng.below(3) == 0 {
    heap.store_le64(header.root(7), [9216, u64(header.root(7))][rng.below(2)])
  }

  _ = check_rules(heap, 3)
}

fn from_plain(block: PlainBlock) -> Block {
  Block { start: block.start, end: block.end, state: State.all[block.state - 1] }
}

fn has_a_tag(heap: [u8], block: PlainBlock) -> Bool {
  [block.start, block.end - 8].any(at => heap.le64(at) == plain.tag_of(block))
}

test "no live data is offered as free from an allocator's damaged heap" (
  seed: Int,
  damages: Damages,
) {
  var rng = random.new(seed)
  aged = allocator.aged(6144, 400, edit rng)
  var made = Sample { heap: aged.heap, blocks: aged.blocks.map(from_plain) }

  // The large blocks hold the stale chains, and it takes the loss of both tags to expose one.
  for block in made.blocks {
    if block.size() < 256 { continue }
    for at in [block.start, block.foot()] {
      if rng.below(3) == 0 { made.heap.store_le64(at, 0) }
    }
  }

  _ = damage.inflict(edit made, damages, 1, edit rng) catch damage.NoVictim { return }
  for block in check_rules(made.heap, 3) {
    under = aged.blocks.filter(real => overlaps(real, block))
    expect block.state != plain.free or under.all(real => real.state == plain.free)

    // A stale block only passes for a real one where the real ones have lost both their tags.
    expect under.all(
      real => (real.start, real.end) == (block.start, block.end) or not has_a_tag(made.heap, real)
    )
  }
}

// Returns a heap whose large blocks each hold a stale chain, of any length.
fn heap_with_stale_chains(edit rng: Rng) -> List<u8> {
  var drawing = "", stale = List<(Int, Text)>()
  for _ in 0..10 {
    length = if rng.below(2) == 0 { 0 } else { rng.between(1, 5) }
    stale.push((drawing.size + 1, "u".repeat(length)))
    drawing.add(["u", "u", "f", "x"][rng.below(4)])
    if length > 0 { drawing.add("-".repeat(length + 1)) }
  }

  var heap = heap_of(drawing)
  for (first_cell, chain) in stale { add_stale(edit heap, first_cell, chain) }
  heap
}

test "no stale block is salvaged from a block that has both its tags" (seed: Int) {
  var rng = random.new(seed), heap = heap_with_stale_chains(edit rng)
  real = plain.chain_from(heap, 256)
  for block in real {
    for at in [block.start, block.end - 8] {
      if rng.below(4) == 0 { heap.store_le64(at, 0) }
    }
  }

  if rng.below(4) == 0 { heap[..256].fill(0) }
  intact = real.filter(block => has_its_tags(heap, from_plain(block)))
  for min_length in 1..=4 {
    for block in check_rules(heap, min_length) {
      expect intact.filter(other => other != block and overlaps(other, block)) == []
    }
  }
}

test "no live data is offered as free from a block that has a tag left" (seed: Int, is_cut: Bool) {
  // Each five cells become one used block, around three old ones whose links still agree.
  var rng = random.new(seed), drawing = ""
  for _ in 0..6 {
    drawing.add(["ufffu", "ufufu", "uufuu", "ufxuu"][rng.below(4)])
  }

  var heap = heap_of(drawing)
  add_stale(edit heap, 0, "u----".repeat(6))
  real = plain.chain_from(heap, 256)

  heap[16..256].fill(0)
  for block in real {
    for at in [block.start, block.end - 8] {
      if rng.below(2) == 0 { heap.store_le64(at, 0) }
    }
  }

  if is_cut { heap.truncate(rng.between(cell(0), heap.size)) }
  live = real.filter(block => has_a_tag(heap, block))
  for min_length in 1..=4 {
    for block in check_rules(heap, min_length) {
      expect block.state != plain.free or not live.any(other => overlaps(other, block))
    }
  }
}

const cells = 24

// Unlike real damage, a forgery has valid seals and plausible links.
type Forgery = head | foot | chain | smashed_word | link | joined_nodes

fn any_block(start: Size, edit rng: Rng) -> Block {
  state = State.all[rng.below(3)]
  Block { start, end: min(start + 32 * rng.between(1, 8), cell(cells)), state }
}

fn any_start(edit rng: Rng) -> Size { cell(0) + 32 * rng.below(2 * cells) }

fn any_node(edit rng: Rng) -> Size {
  if rng.below(6) == 0 { header.root(rng.below(3)) } else { cell(rng.below(cells)) }
}

fn forge(edit heap: [u8], forgery: Forgery, edit rng: Rng) {
  var block = any_block(any_start(edit rng), edit rng)
  (node, other_node) = (any_node(edit rng), any_node(edit rng))
  match forgery {
    :head => heap.store_le64(block.start, block.tag())
    :foot => heap.store_le64(block.foot(), block.tag())
    :chain => for _ in 0..rng.between(1, 5) {
      block.write_tags(edit heap)
      if block.end < heap.size { block = any_block(block.end, edit rng) }
    }
    :smashed_word => heap.store_le64(8 * rng.below(heap.size / 8), rng.next() >> rng.below(64))
    :link => heap.store_le64(header.link_field(node, Side.all[rng.below(2)]), u64(other_node))
    :joined_nodes => header.join(edit heap, node, other_node)
  }
}

fn forged_heap(forgeries: [Forgery], is_cut: Bool, edit rng: Rng) -> List<u8> {
  var drawing = "f"
  for _ in 1..cells {
    drawing.add(["u", "u", "f", "f", "f", "x", "-", "-"][rng.below(8)])
  }

  var heap = heap_of(drawing)
  for forgery in forgeries { forge(edit heap, forgery, edit rng) }
  if is_cut { heap.truncate(rng.between(cell(0), heap.size)) }
  heap
}

type Forgeries = List<Forgery> where it.size <= 16

test "the rules hold for forged heaps" (seed: Int, forgeries: Forgeries, is_cut: Bool) {
  var rng = random.new(seed)
  heap = forged_heap(forgeries, is_cut, edit rng)
  for min_length in 1..=3 {
    // Whatever is offered as free has a neighbor that links back to it.
    for block in check_rules(heap, min_length) {
      expect block.state != plain.free
        or links_back(heap, block.start + 8, 8, block.start)
        or links_back(heap, block.start + 16, 0, block.start)
    }
  }
}

fn links_back(heap: [u8], link: Int, back_link: Int, block: Int) -> Bool {
  node = Int.of(heap.load_le64(link)) else return false
  node < heap.size and heap.le64(node + back_link + if node < 256 { 0 } else { 8 }) == u64(block)
}

// Forgeries seldom hit the same list twice, so these heaps are small, and all the harm is to one.
test "the rules hold for tangled lists" (seed: Int) {
  var rng = random.new(seed)
  for _ in 0..10 { _ = check_rules(tangled_heap(edit rng), 1) }
}

fn tangled_heap(edit rng: Rng) -> List<u8> {
  var drawing = "", nodes: List<Size> = [header.root(1)]
  for _ in 0..7 {
    nodes.push(cell(drawing.size))
    drawing.add(["f", "f", "f", "f", "u", "u", "u-", "f-"][rng.below(8)])
  }

  // A whole list runs through some of the blocks, whatever their tags say.
  var heap = heap_of(drawing), last = nodes[0]
  for node in nodes[1..] + [nodes[0]] {
    if rng.below(3) == 0 { continue }
    header.join(edit heap, last, node)
    last = node
  }

  for _ in 0..rng.below(4) {
    field = header.link_field(nodes[rng.below(8)], Side.all[rng.below(2)])
    heap.store_le64(field, u64(nodes[rng.below(8)]))
  }

  for _ in 0..rng.below(3) { heap.store_le64(nodes[rng.between(1, 7)], 0) }
  if rng.below(4) == 0 { heap.truncate(nodes[rng.between(4, 7)] + 8 * rng.below(5)) }
  heap
}

test "each offset is placed in its span, or else in its piece" (seed: Int) {
  var rng = random.new(seed)
  heap = littered_heap(edit rng)
  layout = examine(heap, 1).layout

  var expected = List<places.Holder>()
  for span in List.filled_by(layout.span_count(), i => layout.span(i)) {
    if span.kind is not :doubtful {
      expected.grow_to(span.end, :span(span))
      continue
    }

    for piece in pieces.split(heap, span) { expected.grow_to(piece.end(), :piece(piece)) }
  }

  expected.grow_by(16, :past_the_end)
  var offsets = List.filled_by(expected.size, value => Offset { value })
  rng.shuffle(edit offsets)
  expect places.locate(heap, layout, offsets)
    == offsets.map(offset => places.Place { offset: offset.value, holder: expected[offset.value] })
}

// A forged heap is still mostly whole. These have lone tags all over, and most blocks lose one tag
// or both, by as little as a bit.
test "the rules hold for heaps that are littered with tags" (seed: Int) {
  var rng = random.new(seed)
  for _ in 0..10 { _ = check_rules(littered_heap(edit rng), 3) }
}

fn littered_heap(edit rng: Rng) -> List<u8> {
  var heap = heap_of("u".repeat(8)), start = cell(0)
  heap[start..].fill(0xaa)
  while start < heap.size {
    block = small_block(start, heap.size, edit rng)
    block.write_tags(edit heap)
    for tag in [block.start, block.foot()] {
      match rng.below(6) {
        0 => heap[tag + rng.below(8)] ^= u8(1) << rng.below(8)
        1 => heap[tag + rng.below(8)..tag + 8].fill(0)
        else => {}
      }
    }

    start = block.end
  }

  for _ in 0..rng.below(16) {
    stale = small_block(cell(0) + 16 * rng.below(32), heap.size, edit rng)
    heap.store_le64(if rng.below(2) == 0 { stale.start } else { stale.foot() }, stale.tag())
  }

  if rng.below(4) == 0 { heap.truncate(rng.between(cell(0), heap.size)) }
  heap
}

fn small_block(start: Size, limit: Size, edit rng: Rng) -> Block {
  end = min(start + 16 * rng.between(1, 6), limit)
  Block { start, end, state: if end - start == 16 { :fenced } else { State.all[rng.below(3)] } }
}

type Source = allocated | forged | tangled | littered

fn damaged_heap(source: Source, edit rng: Rng) -> List<u8> {
  match source {
    :allocated => {
      // The end is wiped from a page's start or from anywhere, or else a late tag has a flipped
      // bit.
      aged = allocator.aged(4608, 300, edit rng)
      var heap = copy aged.heap
      late = from_plain(aged.blocks[max(aged.blocks.size - rng.between(1, 3), 0)])
      match rng.below(4) {
        0 => heap[4096..].fill(0)
        1 => heap[rng.between(256, heap.size)..].fill(0)
        2 => heap[late.start] ^= 4
        else => heap[late.foot()] ^= 4
      }

      heap
    }
    :forged => forged_heap(List.filled_by(8, _ => Forgery.all[rng.below(6)]), false, edit rng)
    :tangled => tangled_heap(edit rng)
    :littered => littered_heap(edit rng)
  }
}

// Adds zeros or noise, perhaps with a valid head or a link back into the heap, but no valid foot.
fn with_added_bytes(heap: [u8], edit rng: Rng) -> List<u8> {
  is_noise = rng.below(2) == 0
  count = [1, rng.between(1, 64), rng.between(64, 600)][rng.below(3)]
  var snapshot = heap + List.filled_by(count, _ => if is_noise { u8(rng.below(256)) } else { 0 })
  if count >= 24 and rng.below(2) == 0 {
    snapshot.store_le64(heap.size, small_block(heap.size, heap.size + 96, edit rng).tag())
    snapshot.store_le64(heap.size + 16, u64(cell(rng.below(8))))
  }

  snapshot
}

fn spans_of(layout: Layout) -> List<Span> {
  List.filled_by(layout.span_count(), i => layout.span(i))
}

fn walk_lines(heap: [u8]) -> List<Text> {
  var text = List<u8>()
  report.write(examine(heap), false, Map(), [], piece => text.extend(piece))
  text.utf8_lossy().lines()[..2].map(line => "{line}")
}

test "bytes after the heap's end change nothing that's said of its blocks" (
  seed: Int,
  source: Source,
) {
  var rng = random.new(seed), heap = damaged_heap(source, edit rng)
  heap.truncate(heap.size / 16 * 16)
  heap.store_le64(header.size_field, u64(heap.size))

  // If the first block is free, its next link now leads to the added bytes.
  if heap.size > cell(1) and rng.below(4) == 0 { heap.store_le64(cell(0) + 8, u64(heap.size)) }
  snapshot = with_added_bytes(heap, edit rng)
  (alone, padded) = (examine(heap), examine(snapshot))
  (start, end) = (heap.size, snapshot.size)

  expect spans_of(padded.layout) == spans_of(alone.layout) + [Span { start, end, kind: :doubtful }]
  expect walk_lines(snapshot) == walk_lines(heap)

  added = [
    Finding { start: 8, end: 16, problem: :wrong_size(u64(start)) },
    Finding { start, end, problem: :beyond_heap },
  ]
  expect padded.findings == (alone.findings + added).sorted_by(finding => finding.start)

  var explained = explanations.explain(snapshot, padded.layout)
  _ = explained.swap_remove(start)
  expect explained == explanations.explain(heap, alone.layout)
  _ = check_rules(snapshot, 3)
}

test "the rules hold whatever size the header gives" (seed: Int, source: Source) {
  var rng = random.new(seed), heap = damaged_heap(source, edit rng)
  size = if rng.below(2) == 0 { rng.below(heap.size) } else { heap.size - rng.below(128) }
  heap.store_le64(header.size_field, u64(size / 8 * 8))
  _ = check_rules(heap, 3)
}
