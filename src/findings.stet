// What can be wrong with a heap, and how each problem is explained to the user.
import ./blocks { Block, header_size }
import ./header { Side }
import ./layout { Layout, Span }

pub data Finding { start: Size, end: Size, problem: Problem }

pub type Problem =
  // In the header.
  | bad_signature
  | wrong_size(declared: u64)
  | bad_roots(count: Size)
  // In the tags.
  | overrun(Block)
  | underrun(Block)
  | tags_disagree(Block)
  | flipped_bit(byte: Size, bit: Int)
  | smashed_tag(at: Size)
  | lost_page(at: Size)
  | overlap
  | called_used
  | cut_short
  | beyond_heap
  // Between the tags and the free lists.
  | bad_link(side: Side, found: u64, expected: Size)
  | flipped_link(side: Side, found: u64, expected: Size)
  | unlisted
  | still_listed
  | mislisted(at: Size)
  | unconfirmed

// Whether one of the findings is about just this span.
pub spec fn names(found: [Finding], span: Span) -> Bool {
  any finding in found { finding.start == span.start and finding.end == span.end }
}

// Whether a finding is about the header, or else about a span that's doubtful.
pub spec fn Finding.is_heeded_by(self, layout: Layout) -> Bool {
  @start < @end <= header_size or any i in 1..layout.span_count() {
    layout.span(i) == Span { start: @start, end: @end, kind: :doubtful }
  }
}

pub fn address(offset: Int) -> Text { "0x{offset.hex(8)}" }

// Says what the snapshot shows.
pub fn Problem.evidence(self) -> Text {
  match self {
    :bad_signature => "the header's signature is wrong"
    :wrong_size(declared) => "the header's size, {declared}, isn't the snapshot's"
    :bad_roots(count) => "the header has a wrong link for {count.with_noun("free list")}"
    :overrun(block) => "the foot at {address(block.foot())} is written over, but not its head"
    :underrun(block) => "the head at {address(block.start)} is written over, but not its foot"
    :tags_disagree(block) =>
      "this head and the foot at {address(block.foot())} are valid, but differ"
    :flipped_bit(byte, bit) => "two tags agree but for bit {bit} of the byte at {address(byte)}"
    :smashed_tag(at) => "the tag at {address(at)} is written over"
    :lost_page(at) => "the page at {address(at)} is all zeros"
    :overlap => "other tags lay claim to the same bytes as these blocks"
    :called_used => "the tags say free, but a tag in a doubtful span says used"
    :cut_short => "the snapshot ends in the middle of a block"
    :beyond_heap => "the header says that the heap ends before these bytes"
    :bad_link(side, found, expected) | :flipped_link(side, found, expected) =>
      "the {side.name} link is 0x{found.hex(8)}, where the tags call for {address(expected)}"
    :unlisted => "the tags say free, but the free list passes over this block"
    :still_listed => "the tags say used, but a free list leads to this block"
    :mislisted(at) => "a free list goes through {address(at)}, where no block belongs on it"
    :unconfirmed => "the tags say free, but neither neighbor on the list links back"
  }
}

// Says what most likely caused it.
pub fn Problem.culprit(self) -> Text {
  match self {
    :bad_signature => "a stray write, unless this isn't a heap at all"
    :wrong_size(_) => "a snapshot that was cut short or added to, or else a stray write"
    :bad_roots(_) | :smashed_tag(_) => "a stray write"
    :overrun(block) => "a write past the end of {describe(block)}"
    :underrun(block) => "a write before the start of {describe(block)}"
    :tags_disagree(block) => "an update that stopped halfway, to {describe(block)}"
    :flipped_bit(..) | :flipped_link(..) => "a flipped bit"
    :lost_page(_) => "a page that was lost or wiped"
    :overlap => "an unfinished merge or split, or else stale tags near other damage"
    :called_used => "stale tags near other damage"
    :cut_short => "a snapshot that was cut short"
    :beyond_heap => "a snapshot that was added to"
    :bad_link(..) => "a write to this block after it was freed"
    :unlisted => "an allocation or a free that stopped halfway"
    :still_listed => "an allocation that left the block on its list"
    :mislisted(_) => "a merge or a split that left a block on its old list"
    :unconfirmed => "damage to those neighbors, or else stale tags"
  }
}

fn describe(block: Block) -> Text { "the block at {address(block.start)} ({block.size()} bytes)" }
