// What can be wrong with a heap, and how each problem is explained to the user.
import ./header { Side }

pub data Finding { start: Size, end: Size, problem: Problem }

pub type Problem =
  // In the header.
  | bad_signature
  | wrong_size(declared: u64)
  | bad_roots(count: Size)
  // In the tags.
  | broken_tags
  // Between the tags and the free lists.
  | bad_link(side: Side, target: u64)
  | unlisted
  | still_listed
  | unconfirmed

pub data Explanation { evidence: Text, culprit: Text }

pub fn address(offset: Int) -> Text { "0x{offset.hex(8)}" }

pub fn Problem.explain(self) -> Explanation {
  (evidence, culprit): (Text, Text) = match self {
    :bad_signature =>
      ("the header's signature is wrong", "a stray write, unless this isn't a heap at all")
    :wrong_size(declared) => (
      "the header gives the heap's size as {declared} bytes, which isn't the snapshot's",
      "a snapshot that was cut short or added to, or else a stray write",
    )
    :bad_roots(count) =>
      ("the header has a wrong link for {count.with_noun("free list")}", "a stray write")
    :broken_tags => ("no chain of agreeing tags covers these bytes", "a stray write")
    :bad_link(side, target) => (
      "this free block's {side.name} link is 0x{target.hex(8)}, which isn't its neighbor on the list",
      "a write to this block after it was freed",
    )
    :unlisted => (
      "the tags say that this block is free, but its list passes over it",
      "an allocation or a free that stopped halfway",
    )
    :still_listed => (
      "the tags say that this block is in use, but a free list leads to it",
      "an allocation that left the block on its list",
    )
    :unconfirmed => (
      "the tags say that this block is free, but neither neighbor on its list confirms it",
      "damage to those neighbors, or else stale tags",
    )
  }

  Explanation { evidence, culprit }
}
