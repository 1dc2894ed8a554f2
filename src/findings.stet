// What can be wrong with a heap, and how each problem is explained to the user.

pub data Finding { start: Size, end: Size, problem: Problem }

pub type Problem =
  // In the header.
  | bad_signature
  | wrong_size(declared: u64)
  // In the tags.
  | broken_tags

pub data Explanation { evidence: Text, culprit: Text }

pub fn address(offset: Int) -> Text { "0x{offset.hex(8)}" }

pub fn Problem.explain(self) -> Explanation {
  (evidence, culprit): (Text, Text) = match self {
    :bad_signature => ("the header's signature is wrong", "a stray write")
    :wrong_size(declared) => (
      "the header gives the heap's size as {declared} bytes, which isn't the snapshot's",
      "a snapshot that was cut short or added to, or else a stray write",
    )
    :broken_tags => ("no chain of agreeing tags covers these bytes", "a stray write")
  }

  Explanation { evidence, culprit }
}
