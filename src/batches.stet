// What's kept of a run of drafts until the report is written. Acronyms and wordings are numbers in
// the vocabulary of the core that read them.
import ./index { Position }
import ./listing { Draft }

// How one section uses one acronym.
pub data Usage {
  acronym: Size,
  first: Position,
  count: Size = 0,
  wording: Size? = none,           // of the definition beside its first use
  is_defined_later: Bool = false,  // whether it has a LaterDefinition
}

// A definition that isn't at the first use, and doesn't just repeat the one that is. `usage` is a
// position in the batch's `usages`, and `position` is where the acronym is.
pub data LaterDefinition { usage: Size, wording: Size, position: Position }

// `heading` is a position in the batch's `headings`.
pub data Section { draft: Draft, line: Size, heading: Size?, usage_count: Size }

pub data Batch {
  sections: List<Section> = [],
  headings: Map<Text, ()> = Map(),

  // Those of each section in turn, in the order of first use.
  usages: List<Usage> = [],

  // In the order of their usages, and then of their positions.
  later: List<LaterDefinition> = [],
}
