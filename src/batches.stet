// What's kept of a run of drafts until the report is written. Acronyms and wordings are numbers in
// the vocabulary of the core that read them.
import ./columns
import ./index { Position }
import ./listing { Draft }
import ./vocabulary { Vocabulary }

// How one section uses one acronym.
pub data Usage {
  acronym: Size,
  first: Position,
  count: Size = 0,
  is_explained: Bool = false,      // whether a definition is beside its first use
  wording: Size = 0,               // that definition's, if there is one
  is_defined_later: Bool = false,  // whether it has a LaterDefinition
}

// A definition that isn't at the first use, and doesn't just repeat the one that is. `usage` is a
// position in the batch's `usages`, and `position` is where the acronym is.
pub data LaterDefinition { usage: Size, wording: Size, position: Position }

// `heading` is a position in the batch's `headings`.
pub data Section { draft: Draft, line: Size, heading: Size?, usage_count: Size }

pub data Batch {
  sections: List<Section> = [],
  headings: Map<Text, ()> = Map(),

  // Those of each section in turn, in the order of first use.
  usages: List<Usage> = [],

  // In the order of their usages, and then of their positions.
  later: List<LaterDefinition> = [],
}

// A batch in about four bytes for each usage. Every batch has to be kept until the last draft is
// read, since any draft may bring a conflict.
pub type Packed {
  pub readonly section_count: Size,
  usage_count: Size,
  later_count: Size,
  headings: Text,  // with a line break after each
  numbers: List<u8>,
}

// Leaves the batch empty, to be filled again.
pub simd fn Batch.pack(edit self) -> Packed {
  // A usage's line is near the one before, as is a section's draft, so only the step is kept.
  var end = @usages.size
  for section in reverse @sections {
    edit usages = @usages[end - section.usage_count..end]
    for k in reverse 0..usages.size {
      usages[k].first.line -= if k == 0 { section.line } else { usages[k - 1].first.line }
    }

    end -= section.usage_count
  }

  var out = List<u8>(), headings = "", draft: Draft = 0
  out.reserve(8 * @usages.size)
  columns.write(edit out, @sections, section => {
    step = section.draft - replace(edit draft, section.draft)
    [step, section.line, (section.heading else -1) + 1, section.usage_count]
  })

  columns.write(edit out, @usages, usage => [
    term_of(usage),
    usage.first.line,
    usage.first.column,
    usage.count - 1,
  ])
  columns.write(edit out, @later, later => [
    later.usage,
    later.wording,
    later.position.line,
    later.position.column,
  ])
  out.extend(columns.padding)

  for heading, _ in @headings { headings.add("{heading}\n") }
  packed = Packed {
    section_count: @sections.size,
    usage_count: @usages.size,
    later_count: @later.size,
    headings,
    numbers: copy out[..],  // It has no spare room.
  }

  @sections.clear()
  @headings.clear()
  @usages.clear()
  @later.clear()
  packed
}

// A wording belongs to one acronym, so a usage needs just one of the two. A term is twice an
// acronym's number, or twice a wording's plus 1.
inline fn term_of(usage: Usage) -> Int {
  is_explained = Int(usage.is_explained)
  (1 - is_explained) * 2 * usage.acronym + is_explained * (2 * usage.wording + 1)
}

// Returns the acronym of each term. Terms that don't exist get 0.
pub fn acronyms_of_terms(known: Vocabulary) -> List<Size> {
  var acronyms = List<Size>.filled(2 * max(known.acronyms.size, known.wordings.size), 0)
  for number in 0..known.acronyms.size { acronyms[2 * number] = number }
  for number in 0..known.wordings.size {
    acronyms[2 * number + 1] = known.wordings.key_at(number).0
  }

  acronyms
}

// `acronym_of` is what `acronyms_of_terms` gives.
pub simd fn Packed.unpack(self, acronym_of: [Size]) -> Batch {
  var at: Size = 0, draft: Draft = 0
  sections = columns.read<Section, 4>(
    @numbers,
    edit at,
    @section_count,
    ([step, line, heading, usage_count]) => {
      draft += step
      Section { draft, line, heading: Size.of(heading - 1), usage_count }
    },
  )
  var usages = columns.read<Usage, 4>(
    @numbers,
    edit at,
    @usage_count,
    ([term, line, column, more]) => Usage {
      acronym: acronym_of[term],
      first: Position { line, column },
      count: more + 1,
      is_explained: term % 2 == 1,
      wording: term % 2 * (term / 2),
    },
  )
  later = columns.read<LaterDefinition, 4>(
    @numbers,
    edit at,
    @later_count,
    ([usage, wording, line, column]) => {
      usages[usage].is_defined_later = true
      LaterDefinition { usage, wording, position: Position { line, column } }
    },
  )

  var start: Size = 0
  for section in sections {
    var line = section.line
    for edit usage in usages[start..start + section.usage_count] {
      line += usage.first.line
      usage.first.line = line
    }

    start += section.usage_count
  }

  var headings = Map<Text, ()>()
  for heading in @headings.split_inclusive('\n') { headings[heading.trim_suffix("\n")] = () }
  Batch { sections, headings, usages, later }
}
