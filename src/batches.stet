// What's kept of a run of drafts until the report is written. Acronyms and wordings are numbers in
// the vocabulary of the core that read them.
import ./columns { Row, Written }
import ./index { Position }
import ./listing { Draft }
import ./vocabulary { Vocabulary }

part proofs/batches

// How one section uses one acronym.
pub data Usage {
  acronym: Size,
  first: Position,
  count: Size = 0,
  is_explained: Bool = false,      // whether a definition is beside its first use
  wording: Size = 0,               // that definition's, if there is one
  is_defined_later: Bool = false,  // whether it has a LaterDefinition
}

// A definition that isn't at the first use, and doesn't just repeat the one that is. `usage` is a
// position in the batch's `usages`, and `position` is where the acronym is.
pub data LaterDefinition { usage: Size, wording: Size, position: Position }

// `heading` is a position in the batch's `headings`. A skipped section has no usages.
pub data Section { draft: Draft, line: Size, heading: Size?, is_skipped: Bool, usage_count: Size }

pub data Batch {
  sections: List<Section> = [],
  headings: Map<Text, ()> = Map(),

  // Those of each section in turn, in the order of first use.
  usages: List<Usage> = [],

  // In the order of their usages, and then of their positions.
  later: List<LaterDefinition> = [],
}

// A batch in about four bytes for each usage. Every batch has to be kept until the last draft is
// read, since any draft may bring a conflict.
pub type Packed {
  pub readonly section_count: Size,
  usage_count: Size,
  later_count: Size,
  headings: Text,  // with a line break after each
  numbers: List<u8>,

  // The batch that was packed, and the rows that it became.
  pub readonly original: ProofOnly<Batch>,
  tables: ProofOnly<Tables>,
}
  claim are_in(@tables, @numbers) and are_rows_of(@tables, @original)
  claim @section_count == @original.sections.size
  claim @usage_count == @original.usages.size and @later_count == @original.later.size

// Where the usages of the section with this number start.
pub spec fn first_usage(sections: [Section], number: Int) -> Int {
  require 0 <= number <= sections.size
  claim result >= 0
  decreases number

  if number == 0 {
    0
  } else {
    first_usage(sections, number - 1) + sections[number - 1].usage_count
  }
}

// A wording belongs to one acronym, so a usage needs just one of the two. A tag is twice an
// acronym's number, or twice a wording's plus 1.
pub spec fn Usage.tag(self) -> Int {
  if @is_explained { 2 * @wording + 1 } else { 2 * @acronym }
}

inline fn tag_of(usage: Usage) -> Int {
  claim result == usage.tag()

  is_explained = Int(usage.is_explained)
  (1 - is_explained) * 2 * usage.acronym + is_explained * (2 * usage.wording + 1)
}

// Leaves the batch empty, to be filled again.
pub simd fn Batch.pack(edit self) -> Packed {
  claim identical(result.original, old self)
  claim @sections.is_empty() and @usages.is_empty() and @later.is_empty()

  (sections, usages, later) =
    (section_rows(@sections), usage_rows(@sections, @usages), later_rows(@later))
  var out = List<u8>(), headings = ""
  out.reserve(8 * @usages.size)
  columns.write(edit out, sections)
  spec first = out
  columns.write(edit out, usages)
  spec second = out
  columns.write(edit out, later)
  spec third = out
  out.extend(columns.padding)

  for heading, _ in @headings { headings.add("{heading}\n") }
  packed = Packed {
    section_count: @sections.size,
    usage_count: @usages.size,
    later_count: @later.size,
    headings,
    numbers: copy out[..],  // It has no spare room.
    original: proof_only(self),
    tables: proof_only(
      Tables {
        sections: Written { rows: sections, end: first.size },
        usages: Written { rows: usages, end: second.size },
        later: Written { rows: later, end: third.size },
      }
    ),
  }

  @sections.clear()
  @headings.clear()
  @usages.clear()
  @later.clear()
  packed
}

// A section's draft is near the one before, as is a usage's line, so only the step is kept. Whether
// it's skipped is the lowest bit of its heading's column.
inline fn section_rows(sections: [Section]) -> List<Row> {
  claim are_section_rows(result, sections)

  List<Row>.filled_by(sections.size, k => {
    Section { draft, line, heading, is_skipped, usage_count } = sections[k]
    [
      draft - (if k == 0 { 0 } else { sections[k - 1].draft }),
      line,
      2 * ((heading else -1) + 1) + Int(is_skipped),
      usage_count,
    ]
  })
}

inline fn usage_rows(sections: [Section], usages: [Usage]) -> List<Row> {
  claim are_usage_rows(result, sections, usages)

  var rows = List<Row>()
  rows.reserve_exact(usages.size)
  for number, section in sections {
    invariant rows.size == first_usage(sections, number)

    spec before = rows
    first = rows.size
    var line = section.line
    for done, usage in usages[first..first + section.usage_count] {
      invariant rows.size == first + done and before.is_prefix_of(rows)
      invariant line == if done == 0 { section.line } else { usages[first + done - 1].first.line }
      invariant every k in first..rows.size {
        is_usage_row(
          rows[k],
          usages[k],
          if k == first { section.line } else { usages[k - 1].first.line },
        )
      }

      rows.push([tag_of(usage), usage.first.line - line, usage.first.column, usage.count - 1])
      line = usage.first.line
    }
  }

  if rows.size != usages.size { panic("every usage is in a section") }
  rows
}

inline fn later_rows(later: [LaterDefinition]) -> List<Row> {
  claim are_later_rows(result, later)

  later.map<Row>(one => [one.usage, one.wording, one.position.line, one.position.column])
}

pub spec fn are_acronyms_of_tags(acronyms: [Size], known: Vocabulary) -> Bool {
  acronyms.size == 2 * max(known.acronyms.size, known.wordings.size)
    and (every number in 0..known.acronyms.size { acronyms[2 * number] == number })
    and every number in 0..known.wordings.size {
      acronyms[2 * number + 1] == known.wordings.key_at(number).0
    }
}

// Returns the acronym of each tag. Tags that don't exist get 0.
pub fn acronyms_of_tags(known: Vocabulary) -> List<Size> {
  claim are_acronyms_of_tags(result, known)

  var acronyms = List<Size>.filled(2 * max(known.acronyms.size, known.wordings.size), 0)
  for number in 0..known.acronyms.size { acronyms[2 * number] = number }
  for number in 0..known.wordings.size {
    acronyms[2 * number + 1] = known.wordings.key_at(number).0
  }

  acronyms
}

// Whether a usage has come back as it was, apart from `is_defined_later`.
pub spec fn is_restored(usage: Usage, original: Usage, acronym_of: [Size]) -> Bool {
  acronym_of.get(original.tag()) == usage.acronym
    and usage.first == original.first
    and usage.count == original.count
    and usage.is_explained == original.is_explained
    and usage.wording == if original.is_explained { original.wording } else { 0 }
}

// `acronym_of` is what `acronyms_of_tags` gives.
pub simd fn Packed.unpack(self, acronym_of: [Size]) -> Batch {
  claim result.sections == @original.sections and result.later == @original.later
  claim result.usages.size
    == @original.usages.size
    == first_usage(result.sections, result.sections.size)
  claim every k, usage in result.usages { is_restored(usage, @original.usages[k], acronym_of) }
  claim every k, usage in result.usages {
    usage.is_defined_later == result.later.any(one => one.usage == k)
  }

  var at: Size = 0
  sections = sections_in(
    columns.read(@numbers, edit at, @section_count, proof_only(@tables.sections)),
    proof_only(@original.sections),
  )
  rows = columns.read(@numbers, edit at, @usage_count, proof_only(@tables.usages))
  var usages = usages_in(rows, sections, acronym_of, proof_only(@original.usages))
  later = later_in(
    columns.read(@numbers, edit at, @later_count, proof_only(@tables.later)),
    proof_only(@original.later),
  )
  for definition in later { usages[definition.usage].is_defined_later = true }

  var headings = Map<Text, ()>()
  for heading in @headings.split_inclusive('\n') { headings[heading.trim_suffix("\n")] = () }
  Batch { sections, headings, usages, later }
}

inline fn sections_in(rows: [Row], original: ProofOnly<List<Section>>) -> List<Section> {
  proved require are_section_rows(rows, original)
  claim result == original

  var sections = List<Section>(), draft: Draft = 0
  for k, [step, line, heading, usage_count] in rows {
    invariant sections == original[..k] and draft == if k == 0 { 0 } else { original[k - 1].draft }

    draft += step
    is_skipped = heading % 2 == 1
    sections.push(Section {
      draft,
      line,
      heading: Size.of(heading / 2 - 1),
      is_skipped,
      usage_count,
    })
  }

  sections
}

inline fn usages_in(
  rows: [Row],
  sections: [Section],
  acronym_of: [Size],
  original: ProofOnly<List<Usage>>,
) -> List<Usage> {
  proved require are_usage_rows(rows, sections, original)
  claim result.size == original.size
  claim every k, usage in result {
    is_restored(usage, original[k], acronym_of) and not usage.is_defined_later
  }

  var usages = List<Usage>()
  usages.reserve_exact(rows.size)
  for number, section in sections {
    invariant usages.size == first_usage(sections, number) and usages.size <= original.size
    invariant every k, usage in usages {
      is_restored(usage, original[k], acronym_of) and not usage.is_defined_later
    }

    first = usages.size
    var line = section.line
    for done, [tag, step, column, more] in rows[first..first + section.usage_count] {
      invariant usages.size == first + done
      invariant line == if done == 0 { section.line } else { original[first + done - 1].first.line }

      line += step
      usages.push(Usage {
        acronym: acronym_of[tag],
        first: Position { line, column },
        count: more + 1,
        is_explained: tag % 2 == 1,
        wording: tag % 2 * (tag / 2),
      })
    }
  }

  usages
}

inline fn later_in(
  rows: [Row],
  original: ProofOnly<List<LaterDefinition>>,
) -> List<LaterDefinition> {
  proved require are_later_rows(rows, original)
  claim result == original

  rows.map(([usage, wording, line, column]) => LaterDefinition {
    usage,
    wording,
    position: Position { line, column },
  })
}
