// What's kept of a run of drafts until the report is written. Acronyms and wordings are numbers in
// the vocabulary of the core that read them.
import ./columns
import ./index { Position }
import ./listing { Draft }

// How one section uses one acronym.
pub data Usage {
  acronym: Size,
  first: Position,
  count: Size = 0,
  wording: Size? = none,           // of the definition beside its first use
  is_defined_later: Bool = false,  // whether it has a LaterDefinition
}

// A definition that isn't at the first use, and doesn't just repeat the one that is. `usage` is a
// position in the batch's `usages`, and `position` is where the acronym is.
pub data LaterDefinition { usage: Size, wording: Size, position: Position }

// `heading` is a position in the batch's `headings`.
pub data Section { draft: Draft, line: Size, heading: Size?, usage_count: Size }

pub data Batch {
  sections: List<Section> = [],
  headings: Map<Text, ()> = Map(),

  // Those of each section in turn, in the order of first use.
  usages: List<Usage> = [],

  // In the order of their usages, and then of their positions.
  later: List<LaterDefinition> = [],
}

// A batch in about four bytes for each usage. Every batch has to be kept until the last draft is
// read, since any draft may bring a conflict.
pub type Packed {
  pub readonly section_count: Size,
  usage_count: Size,
  later_count: Size,
  headings: Text,  // with a line break after each
  numbers: List<u8>,
}

// Leaves the batch empty, to be filled again.
pub simd fn Batch.pack(edit self) -> Packed {
  // Most of these are near the one before, so only the step is kept.
  var end = @usages.size
  for section in reverse @sections {
    edit usages = @usages[end - section.usage_count..end]
    for k in reverse 0..usages.size {
      usages[k].first.line -= if k == 0 { section.line } else { usages[k - 1].first.line }
    }

    end -= section.usage_count
  }

  for k in reverse 1..@sections.size { @sections[k].draft -= @sections[k - 1].draft }

  var out = List<u8>(), headings = ""
  out.reserve(8 * @usages.size)
  columns.write(edit out, @sections, section => section.draft)
  columns.write(edit out, @sections, section => section.line)
  columns.write(edit out, @sections, section => (section.heading else -1) + 1)
  columns.write(edit out, @sections, section => section.usage_count)

  // A wording belongs to one acronym, so a usage needs just one of the two.
  columns.write(
    edit out,
    @usages,
    usage => 2 * (usage.wording else usage.acronym) + Int(usage.wording is not none),
  )
  columns.write(edit out, @usages, usage => usage.first.line)
  columns.write(edit out, @usages, usage => usage.first.column)
  columns.write(edit out, @usages, usage => usage.count - 1)

  columns.write(edit out, @later, later => later.usage)
  columns.write(edit out, @later, later => later.wording)
  columns.write(edit out, @later, later => later.position.line)
  columns.write(edit out, @later, later => later.position.column)
  out.extend(columns.padding)

  for heading, _ in @headings { headings.add("{heading}\n") }
  packed = Packed {
    section_count: @sections.size,
    usage_count: @usages.size,
    later_count: @later.size,
    headings,
    numbers: copy out[..],  // It has no spare room.
  }

  @sections.clear()
  @headings.clear()
  @usages.clear()
  @later.clear()
  packed
}

// `acronym_of` has the acronym of each wording.
pub simd fn Packed.unpack(self, acronym_of: [Size]) -> Batch {
  position = Position { line: 0, column: 0 }
  var sections =
    List.filled(@section_count, Section { draft: 0, line: 0, heading: none, usage_count: 0 })
  var usages = List.filled(@usage_count, Usage { acronym: 0, first: position })
  var later = List.filled(@later_count, LaterDefinition { usage: 0, wording: 0, position })

  var at: Size = 0
  columns.read(@numbers, edit at, edit sections, (edit section, n) => { section.draft = n })
  columns.read(@numbers, edit at, edit sections, (edit section, n) => { section.line = n })
  columns.read(@numbers, edit at, edit sections, (edit section, n) => {
    section.heading = Size.of(n - 1)
  })

  columns.read(@numbers, edit at, edit sections, (edit section, n) => { section.usage_count = n })

  columns.read(@numbers, edit at, edit usages, (edit usage, n) => {
    usage.wording = if n % 2 == 1 { n / 2 } else { none }
    usage.acronym = if n % 2 == 1 { acronym_of[n / 2] } else { n / 2 }
  })

  columns.read(@numbers, edit at, edit usages, (edit usage, n) => { usage.first.line = n })
  columns.read(@numbers, edit at, edit usages, (edit usage, n) => { usage.first.column = n })
  columns.read(@numbers, edit at, edit usages, (edit usage, n) => { usage.count = n + 1 })

  columns.read(@numbers, edit at, edit later, (edit one, n) => { one.usage = n })
  columns.read(@numbers, edit at, edit later, (edit one, n) => { one.wording = n })
  columns.read(@numbers, edit at, edit later, (edit one, n) => { one.position.line = n })
  columns.read(@numbers, edit at, edit later, (edit one, n) => { one.position.column = n })
  for one in later { usages[one.usage].is_defined_later = true }

  var draft: Draft = 0, start: Size = 0
  for edit section in sections {
    draft += section.draft
    section.draft = draft
    var line = section.line
    for edit usage in usages[start..start + section.usage_count] {
      line += usage.first.line
      usage.first.line = line
    }

    start += section.usage_count
  }

  var headings = Map<Text, ()>()
  for heading in @headings.split_inclusive('\n') { headings[heading.trim_suffix("\n")] = () }
  Batch { sections, headings, usages, later }
}
