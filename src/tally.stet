// Reads drafts, and records how each of their sections uses each acronym.
import ./acronyms
import ./batches { Batch, LaterDefinition, Section, Usage }
import ./definitions { Definition }
import ./index { Index, Span }
import ./layout
import ./listing { Draft }
import ./vocabulary { Acronym, Place, Vocabulary }

// What one core found. Each batch is beside its number among those of all the cores.
pub data Share { vocabulary: Vocabulary, batches: List<(Size, Batch)> }

// One core's work so far. It has to be given its drafts in order.
pub type Tally {
  vocabulary: Vocabulary = Vocabulary {},
  finished: List<(Size, Batch)> = [],
  batch: Batch = Batch {},

  // The usages of all its sections are numbered from 1, and this has each acronym's latest.
  latest: List<Size> = [],
  next_usage: Size = 1,

  // The usages of the section that's being read. The first has the number `next_usage`.
  met: List<Met> = [],
}

// `at` is where the first use is.
data Met { acronym: Size, at: Size, count: Size = 0 }

pub fn Tally.new() -> Tally { Tally {} }

pub fn Tally.end_batch(edit self, number: Size) {
  @finished.push((number, replace(edit @batch, Batch {})))
}

pub fn Tally.into_share(take self) -> Share {
  Share { vocabulary: @vocabulary, batches: @finished }
}

pub simd fn Tally.add_draft(edit self, draft: Draft, index: Index, level: layout.HeadingLevel) {
  parts = layout.of(index, level)
  all_ends = index.positions(block => block.candidate_ends)
  var ends = all_ends[..]
  for part in parts.sections {
    count = ends.partition_point(end => end <= part.span.end)
    @count_uses(index, ends[..count])
    ends = ends[count..]

    @add_usages(draft, index)
    @add_definitions(draft, index, part.span)
    @next_usage += @met.size

    line = index.position_of(part.span.start).line
    heading = part.heading.map(title => @batch.headings.position_or_insert(title, ()))
    @batch.sections.push(Section { draft, line, heading, usage_count: @met.size })
  }

  for title in parts.capital_titles {
    acronyms.each_use(index, title, (name, _) => {
      acronym = @vocabulary.number_of(name)
      @vocabulary.acronyms[acronym].count_in_titles += 1
    })
  }
}

// Fills `met` from the words that end at these positions. No branch could guess whether a use is
// the first, so each is written as if it were, and only a first one is kept.
simd fn Tally.count_uses(edit self, index: Index, ends: [Size]) {
  first_usage = @next_usage
  var count: Size = 0
  for end in ends {
    word = index.word_to(end)
    acronym = @vocabulary.names.number_of(index, word) else continue
    if acronym == @latest.size { @latest.push(0) }
    if count == @met.size { @met.push(Met { acronym, at: word.start }) }
    @met[count] = Met { acronym, at: word.start }

    latest = @latest[acronym] - first_usage
    is_first = Int(latest < 0)
    usage = latest + is_first * (count - latest)
    @latest[acronym] = first_usage + usage
    @met[usage].count += 1
    count += is_first
  }

  @met.truncate(count)
}

simd fn Tally.add_usages(edit self, draft: Draft, index: Index) {
  for Met { acronym, at, count } in @met {
    position = index.position_of(at)
    if acronym == @vocabulary.acronyms.size {
      @vocabulary.acronyms.push(Acronym { first: Place { draft, position } })
    }

    @vocabulary.acronyms[acronym].count += count
    @batch.usages.push(Usage { acronym, first: position, count })
  }
}

simd fn Tally.add_definitions(edit self, draft: Draft, index: Index, section: Span) {
  first_later = @batch.later.size
  for Definition { name, at, quote } in definitions.find_all(index, section) {
    acronym = @vocabulary.number_of(name)
    place = Place { draft, position: index.position_of(at) }
    @add_definition(
      index,
      acronym,
      at,
      @vocabulary.add_definition(acronym, index.text_of(quote), place),
    )
  }

  @batch.later[first_later..].sort_by(definition => definition.usage)
}

// `at` is where the acronym is.
inline fn Tally.add_definition(edit self, index: Index, acronym: Size, at: Size, wording: Size) {
  in_section = @latest[acronym] - @next_usage
  in_batch = @batch.usages.size - @met.size + in_section
  edit usage = @batch.usages[in_batch]
  if @met[in_section].at == at {
    usage.wording = wording
  } else if usage.wording != wording {
    usage.is_defined_later = true
    @batch.later.push(LaterDefinition { usage: in_batch, wording, position: index.position_of(at) })
  }
}
