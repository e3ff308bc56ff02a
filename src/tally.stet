// Reads drafts, and records how each of their sections uses each acronym.
import ./acronyms
import ./batches { Batch, LaterDefinition, Packed, Section, Usage }
import ./finder { Finder, Found }
import ./index { Index, Span }
import ./layout
import ./listing { Draft }
import ./names { Candidate }
import ./vocabulary { Acronym, Place, Vocabulary }

// What one core found. Each batch is beside its number among those of all the cores.
pub data Share { vocabulary: Vocabulary, batches: List<(Size, Packed)> }

// One core's work so far. It has to be given its drafts in order.
pub type Tally {
  vocabulary: Vocabulary = Vocabulary {},
  finder: Finder = Finder(),
  finished: List<(Size, Packed)> = [],
  batch: Batch = Batch {},

  seen: List<Seen> = [],  // by acronym
  next_usage: Size = 1,

  // The usages of the section that's being read. The first has the number `next_usage`.
  met: List<Met> = [],
}
  claim @finder.agrees_with(@vocabulary)

// The usages of all a core's sections are numbered from 1, and `latest` is an acronym's latest.
data Seen { latest: Size = 0, count: Int = 0 }

// `at` is where the first use is.
data Met { acronym: Size, at: Size, count: Size = 0 }

pub fn Tally.new() -> Tally { Tally {} }

pub fn Tally.end_batch(edit self, number: Size) { @finished.push((number, @batch.pack())) }

pub fn Tally.into_share(take self) -> Share {
  for acronym, seen in @seen { @vocabulary.acronyms[acronym].count = seen.count }
  Share { vocabulary: @vocabulary, batches: @finished }
}

pub simd fn Tally.add_draft(edit self, draft: Draft, index: Index, level: layout.HeadingLevel) {
  candidates = @vocabulary.names.candidates_in(index)
  @seen.grow_to(@vocabulary.names.numbers.size, Seen {})
  for candidate in candidates {
    if candidate.acronym is some(acronym) {
      @seen.prefetch(acronym)
      @finder.phrases.prefetch_list(acronym)
    }
  }

  parts = layout.of(index, level)
  for part in parts.sections {
    @count_uses(candidates[index.candidates_before(part.span.start)..], part.span.end)
    @add_usages(draft, index)
    in_section = within(part.span, index.parenthesis_list)
    @finder.search(edit @vocabulary, draft, index, candidates, part.span, in_section)
    @add_definitions(index)
    @next_usage += @met.size

    line = index.position_of(part.span.start).line
    heading = part.heading.map(title => @batch.headings.position_or_insert(title, ()))
    @batch.sections.push(Section { draft, line, heading, usage_count: @met.size })
  }

  for title in parts.capital_titles {
    acronyms.each_use(index, title, (name, _) => {
      acronym = @vocabulary.number_of(name)
      @vocabulary.acronyms[acronym].count_in_titles += 1
    })
  }
}

// Returns the positions that are in a span. They have to be in order.
inline fn within(span: Span, positions: [Size]) -> [Size] {
  rest = positions[positions.partition_point(at => at < span.start)..]
  rest[..rest.partition_point(at => at < span.end)]
}

// Fills `met`. No branch could guess whether a use is the first, so each is written as if it were,
// and only a first one is kept.
simd fn Tally.count_uses(edit self, onward: [Candidate], section_end: Size) {
  first_usage = @next_usage
  var count: Size = 0
  for candidate in onward {
    if candidate.word.start >= section_end { break }
    acronym = candidate.acronym else continue
    if count == @met.size { @met.grow_by(8, Met { acronym: 0, at: 0 }) }
    @met[count] = Met { acronym, at: candidate.word.start }

    edit seen = @seen[acronym]
    latest = seen.latest - first_usage
    is_first = Int(latest < 0)
    usage = latest + is_first * (count - latest)
    seen = Seen { latest: first_usage + usage, count: seen.count + 1 }
    @met[usage].count += 1
    count += is_first
  }

  @met.truncate(count)
}

simd fn Tally.add_usages(edit self, draft: Draft, index: Index) {
  for Met { acronym, at, count } in @met {
    @finder.phrases.prefetch_text(acronym)
    position = index.position_of(at)
    if acronym == @vocabulary.acronyms.size {
      @vocabulary.acronyms.push(Acronym { first: Place { draft, position } })
    }

    @batch.usages.push(Usage { acronym, first: position, count })
  }
}

simd fn Tally.add_definitions(edit self, index: Index) {
  (first_usage, first_later) = (@batch.usages.size - @met.size, @batch.later.size)
  for Found { acronym, at, wording } in @finder.found {
    number = @seen[acronym].latest - @next_usage
    edit usage = @batch.usages[first_usage + number]
    if @met[number].at == at {
      usage.is_explained = true
      usage.wording = wording
    } else if not usage.is_explained or usage.wording != wording {
      usage.is_defined_later = true
      position = index.position_of(at)
      @batch.later.push(LaterDefinition { usage: first_usage + number, wording, position })
    }
  }

  @batch.later[first_later..].sort_by(definition => definition.usage)
}
