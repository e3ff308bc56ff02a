// Reads drafts, and records how each of their sections uses each acronym.
import ./acronyms
import ./batches { Batch, LaterDefinition, Packed, Section, Usage }
import ./finder { Finder, Found }
import ./index { Index, Span }
import ./layout
import ./listing { Draft }
import ./names
import ./vocabulary { Acronym, Place, Vocabulary }

// What one core found. Each batch is beside its number among those of all the cores.
pub data Share { vocabulary: Vocabulary, batches: List<(Size, Packed)> }

// One core's work so far. It has to be given its drafts in order.
pub type Tally {
  vocabulary: Vocabulary = Vocabulary {},
  finder: Finder = Finder(),
  finished: List<(Size, Packed)> = [],
  batch: Batch = Batch {},

  // The usages of all its sections are numbered from 1, and this has each acronym's latest.
  latest: List<Size> = [],
  next_usage: Size = 1,

  // The usages of the section that's being read. The first has the number `next_usage`.
  met: List<Met> = [],
}

// A word that may be an acronym, and its key among the names.
data Candidate { word: Span, key: u64 }

// `at` is where the first use is.
data Met { acronym: Size, at: Size, count: Size = 0 }

pub fn Tally.new() -> Tally { Tally {} }

pub fn Tally.end_batch(edit self, number: Size) {
  for usage in @batch.usages { @vocabulary.acronyms[usage.acronym].count += usage.count }
  @finished.push((number, @batch.pack()))
}

pub fn Tally.into_share(take self) -> Share {
  Share { vocabulary: @vocabulary, batches: @finished }
}

pub simd fn Tally.add_draft(edit self, draft: Draft, index: Index, level: layout.HeadingLevel) {
  candidates = index.candidate_end_list.map(end => {
    word = index.word_to(end)
    key = names.key_of(index, word)
    @vocabulary.names.prefetch(key)
    Candidate { word, key }
  })

  parts = layout.of(index, level)
  for part in parts.sections {
    @count_uses(index, within(part.span, candidates, candidate => candidate.word.start))
    @add_usages(draft, index)
    in_section = within(part.span, index.parenthesis_list, at => at)
    @finder.search(edit @vocabulary, draft, index, part.span, in_section)
    @add_definitions(index)
    @next_usage += @met.size

    line = index.position_of(part.span.start).line
    heading = part.heading.map(title => @batch.headings.position_or_insert(title, ()))
    @batch.sections.push(Section { draft, line, heading, usage_count: @met.size })
  }

  for title in parts.capital_titles {
    acronyms.each_use(index, title, (name, _) => {
      acronym = @vocabulary.number_of(name)
      @vocabulary.acronyms[acronym].count_in_titles += 1
    })
  }
}

// Returns the items that are in a span. They have to be in order.
inline fn within<T>(span: Span, items: [T], at: fn(T) -> Size) -> [T] {
  from items

  rest = items[items.partition_point(item => at(item) < span.start)..]
  rest[..rest.partition_point(item => at(item) < span.end)]
}

// Fills `met`. No branch could guess whether a use is the first, so each is written as if it were,
// and only a first one is kept.
simd fn Tally.count_uses(edit self, index: Index, candidates: [Candidate]) {
  first_usage = @next_usage
  var count: Size = 0
  for Candidate { word, key } in candidates {
    acronym = @vocabulary.names.number_of(index, word, key) else continue
    @finder.phrases.prefetch_list(acronym)
    if acronym == @latest.size { @latest.push(0) }
    if count == @met.size { @met.push(Met { acronym, at: word.start }) }
    @met[count] = Met { acronym, at: word.start }

    latest = @latest[acronym] - first_usage
    is_first = Int(latest < 0)
    usage = latest + is_first * (count - latest)
    @latest[acronym] = first_usage + usage
    @met[usage].count += 1
    count += is_first
  }

  @met.truncate(count)
}

simd fn Tally.add_usages(edit self, draft: Draft, index: Index) {
  for Met { acronym, at, count } in @met {
    @finder.phrases.prefetch_text(acronym)
    position = index.position_of(at)
    if acronym == @vocabulary.acronyms.size {
      @vocabulary.acronyms.push(Acronym { first: Place { draft, position } })
    }

    @batch.usages.push(Usage { acronym, first: position, count })
  }
}

simd fn Tally.add_definitions(edit self, index: Index) {
  (first_usage, first_later) = (@batch.usages.size - @met.size, @batch.later.size)
  for Found { acronym, at, wording } in @finder.found {
    number = @latest[acronym] - @next_usage
    edit usage = @batch.usages[first_usage + number]
    if @met[number].at == at {
      usage.is_explained = true
      usage.wording = wording
    } else if not usage.is_explained or usage.wording != wording {
      usage.is_defined_later = true
      position = index.position_of(at)
      @batch.later.push(LaterDefinition { usage: first_usage + number, wording, position })
    }
  }

  @batch.later[first_later..].sort_by(definition => definition.usage)
}
