// Reads drafts, and records how each of their sections uses each acronym.
import ./acronyms
import ./batches { Batch, LaterDefinition, Packed, Section, Usage }
import ./counter { Counter, Met }
import ./finder { Finder, Found }
import ./index { Index, Span }
import ./layout { Layout }
import ./listing { Draft }
import ./names { Candidate }
import ./skips { Skips }
import ./terms { Terms }
import ./vocabulary { Acronym, Place, Vocabulary }

// What one core found. Each batch is beside its number among those of all the cores.
pub type Share { pub readonly vocabulary: Vocabulary, pub readonly batches: List<(Size, Packed)> }
  claim every numbered in @batches { is_numbered_by(numbered.1.original, @vocabulary) }

// One core's work so far. It has to be given its drafts in order.
pub type Tally {
  vocabulary: Vocabulary = Vocabulary {},
  counter: Counter = Counter(),
  finder: Finder,
  skips: Skips,
  finished: List<(Size, Packed)> = [],
  batch: Batch = Batch {},
}
  claim @finder.agrees_with(@vocabulary) and is_numbered_by(@batch, @vocabulary)
  claim every numbered in @finished { is_numbered_by(numbered.1.original, @vocabulary) }

// Whether a batch's acronyms are in the vocabulary, and each definition is one of its own
// acronym's.
pub spec fn is_numbered_by(batch: Batch, known: Vocabulary) -> Bool {
  (every usage in batch.usages {
    usage.acronym < known.acronyms.size
      and (not usage.is_explained or known.is_wording_of(usage.acronym, usage.wording))
  })
    and every later in batch.later {
      later.usage < batch.usages.size
        and known.is_wording_of(batch.usages[later.usage].acronym, later.wording)
    }
}

pub fn Tally.new(take agreed: Terms, take skips: Skips) -> Tally {
  Tally { finder: Finder(agreed), skips }
}

pub fn Tally.end_batch(edit self, number: Size) {
  claim @finished.size == old @finished.size + 1 and @finished[old @finished.size].0 == number
  claim identical(@finished[old @finished.size].1.original, old @batch)
  claim identical(@finished[..old @finished.size], (old @finished)[..])

  @finished.push((number, @batch.pack()))
}

pub fn Tally.into_share(take self) -> Share {
  claim identical(result.batches, @finished)
  claim result.vocabulary.acronyms.size == @vocabulary.acronyms.size
  claim every number, acronym in result.vocabulary.acronyms {
    acronym.count == @counter.total(number) and acronym.first == @vocabulary.acronyms[number].first
  }

  Tally { vocabulary, counter, finished, .. } = take self
  var known = vocabulary
  for number, edit acronym in known.acronyms { acronym.count = counter.total(number) }
  Share { vocabulary: known, batches: finished }
}

// `path` is the draft's name in the listing.
pub simd fn Tally.add_draft(
  edit self,
  draft: Draft,
  path: Str,
  index: Index,
  format: layout.Format,
) {
  spec first = old @batch.sections.size
  spec sections = Layout(index, format).sections

  // Every section is recorded, and as skipped just if it was named.
  claim @batch.sections.size == first + sections.size
    and (old @batch.sections).is_prefix_of(@batch.sections)
  claim every k, section in sections {
    @batch.sections[first + k].is_skipped
      == any name in (old @skips).names { skips.is_name_of(name, path, section.heading) }
  }

  // One that wasn't named is checked.
  claim every section in sections {
    (old @skips).has(path, section.heading) or Tally.add_section(section: section) called
  }

  candidates = @vocabulary.names.candidates_in(index)
  @counter.make_room(@vocabulary.names.numbers.size)
  for candidate in candidates {
    if candidate.acronym is some(acronym) {
      @counter.prefetch(acronym)
      @finder.memory.prefetch_list(acronym)
    }
  }

  layout = Layout(index, format)
  for done, section in layout.sections {
    invariant @batch.sections.size == first + done
      and (old @batch.sections).is_prefix_of(@batch.sections)
    invariant every k in 0..done {
      @batch.sections[first + k].is_skipped == @skips.has(path, sections[k].heading)
    }

    if @skips.has(path, section.heading) {
      @skip_section(draft, index, candidates, section)
    } else {
      @add_section(draft, index, candidates, layout, section)
      @count_titles(index, layout.capital_titles_in(section.span))
    }
  }
}

inline fn Tally.count_titles(edit self, index: Index, titles: [Span]) {
  for title in titles {
    acronyms.each_use(index, title, (name, _) => {
      acronym = @vocabulary.number_of(name)
      @vocabulary.acronyms[acronym].count_in_titles += 1
    })
  }
}

// Returns the positions that are in a span. They have to be in order.
inline fn within(span: Span, positions: [Size]) -> [Size] {
  rest = positions[positions.partition_point(at => at < span.start)..]
  rest[..rest.partition_point(at => at < span.end)]
}

// Whether a usage has an acronym's count and first position, and is explained just if a definition
// was found there.
spec fn is_record_of(usage: Usage, met: Met, index: Index, found: [Found]) -> Bool {
  usage.acronym == met.acronym
    and usage.count == met.count
    and usage.first == index.position_of(met.at)
    and usage.is_explained == found.any(one => one.acronym == met.acronym and one.at == met.at)
}

// Whether definitions have only been added, and only to usages from `first` on.
spec fn has_new_later(later: [LaterDefinition], before: [LaterDefinition], first: Int) -> Bool {
  before.is_prefix_of(later) and every one in later[before.size..] { one.usage >= first }
}

// `candidates` has all those of the draft.
simd fn Tally.add_section(
  edit self,
  draft: Draft,
  index: Index,
  candidates: [Candidate],
  layout: Layout,
  section: layout.Section,
) {
  spec first = old @batch.usages.size
  spec uses =
    counter.up_to(section.span.end, candidates[index.candidates_before(section.span.start)..])

  // The section gets one usage for each acronym that it uses, and no earlier usage is changed.
  claim counter.is_plain_count(@counter.met, uses)
  claim @batch.usages.size == first + @counter.met.size
    and @batch.usages[..first] == old @batch.usages
  claim every k, met in @counter.met {
    is_record_of(@batch.usages[first + k], met, index, @finder.found)
  }

  // One that isn't explained at once has a later definition just if any was found in the section.
  claim every k, met in @counter.met {
    @batch.usages[first + k].is_explained
      or @batch.later.any(later => later.usage == first + k)
        == @finder.found.any(one => one.acronym == met.acronym)
  }

  claim has_new_later(@batch.later, old @batch.later, first)
  claim @batch.sections.size == old @batch.sections.size + 1
    and (old @batch.sections).is_prefix_of(@batch.sections)
  claim @batch.sections.last() is some(last)
    and last.draft == draft
    and not last.is_skipped
    and last.usage_count == @counter.met.size

  @counter.count_section(
    candidates[index.candidates_before(section.span.start)..],
    section.span.end,
  )
  @add_first_places(draft, index)
  @add_usages(index)
  in_section = within(section.span, index.parenthesis_list)
  @finder.search(edit @vocabulary, draft, index, candidates, layout, section.span, in_section)
  @add_definitions(index)
  @end_section(draft, index, section, is_skipped: false, usage_count: @counter.met.size)
}

// Its uses are still counted, since counts and first positions have to match a plain scan.
simd fn Tally.skip_section(
  edit self,
  draft: Draft,
  index: Index,
  candidates: [Candidate],
  section: layout.Section,
) {
  spec uses =
    counter.up_to(section.span.end, candidates[index.candidates_before(section.span.start)..])
  claim every acronym: Size {
    @counter.total(acronym) == (old @counter).total(acronym) + counter.count_of(acronym, uses)
  }

  // It leaves nothing that could be flagged or quoted.
  claim @batch.usages == old @batch.usages and @batch.later == old @batch.later
  claim identical(@vocabulary.wordings, old @vocabulary.wordings)

  claim @batch.sections.size == old @batch.sections.size + 1
    and (old @batch.sections).is_prefix_of(@batch.sections)
  claim @batch.sections.last() is some(last)
    and last.draft == draft
    and last.is_skipped
    and last.usage_count == 0

  @counter.count_section(
    candidates[index.candidates_before(section.span.start)..],
    section.span.end,
  )
  @add_first_places(draft, index)
  for met in @counter.met { @vocabulary.acronyms[met.acronym].count_skipped += met.count }
  @end_section(draft, index, section, is_skipped: true, usage_count: 0)
}

inline fn Tally.end_section(
  edit self,
  draft: Draft,
  index: Index,
  section: layout.Section,
  is_skipped: Bool,
  usage_count: Size,
) {
  line = index.position_of(section.span.start).line
  heading = section.heading.map(title => @batch.headings.position_or_insert(title, ()))
  @batch.sections.push(Section { draft, line, heading, is_skipped, usage_count })
}

// An acronym's first place is set by the first section that uses it, even if that's skipped.
simd fn Tally.add_first_places(edit self, draft: Draft, index: Index) {
  claim (old @vocabulary.acronyms).is_prefix_of(@vocabulary.acronyms)
  claim every met in @counter.met { met.acronym < @vocabulary.acronyms.size }
  claim every number in old @vocabulary.acronyms.size..@vocabulary.acronyms.size {
    any met in @counter.met {
      met.acronym == number
        and @vocabulary.acronyms[number].first
          == Place { draft, position: index.position_of(met.at) }
    }
  }

  for Met { acronym, at, .. } in @counter.met {
    if acronym < @vocabulary.acronyms.size { continue }
    if acronym > @vocabulary.acronyms.size {
      panic("acronyms are numbered in the order of first use")
    }

    @vocabulary.acronyms.push(Acronym { first: Place { draft, position: index.position_of(at) } })
  }
}

simd fn Tally.add_usages(edit self, index: Index) {
  spec first = old @batch.usages.size
  proved require every met in @counter.met { met.acronym < @vocabulary.acronyms.size }
  claim @batch.usages.size == first + @counter.met.size
    and @batch.usages[..first] == old @batch.usages
  claim every k, met in @counter.met { is_record_of(@batch.usages[first + k], met, index, []) }

  for Met { acronym, at, count } in @counter.met {
    @finder.memory.prefetch_text(acronym)
    @batch.usages.push(Usage { acronym, first: index.position_of(at), count })
  }
}

simd fn Tally.add_definitions(edit self, index: Index) {
  spec first = old @batch.usages.size - old @counter.met.size
  proved require first >= 0 and every later in @batch.later { later.usage < first }
  proved require every k, met in @counter.met {
    is_record_of(@batch.usages[first + k], met, index, [])
  }

  claim @batch.usages.size == old @batch.usages.size
    and @batch.usages[..first] == (old @batch.usages)[..first]
  claim every k, met in @counter.met {
    is_record_of(@batch.usages[first + k], met, index, @finder.found)
  }

  claim every k, met in @counter.met {
    @batch.usages[first + k].is_explained
      or @batch.later.any(later => later.usage == first + k)
        == @finder.found.any(one => one.acronym == met.acronym)
  }

  claim has_new_later(@batch.later, old @batch.later, first)

  (first_usage, first_later) = (@batch.usages.size - @counter.met.size, @batch.later.size)
  for done, Found { acronym, at, wording } in @finder.found {
    invariant every k, met in @counter.met {
      is_record_of(@batch.usages[first + k], met, index, @finder.found[..done])
    }

    invariant every k, met in @counter.met {
      @batch.usages[first + k].is_explained
        or @batch.later.any(later => later.usage == first + k)
          == @finder.found[..done].any(one => one.acronym == met.acronym)
    }

    number = @counter.position_of(acronym)
    edit usage = @batch.usages[first_usage + number]
    if @counter.met[number].at == at {
      usage.is_explained = true
      usage.wording = wording
    } else if not usage.is_explained or usage.wording != wording {
      usage.is_defined_later = true
      position = index.position_of(at)
      @batch.later.push(LaterDefinition { usage: first_usage + number, wording, position })
    }
  }

  @batch.later[first_later..].sort_by(definition => definition.usage)
}
