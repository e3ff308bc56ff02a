// Reads drafts, and records how each of their sections uses each acronym.
import ./acronyms
import ./batches { Batch, LaterDefinition, Section, Usage }
import ./definitions
import ./index { Index }
import ./layout
import ./listing { Draft }
import ./vocabulary { Acronym, Place, Vocabulary }

// What one core found. Each batch is beside its number among those of all the cores.
pub data Share { vocabulary: Vocabulary, batches: List<(Size, Batch)> }

// One core's work so far. It has to be given its drafts in order.
pub type Tally {
  vocabulary: Vocabulary = Vocabulary {},
  finished: List<(Size, Batch)> = [],
  batch: Batch = Batch {},

  // For each acronym, where its latest usage is in the batch. It may be left from an earlier one.
  latest: List<Size> = [],
}

pub fn Tally.new() -> Tally { Tally {} }

pub fn Tally.end_batch(edit self, number: Size) {
  @finished.push((number, replace(edit @batch, Batch {})))
}

pub fn Tally.into_share(take self) -> Share {
  Share { vocabulary: @vocabulary, batches: @finished }
}

pub fn Tally.add_draft(edit self, draft: Draft, index: Index, level: layout.HeadingLevel) {
  parts = layout.of(index, level)
  for part in parts.sections {
    line = index.position_of(part.span.start).line
    (first_usage, first_later) = (@batch.usages.size, @batch.later.size)
    found = definitions.find_all(index, part.span)
    var pending = found[..]
    acronyms.each_use(index, part.span, (name, at) => {
      place = Place { draft, position: index.position_of(at) }
      usage = @add_use(name, place, first_usage)
      if pending.first() is some(definition) and definition.at == at {
        @add_definition(usage, index.text_of(definition.quote), place)
        pending = pending[1..]
      }
    })

    if not pending.is_empty() { panic("every definition is at a use of its acronym") }
    @batch.later[first_later..].sort_by(definition => definition.usage)
    heading = part.heading.map(title => @batch.headings.position_or_insert(title, ()))
    usage_count = @batch.usages.size - first_usage
    @batch.sections.push(Section { draft, line, heading, usage_count })
  }

  for title in parts.capital_titles {
    acronyms.each_use(index, title, (name, _) => {
      @vocabulary.acronyms[name].count_in_titles += 1
    })
  }
}

// Returns the position of its usage. The section's usages start at `first_usage`.
fn Tally.add_use(edit self, name: Str, place: Place, first_usage: Size) -> Size {
  acronym = @vocabulary.acronyms.position_or_insert(name, Acronym { first: place })
  @vocabulary.acronyms.value_at(acronym).count += 1
  @latest.grow_to(acronym + 1, 0)
  if @latest[acronym] < first_usage or @batch.usages.get(@latest[acronym])?.acronym != acronym {
    @latest[acronym] = @batch.usages.size
    @batch.usages.push(Usage { acronym, first: place.position })
  }

  @batch.usages[@latest[acronym]].count += 1
  @latest[acronym]
}

fn Tally.add_definition(edit self, at: Size, quote: Str, place: Place) {
  edit usage = @batch.usages[at]
  wording = @vocabulary.add_definition(usage.acronym, quote, place)
  if usage.first == place.position {
    usage.wording = wording
  } else if usage.wording != wording {
    usage.is_defined_later = true
    @batch.later.push(LaterDefinition { usage: at, wording, position: place.position })
  }
}
