// Reads drafts, and records how each of their sections uses each acronym.
import ./acronyms
import ./batches { Batch, LaterDefinition, Section, Usage }
import ./definitions
import ./index { Index, Span }
import ./layout
import ./listing { Draft }
import ./vocabulary { Acronym, Place, Position, Vocabulary }

// What one core found. Each batch is beside its number among those of all the cores.
pub data Share { vocabulary: Vocabulary, batches: List<(Size, Batch)> }

// One core's work so far. It has to be given its drafts in order.
pub type Tally {
  vocabulary: Vocabulary = Vocabulary {},
  finished: List<(Size, Batch)> = [],
  batch: Batch = Batch {},

  // For each acronym, where its latest usage is in the batch. It may be left from an earlier one.
  latest: List<Size> = [],
}

pub fn Tally.new() -> Tally { Tally {} }

pub fn Tally.end_batch(edit self, number: Size) {
  @finished.push((number, replace(edit @batch, Batch {})))
}

pub fn Tally.into_share(take self) -> Share {
  Share { vocabulary: @vocabulary, batches: @finished }
}

pub fn Tally.add_draft(edit self, draft: Draft, text: Str, level: layout.HeadingLevel) {
  index = Index(text)
  parts = layout.of(index, level)
  var cursor = Cursor {}
  for part in parts.sections {
    line = cursor.move_to(index, part.span.start).line
    (first_usage, first_later) = (@batch.usages.size, @batch.later.size)
    found = definitions.find_all(index, part.span)
    var pending = found[..]
    acronyms.each_use(index, part.span, (name, at) => {
      place = Place { draft, position: cursor.move_to(index, at) }
      usage = @add_use(name, place, first_usage)
      if pending.first() is some(definition) and definition.at == at {
        @add_definition(usage, index.text_of(definition.quote), place)
        pending = pending[1..]
      }
    })

    if not pending.is_empty() { panic("every definition is at a use of its acronym") }
    @batch.later[first_later..].sort_by(definition => definition.usage)
    heading = part.heading.map(title => @batch.headings.position_or_insert(title, ()))
    usage_count = @batch.usages.size - first_usage
    @batch.sections.push(Section { draft, line, heading, usage_count })
  }

  for title in parts.capital_titles {
    acronyms.each_use(index, title, (name, _) => {
      @vocabulary.acronyms[name].count_in_titles += 1
    })
  }
}

// Returns the position of its usage. The section's usages start at `first_usage`.
fn Tally.add_use(edit self, name: Str, place: Place, first_usage: Size) -> Size {
  acronym = @vocabulary.acronyms.position_or_insert(name, Acronym { first: place })
  @vocabulary.acronyms.value_at(acronym).count += 1
  @latest.grow_to(acronym + 1, 0)
  if @latest[acronym] < first_usage or @batch.usages.get(@latest[acronym])?.acronym != acronym {
    @latest[acronym] = @batch.usages.size
    @batch.usages.push(Usage { acronym, first: place.position })
  }

  @batch.usages[@latest[acronym]].count += 1
  @latest[acronym]
}

fn Tally.add_definition(edit self, at: Size, quote: Str, place: Place) {
  edit usage = @batch.usages[at]
  wording = @vocabulary.add_definition(usage.acronym, quote, place)
  if usage.first == place.position {
    usage.wording = wording
  } else if usage.wording != wording {
    usage.is_defined_later = true
    @batch.later.push(LaterDefinition { usage: at, wording, position: place.position })
  }
}

// Turns offsets into positions. It only moves forward, so even one long line is counted just once.
type Cursor { at: Size = 0, position: Position = Position { line: 1, column: 1 } }

fn Cursor.move_to(edit self, index: Index, to: Size) -> Position {
  require @at <= to

  if index.find_last(@at, to, block => block.newlines) is some(newline) {
    lines = index.count(Span { start: @at, end: to }, block => block.newlines)
    @position = Position { line: @position.line + lines, column: 1 }
    @at = newline + 1
  }

  @position.column += index.text[@at..to].char_count()
  @at = to
  @position
}
