// Reads one draft, and records how each of its sections uses each acronym.
import ./acronyms
import ./definitions
import ./index { Index, Span }
import ./layout
import ./meanings

// Both count from 1, and columns count characters.
pub data Position { line: Int, column: Int }

// `position` is where the acronym is, beside its long form.
pub data Definition { quote: Text, wording: Text, position: Position }

pub data Usage {
  first: Position,
  count: Int = 0,
  definitions: List<Definition> = [],
  is_in_prose: Bool = false,  // whether any use is outside the titles that are in capitals
}

// `usages` is in the order of first use.
pub data Section { file: Text, line: Int, heading: Text?, usages: Map<Text, Usage> }

pub fn sections_of(file: Str, text: Str, level: layout.HeadingLevel) -> List<Section> {
  index = Index(text)
  parts = layout.of(index, level)
  var sections = List<Section>(), cursor = Cursor {}, titles = parts.capital_titles[..]
  for part in parts.sections {
    line = cursor.move_to(index, part.span.start).line
    found = definitions.find_all(index, part.span)
    var usages = Map<Text, Usage>(), pending = found[..]
    acronyms.each_use(index, part.span, (name, at) => {
      edit usage = usages.get_or_insert_by(name, () => Usage { first: cursor.move_to(index, at) })
      usage.count += 1

      while titles.first() is some(title) and title.end <= at { titles = titles[1..] }
      if not (titles.first() is some(title) and title.start <= at) { usage.is_in_prose = true }

      if pending.first() is some(definition) and definition.at == at {
        quote = index.text_of(definition.quote)
        wording = meanings.wording_of(quote)
        usage.definitions.push(Definition { quote, wording, position: cursor.move_to(index, at) })
        pending = pending[1..]
      }
    })

    if not pending.is_empty() { panic("every definition is at a use of its acronym") }
    sections.push(Section { file, line, heading: part.heading, usages })
  }

  sections
}

// Turns offsets into positions. It only moves forward, so even one long line is counted just once.
type Cursor { at: Size = 0, position: Position = Position { line: 1, column: 1 } }

fn Cursor.move_to(edit self, index: Index, to: Size) -> Position {
  require @at <= to

  if index.find_last(@at, to, block => block.newlines) is some(newline) {
    lines = index.count(Span { start: @at, end: to }, block => block.newlines)
    @position = Position { line: @position.line + lines, column: 1 }
    @at = newline + 1
  }

  @position.column += index.text[@at..to].char_count()
  @at = to
  @position
}
