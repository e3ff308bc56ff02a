// Finds a draft's sections, its comments, and its titles that are written in capitals.
import unicode
import ./index { Index, Span }
import ./lines { MarkedLine, MarkedLines }

// Markdown headings of up to this level start sections. At 0, none does.
pub type HeadingLevel = Int where 0 <= it <= 6

// Plain text is one section, since a line such as "# of participants" isn't a heading there.
pub type Format = markdown(HeadingLevel) | plain_text

// A section includes its heading. Text before a draft's first heading has none.
pub data Section { heading: Str?, span: Span }

pub data Layout {
  sections: List<Section>,

  // Lines such as "SPECIFIC AIMS", whose words look like acronyms.
  capital_titles: List<Span>,

  // The line breaks on both sides of each underlined heading's text, and after each line that
  // starts as a # heading does, even in code or plain text.
  heading_breaks: List<Span>,

  comments: List<Span>,
}

// Whether a span has anything in it that a definition can't. Every definition has to pass this,
// whether it was spelled, listed or remembered, so this is what keeps them all from crossing a
// heading's end. It only refuses, and never shortens a long form, which `phrases.leaves_heading`
// does for # headings. That one sees neither underlines nor the gaps beside a parenthesis.
pub inline fn Layout.has_barrier(self, span: Span) -> Bool {
  overlaps(span, @heading_breaks) or overlaps(span, @comments)
}

pub inline fn Layout.capital_titles_in(self, section: Span) -> [Span] {
  rest = @capital_titles[@capital_titles.partition_point(title => title.start < section.start)..]
  rest[..rest.partition_point(title => title.start < section.end)]
}

// The others have to be in order, and any two either apart or the same.
inline fn overlaps(span: Span, others: [Span]) -> Bool {
  next = others.get(others.partition_point(other => other.end <= span.start))
  next is some(other) and other.start < span.end
}

pub fn Layout.new(index: Index, format: Format) -> Layout {
  is_markdown = format is :markdown(_)
  whole = Section { heading: none, span: Span { start: 0, end: index.text.size } }
  var sections: List<Section> = [whole]
  var capital_titles = List<Span>()
  var heading_breaks = List<Span>()
  for line in MarkedLines(index, is_markdown) {
    if section_title(line, format) is some(title) {
      start_section(edit sections, title, line.span.start)
    }

    if is_capital_title(index, line) { capital_titles.push(line.span) }
    add_heading_breaks(edit heading_breaks, line)
  }

  if sections.size > 1 and index.text_of(sections[0].span).is_blank() { _ = sections.remove(0) }

  comments = if is_markdown { comments_in(index.text) } else { List<Span>() }
  Layout { sections, capital_titles, heading_breaks, comments }
}

// Returns the title of the section that a line starts, if it starts one.
inline fn section_title(line: MarkedLine, format: Format) -> Str? {
  heading = try line.heading
  :markdown(deepest) = format else return none
  if line.is_code or heading.level > deepest { return none }
  heading.title.utf8() else panic("only ASCII was cut from its line")
}

// The new section takes the rest of the draft from the last one.
inline fn start_section(edit sections: List<Section>, title: Str, start: Size) {
  from title

  end = replace(edit sections[sections.size - 1].span.end, start)
  sections.push(Section { heading: title, span: Span { start, end } })
}

inline fn is_capital_title(index: Index, line: MarkedLine) -> Bool {
  if line.is_code { return false }
  may_be_title = line.heading is not none
    or (line.starts_paragraph and not lines.is_row_or_item(index.bytes_of(line.span).trim()))
  may_be_title and is_in_capitals(index, line.span)
}

inline fn add_heading_breaks(edit breaks: List<Span>, line: MarkedLine) {
  heading = line.heading else return
  Span { start, end } = line.span
  if heading.is_underlined and start > 0 { breaks.push(Span { start: start - 1, end: start }) }
  breaks.push(Span { start: end, end: end + 1 })
}

const comment_start = "<!--"
const comment_end = "-->"

// A comment that's never closed goes on to the end of the draft.
fn comments_in(text: [u8]) -> List<Span> {
  var comments = List<Span>(), at: Size = 0
  while text[at..].find_bytes(comment_start) is some(distance) {
    start = at + distance
    inside = start + comment_start.size
    size = text[inside..].find_bytes(comment_end)
    at = if size is some(found) { inside + found + comment_end.size } else { text.size }
    comments.push(Span { start, end: at })
  }

  comments
}

// Chinese or Arabic prose has no lower case either, so every letter has to be a capital.
fn is_in_capitals(index: Index, line: Span) -> Bool {
  index.lower_case.find(line.start, line.end) == line.end
    and index.capitals.find(line.start, line.end) < line.end
    and index.text_of(line).char_list().all(char => {
      unicode.category(char) is :uppercase_letter or not unicode.is_letter(char)
    })
}
