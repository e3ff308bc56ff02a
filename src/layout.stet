// Finds a draft's sections, its comments, and its titles that are written in capitals.
import unicode
import ./index { Index, Span }

// Markdown headings of up to this level start sections. At 0, none does.
pub type HeadingLevel = Int where 0 <= it <= 6

// Plain text is one section, since a line such as "# of participants" isn't a heading there.
pub type Format = markdown(HeadingLevel) | plain_text

// A section includes its heading. Text before a draft's first heading has none.
pub data Section { heading: Str?, span: Span }

pub data Layout {
  sections: List<Section>,

  // Lines such as "SPECIFIC AIMS", whose words look like acronyms.
  capital_titles: List<Span>,

  // The line breaks on both sides of each underlined heading's text, and after each line that
  // starts as a # heading does, even in code or plain text.
  heading_breaks: List<Span>,

  comments: List<Span>,
}

// Whether a span has anything in it that a definition can't.
pub inline fn Layout.has_barrier(self, span: Span) -> Bool {
  overlaps(span, @heading_breaks) or overlaps(span, @comments)
}

pub inline fn Layout.capital_titles_in(self, section: Span) -> [Span] {
  rest = @capital_titles[@capital_titles.partition_point(title => title.start < section.start)..]
  rest[..rest.partition_point(title => title.start < section.end)]
}

// The others have to be in order, and any two either apart or the same.
inline fn overlaps(span: Span, others: [Span]) -> Bool {
  next = others.get(others.partition_point(other => other.end <= span.start))
  next is some(other) and other.start < span.end
}

pub fn of(index: Index, format: Format) -> Layout {
  text = index.text
  whole = Span { start: 0, end: text.size }
  var sections: List<Section> = [Section { heading: none, span: whole }]
  var capital_titles = List<Span>(), heading_breaks = List<Span>()
  var fence: [u8]? = none, follows_blank = true
  for number, start in index.line_starts {
    end = end_of_line(index, number)
    underline = if format is :markdown(_) { underline_below(index, number) } else { none }
    if start == end or (is_prose(text[start..end]) and underline is none) {
      follows_blank = start == end
      continue
    }

    span = Span { start, end }
    line = index.bytes_of(span).trim()
    starts_paragraph = replace(edit follows_blank, line.is_empty())
    var heading = heading_of(line)
    if heading is not none { heading_breaks.push(Span { start: end, end: end + 1 }) }
    if fence is some(opening) {
      if closes_fence(line, opening) { fence = none }
      continue
    }

    if format is :markdown(_) { fence = opening_fence(without_list_markers(line)) }
    if underline is some(level) and heading is none and fence is none and is_text(index, span) {
      heading = Heading { level, title: line }
      if start > 0 { heading_breaks.push(Span { start: start - 1, end: start }) }
      heading_breaks.push(Span { start: end, end: end + 1 })
    }

    if heading is some(found) and format is :markdown(level) and found.level <= level {
      sections[sections.size - 1].span.end = span.start
      title = found.title.utf8() else panic("only ASCII was cut from its line")
      sections.push(Section { heading: title, span: Span { ..span, end: text.size } })
    }

    may_be_title = heading is not none or (starts_paragraph and not is_row_or_item(line))
    if may_be_title and is_in_capitals(index, span) { capital_titles.push(span) }
  }

  if sections.size > 1 and index.text_of(sections[0].span).is_blank() { _ = sections.remove(0) }

  comments = if format is :markdown(_) { comments_in(text) } else { List<Span>() }
  Layout { sections, capital_titles, heading_breaks, comments }
}

const comment_start = "<!--"
const comment_end = "-->"

// A comment that's never closed goes on to the end of the draft.
fn comments_in(text: [u8]) -> List<Span> {
  var comments = List<Span>(), at: Size = 0
  while text[at..].find_bytes(comment_start) is some(distance) {
    start = at + distance
    inside = start + comment_start.size
    size = text[inside..].find_bytes(comment_end)
    at = if size is some(found) { inside + found + comment_end.size } else { text.size }
    comments.push(Span { start, end: at })
  }

  comments
}

inline fn end_of_line(index: Index, number: Size) -> Size {
  (index.line_starts.get(number + 1) else index.text.size + 1) - 1
}

// Whether a position is on a line that starts as a heading does, at any level.
pub fn is_in_heading(index: Index, at: Size) -> Bool {
  start = index.line_starts[index.position_of(at).line - 1]
  line = index.text[start..at]
  not is_prose(line) and heading_of(line) is not none
}

// Most lines show by their first two bytes that they're no # heading, underline, fence or title.
inline fn is_prose(line: [u8]) -> Bool {
  line.size >= 2 and (line[0].is_letter() & ((line[0] >= 'a') | (line[1] is 'a'..='z')))
}

data Heading { level: Int, title: [u8] }

// Anything that can't be seen may come first, such as the byte-order mark of a draft that was
// joined to another.
fn heading_of(line: [u8]) -> Heading? {
  start = try line.find('#')
  end = line.skip(start, "#")
  if end - start > 6 or line.get(end) is not (none | some(' ' | '\t')) { return none }
  indent = line[..start].utf8() else panic("a line is cut between characters")
  if indent.is_blank() { Heading { level: end - start, title: line[end..].trim() } } else { none }
}

inline fn underline_below(index: Index, number: Size) -> Int? {
  start = try index.line_starts.get(number + 1)
  underline_level(index.text[start..end_of_line(index, number + 1)])
}

// Returns the level of the heading that a line of = or - marks would make.
inline fn underline_level(line: [u8]) -> Int? {
  if is_prose(line) { return none }
  marks = line.trim()
  if marks.size < 3 { return none }
  if marks.skip(0, "=") == marks.size {
    1
  } else if marks.skip(0, "-") == marks.size {
    2
  } else {
    none
  }
}

// Whether a line has text that an underline would make a heading of.
fn is_text(index: Index, span: Span) -> Bool {
  line = index.text_of(span)
  not line.is_blank() and not is_row_or_item(line.trim_start()) and underline_level(line) is none
}

// Returns the run of backticks or tildes that opens a block of code, in which # starts no heading.
fn opening_fence(line: [u8]) -> [u8]? {
  size = max(line.skip(0, "`"), line.skip(0, "~"))
  if size >= 3 and not line[size..].has(line[0]) { line[..size] } else { none }
}

fn closes_fence(line: [u8], opening: [u8]) -> Bool {
  line.starts_with(opening) and line.all(byte => byte == opening[0])
}

const digits = ascii_set("0123456789")

// Leaves out the "- " or "1. " of each list item that starts on a line.
fn without_list_markers(line: [u8]) -> [u8] {
  var rest = line
  loop {
    at = rest.skip(0, digits)
    marks = if at == 0 { "-*+" } else { ".)" }
    [mark, ' ' | '\t', ..] = rest[at..] else return rest
    if not marks.bytes.has(mark) { return rest }
    rest = rest[at + 1..].trim_start()
  }
}

fn is_row_or_item(line: [u8]) -> Bool {
  line.starts_with("|") or starts_with_bullet(line) or without_list_markers(line).size < line.size
}

pub fn starts_with_bullet(line: [u8]) -> Bool {
  line.starts_with("•") or line is ['-' | '*' | '+', ' ' | '\t', ..]
}

// Chinese or Arabic prose has no lower case either, so every letter has to be a capital.
fn is_in_capitals(index: Index, line: Span) -> Bool {
  index.lower_case.find(line.start, line.end) == line.end
    and index.capitals.find(line.start, line.end) < line.end
    and index.text_of(line).char_list().all(char => {
      unicode.category(char) is :uppercase_letter or not unicode.is_letter(char)
    })
}
