// Reads the marks on a draft's lines: headings, fenced code, list items and table rows.
import ./index { Index, Span }

// `title` is without its marks.
pub data Heading { level: Int, title: [u8], is_underlined: Bool = false }

// In code or plain text, a line that starts as a # heading does still has that `heading`.
pub data MarkedLine { span: Span, heading: Heading?, is_code: Bool, starts_paragraph: Bool }

// A draft's lines in order, without those that are empty or plainly prose. Only Markdown has fenced
// code and underlines.
pub type MarkedLines {
  index: read Index,
  is_markdown: Bool,
  next_number: Size = 0,
  fence: [u8]? = none,
  follows_blank: Bool = true,
}

pub fn MarkedLines.new(index: Index, is_markdown: Bool) -> MarkedLines {
  MarkedLines { index, is_markdown }
}

pub MarkedLines is Iterator {
  inline fn next(edit self) -> MarkedLine? {
    loop {
      number = @next_number
      span = Span { start: try @index.line_starts.get(number), end: end_of_line(@index, number) }
      @next_number += 1
      underline = if @is_markdown { underline_below(@index, number) } else { none }
      is_empty = span.start == span.end
      if not is_empty and (underline is not none or not is_prose(@index.bytes_of(span))) {
        return @read(span, underline)
      }

      @follows_blank = is_empty
    }
  }
}

// `underline` is the level of any on the next line.
inline fn MarkedLines.read(edit self, span: Span, underline: Int?) -> MarkedLine {
  text = @index.bytes_of(span).trim()
  is_code = @fence is not none
  if @is_markdown { @fence = fence_after(text, @fence) }

  var heading = heading_of(text)
  if underline is some(level) and heading is none and not is_code and @fence is none {
    heading = underlined_heading(@index, span, level)
  }

  MarkedLine {
    span,
    heading,
    is_code,
    starts_paragraph: replace(edit @follows_blank, text.is_empty()),
  }
}

inline fn end_of_line(index: Index, number: Size) -> Size {
  (index.line_starts.get(number + 1) else index.text.size + 1) - 1
}

// Whether a position is on a line that starts as a # heading does, at any level.
pub fn is_in_hash_heading(index: Index, at: Size) -> Bool {
  start = index.line_starts[index.position_of(at).line - 1]
  line = index.text[start..at]
  not is_prose(line) and heading_of(line) is not none
}

// Most lines show by their first two bytes that they're no # heading, underline, fence or title.
inline fn is_prose(line: [u8]) -> Bool {
  line.size >= 2 and (line[0].is_letter() & ((line[0] >= 'a') | (line[1] is 'a'..='z')))
}

// Anything that can't be seen may come first, such as the byte-order mark of a draft that was
// joined to another.
fn heading_of(line: [u8]) -> Heading? {
  start = try line.find('#')
  end = line.skip(start, "#")
  if end - start > 6 or line.get(end) is not (none | some(' ' | '\t')) { return none }
  indent = line[..start].utf8() else panic("a line is cut between characters")
  if indent.is_blank() { Heading { level: end - start, title: line[end..].trim() } } else { none }
}

inline fn underline_below(index: Index, number: Size) -> Int? {
  start = try index.line_starts.get(number + 1)
  underline_level(index.text[start..end_of_line(index, number + 1)])
}

// Returns the level of the heading that a line of = or - marks would make.
inline fn underline_level(line: [u8]) -> Int? {
  if is_prose(line) { return none }
  marks = line.trim()
  if marks.size < 3 { return none }
  if marks.skip(0, "=") == marks.size {
    1
  } else if marks.skip(0, "-") == marks.size {
    2
  } else {
    none
  }
}

// Only a line of text is made a heading by an underline.
fn underlined_heading(index: Index, span: Span, level: Int) -> Heading? {
  line = index.text_of(span)
  if line.is_blank() or is_row_or_item(line.trim_start()) or underline_level(line) is not none {
    return none
  }

  Heading { level, title: line.trim(), is_underlined: true }
}

// Returns the fence that's open after a line, given any that was open before it.
inline fn fence_after(line: [u8], fence: [u8]?) -> [u8]? {
  opening = fence else return opening_fence(without_list_markers(line))
  if closes_fence(line, opening) { none } else { opening }
}

// Returns the run of backticks or tildes that opens a block of code, in which # starts no heading.
fn opening_fence(line: [u8]) -> [u8]? {
  size = max(line.skip(0, "`"), line.skip(0, "~"))
  if size >= 3 and not line[size..].has(line[0]) { line[..size] } else { none }
}

fn closes_fence(line: [u8], opening: [u8]) -> Bool {
  line.starts_with(opening) and line.all(byte => byte == opening[0])
}

const digits = ascii_set("0123456789")

// Leaves out the "- " or "1. " of each list item that starts on a line.
fn without_list_markers(line: [u8]) -> [u8] {
  var rest = line
  loop {
    at = rest.skip(0, digits)
    marks = if at == 0 { "-*+" } else { ".)" }
    [mark, ' ' | '\t', ..] = rest[at..] else return rest
    if not marks.bytes.has(mark) { return rest }
    rest = rest[at + 1..].trim_start()
  }
}

pub fn is_row_or_item(line: [u8]) -> Bool {
  line.starts_with("|") or starts_with_bullet(line) or without_list_markers(line).size < line.size
}

pub fn starts_with_bullet(line: [u8]) -> Bool {
  line.starts_with("•") or line is ['-' | '*' | '+', ' ' | '\t', ..]
}
