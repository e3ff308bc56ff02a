// Walks backward over the words of a phrase, and stops at punctuation that would end it.
import ./index { Index, Span }
import ./layout

// What may stand between two words.
pub type Gap =
  | beside_parenthesis  // spaces, quotation marks and emphasis
  | in_phrase           // those, or hyphens, slashes and commas
  | in_compound         // just a hyphen or a slash, as in RT-PCR

// Returns the last word in `from..to`, if only a gap of this kind follows it. The 's of a
// possessive is passed over.
pub fn last_word(index: Index, from: Size, to: Size, kind: Gap) -> Span? {
  word = try index.last_word(from, to)
  var gap = index.text_of(Span { start: word.end, end: to })
  text = index.bytes_of(word)
  if kind is :in_phrase and text.size == 1 and text[0] is 'A'..='Z' {
    gap = gap.trim_prefix(".")  // as in U.S. Geological Survey
  }

  if not is_gap(gap, kind) { return none }
  if kind is :in_phrase and gap.has('\n') and layout.is_in_heading(index, word.end) { return none }
  if text == "s" and index.last_word(from, word.start) is some(owner) {
    if index.text_of(Span { start: owner.end, end: word.start }) is "'" | "’" { return owner }
  }

  word
}

// A phrase may wrap onto the next line, but not into another paragraph or the next item of a list.
// No gap has a control character but a tab or a line break, so a quote is safe to print as it is.
fn is_gap(gap: Str, kind: Gap) -> Bool {
  if kind is :in_compound { return gap is "-" | "‐" | "‑" | "–" | "/" }
  if gap == " " { return true }

  (this_line, some(next_line)) = gap.cut('\n') else return is_all_filler(gap, kind)
  is_bullet = layout.starts_with_bullet(next_line.trim_start())
  is_all_filler(this_line.trim_suffix("\r"), kind)
    and is_all_filler(next_line, :beside_parenthesis)
    and not is_bullet
}

fn is_all_filler(gap: Str, kind: Gap) -> Bool {
  for char in gap.chars {
    match char {
      ' ' | '\t' | '\u{a0}' | '\u{202f}' | '*' | '_' | '"' | '\'' | '‘' | '’' | '“' | '”' => {}
      '-' | '‐' | '‑' | '–' | '/' | ',' if kind is :in_phrase => {}
      else => return false
    }
  }

  true
}
