// Walks backward over the words of a phrase, and stops at punctuation that would end it.
import ./index { Index, Span }
import ./lines

// What may stand between two words.
pub type Gap =
  | beside_parenthesis  // spaces, quotation marks and emphasis
  | in_phrase           // those, or hyphens, slashes and commas
  | in_compound         // just a hyphen or a slash, as in RT-PCR

// Returns the last word in `from..to`, if only a gap of this kind follows it. The 's of a
// possessive is passed over.
pub fn last_word(index: Index, from: Size, to: Size, kind: Gap) -> Span? {
  word = try index.last_word(from, to)
  if not is_gap_after(index, word, index.text_of(Span { start: word.end, end: to }), kind) {
    return none
  }

  owner_of(index, from, word) else word
}

// Returns the word before this one, if this is the s of its possessive.
pub inline fn owner_of(index: Index, from: Size, word: Span) -> Span? {
  if index.bytes_of(word) != "s" { return none }
  owner = try index.last_word(from, word.start)
  if index.text_of(Span { start: owner.end, end: word.start }) is "'" | "’" { owner } else { none }
}

// Whether there's only a gap of this kind from a word to `to`, apart from any of these `stops`.
pub fn is_followed_by(index: Index, word: Span, to: Size, kind: Gap, stops: [u8]) -> Bool {
  gap = index.text_of(Span { start: word.end, end: to })
  if stops.is_empty() { return is_gap_after(index, word, gap, kind) }

  var rest = "{gap}"
  for stop in stops {
    if rest.bytes.find(stop) is some(at) { rest = "{rest[..at]}{rest[at + 1..]}" }
  }

  is_gap_after(index, word, rest, kind)
}

// Whether `from..to` has only spaces, quotation marks and emphasis. It may wrap, but not out of a
// heading.
pub fn is_spacing(index: Index, from: Size, to: Size) -> Bool {
  gap = index.text_of(Span { start: from, end: to })
  is_gap(gap, :beside_parenthesis) and not leaves_heading(index, from, gap)
}

inline fn is_gap_after(index: Index, word: Span, gap: Str, kind: Gap) -> Bool {
  if kind is not :in_phrase { return is_gap(gap, kind) }

  // As in U.S. Geological Survey.
  is_initial = index.bytes_of(word) is ['A'..='Z']
  is_gap(if is_initial { gap.trim_prefix(".") } else { gap }, kind)
    and not leaves_heading(index, word.end, gap)
}

// The end of a # heading ends a phrase, as a full stop does, so a search stops there with the words
// that it has. Below "## Treatment", that leaves "Tetrodotoxin (TTX)" its one word. It's the
// barrier in layout.stet that rules out crossing a heading, but that alone would leave TTX
// undefined.
inline fn leaves_heading(index: Index, start: Size, gap: Str) -> Bool {
  gap.has('\n') and lines.is_in_hash_heading(index, start)
}

// A phrase may wrap onto the next line, but not into another paragraph or the next item of a list.
// No gap has a control character but a tab or a line break, so a quote is safe to print as it is.
fn is_gap(gap: Str, kind: Gap) -> Bool {
  if kind is :in_compound { return gap is "-" | "‐" | "‑" | "–" | "/" }
  if gap == " " { return true }

  (this_line, some(next_line)) = gap.cut('\n') else return is_all_filler(gap, kind)
  is_bullet = lines.starts_with_bullet(next_line.trim_start())
  is_all_filler(this_line.trim_suffix("\r"), kind)
    and is_all_filler(next_line, :beside_parenthesis)
    and not is_bullet
}

fn is_all_filler(gap: Str, kind: Gap) -> Bool {
  for char in gap.chars {
    match char {
      ' ' | '\t' | '\u{a0}' | '\u{202f}' | '*' | '_' | '"' | '\'' | '‘' | '’' | '“' | '”' => {}
      '-' | '‐' | '‑' | '–' | '/' | ',' if kind is :in_phrase => {}
      else => return false
    }
  }

  true
}
