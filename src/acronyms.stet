// Decides which words are acronyms, and finds their uses.
import ./index { Index, Span }
import ./phrases

// A longer word, such as a gene sequence, isn't an acronym.
pub const max_name_bytes = 32

pub spec fn is_word(index: Index, word: Span) -> Bool {
  word.start + 2 <= word.end <= index.text.size
}

// A word without the s of a plural.
pub spec fn singular(index: Index, word: Span) -> [u8] {
  require is_word(index, word)

  text = index.text[word.start..word.end]
  has_plural_s = text[text.size - 1] == 's' and text[text.size - 2] is 'A'..='Z' | '0'..='9'
  if has_plural_s { text[..text.size - 1] } else { text }
}

pub spec fn is_name_of(name: [u8], index: Index, word: Span) -> Bool {
  is_word(index, word) and name == singular(index, word)
}

// Returns the acronym that a word stands for, without the s of a plural. An acronym has at least
// two capitals, and no more lower-case letters than capitals.
pub fn name_of(index: Index, word: Span) -> Str? {
  claim if result is some(name) and is_word(index, word) { name == singular(index, word) }

  capitals = index.capitals.count(word.start, word.end)
  if capitals < 2 { return none }

  name = Span { start: word.start, end: word.end - Int(is_plural(index, word)) }
  if name.end - name.start > max_name_bytes { return none }
  if index.lower_case.count(name.start, name.end) > capitals { return none }
  index.text_of(name)
}

pub inline fn is_plural(index: Index, word: Span) -> Bool {
  before = index.text[word.end - 2]
  (index.text[word.end - 1] == 's') & ((before -% 'A' < 26) | (before -% '0' < 10))
}

// As in "Phase II" and "Aim III".
pub fn is_roman_numeral(name: Str) -> Bool {
  name is "II" | "III" | "IV" | "VI" | "VII" | "VIII" | "IX" | "XI" | "XII"
}

// Whether a word is a numeral that a hyphen joins to the end of an acronym, as in BDI-II. It counts
// as a use, but a definition or the list of terms takes it for a number. A range such as II-IV has
// no acronym.
pub inline fn is_version(index: Index, word: Span) -> Bool {
  if index.text[word.start] is not ('I' | 'V' | 'X') { return false }  // This is only for speed.

  numeral = index.text_of(word).trim_suffix("s")
  (is_roman_numeral(numeral) or numeral is "V" | "X")
    and index.text.get(word.start - 1) != '/'
    and phrases.last_word(index, 0, word.start, :in_compound) is some(before)
    and name_of(index, before) is some(name)
    and not is_roman_numeral(name)
}

// Returns the acronym that a part of a compound stands for, or none if it's an ordinary part, as a
// version is.
pub inline fn name_of_part(index: Index, part: Span) -> Str? {
  if is_version(index, part) { none } else { name_of(index, part) }
}

// Calls `visit` with the name and position of each acronym in a span, in order. The span has to
// start and end between words.
pub inline fn each_use(index: Index, span: Span, visit: fn(Str, Size)) {
  var from = span.start
  loop {
    end = index.candidate_ends.find(from, span.end + 1)
    if end > span.end { break }

    word = index.word_to(end)
    if name_of(index, word) is some(name) { visit(name, word.start) }
    from = end + 1
    if from > span.end { break }
  }
}
