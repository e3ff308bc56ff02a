// Decides which words are acronyms, and finds their uses.
//
// There are two things to ask of a word. `name_of` says which acronym it uses, which is what's
// counted, and what a long form may contain. `role_of` says what can be defined there, and is for
// the acronym's side of a definition or of a line in the list of terms. They differ for a version.
import ./index { Index, Span }
import ./phrases

// A longer word, such as a gene sequence, isn't an acronym.
pub const max_name_bytes = 32

pub spec fn is_word(index: Index, word: Span) -> Bool {
  word.start + 2 <= word.end <= index.text.size
}

// A word without the s of a plural.
pub spec fn singular(index: Index, word: Span) -> [u8] {
  require is_word(index, word)

  text = index.text[word.start..word.end]
  has_plural_s = text[text.size - 1] == 's' and text[text.size - 2] is 'A'..='Z' | '0'..='9'
  if has_plural_s { text[..text.size - 1] } else { text }
}

pub spec fn is_name_of(name: [u8], index: Index, word: Span) -> Bool {
  is_word(index, word) and name == singular(index, word)
}

// Returns the acronym that a word stands for, without the s of a plural. An acronym has at least
// two capitals, and no more lower-case letters than capitals.
pub fn name_of(index: Index, word: Span) -> Str? {
  claim if result is some(name) and is_word(index, word) { name == singular(index, word) }

  capitals = index.capitals.count(word.start, word.end)
  if capitals < 2 { return none }

  name = Span { start: word.start, end: word.end - Int(is_plural(index, word)) }
  if name.end - name.start > max_name_bytes { return none }
  if index.lower_case.count(name.start, name.end) > capitals { return none }
  index.text_of(name)
}

pub inline fn is_plural(index: Index, word: Span) -> Bool {
  before = index.text[word.end - 2]
  (index.text[word.end - 1] == 's') & ((before -% 'A' < 26) | (before -% '0' < 10))
}

// As in "Phase II" and "Aim III". V and X have just one capital, so they only matter as versions.
pub fn is_roman_numeral(name: Str) -> Bool {
  name is "II" | "III" | "IV" | "V" | "VI" | "VII" | "VIII" | "IX" | "X" | "XI" | "XII"
}

// Whether a word of a long form is a version's numeral, in any case, in the singular or the plural.
pub fn repeats_version(word: Str, numeral: Str) -> Bool {
  singular_numeral(word).equals_no_case_ascii(numeral)
}

// No numeral ends in s. `is_plural` wouldn't do here, since it sees no plural in lower case.
inline fn singular_numeral(word: Str) -> Str { word.trim_suffix("s") }

// What a part of a compound is to a definition. A version is a numeral that a hyphen joins to the
// end of an acronym, as in BDI-II. It works as a number does, so it's never defined.
pub type Role = acronym(name: Str) | version(numeral: Str) | ordinary

pub inline fn role_of(index: Index, part: Span) -> Role {
  // The first letter is only tested for speed.
  if index.text[part.start] is 'I' | 'V' | 'X' and version_of(index, part) is some(numeral) {
    return :version(numeral)
  }

  if name_of(index, part) is some(name) { :acronym(name) } else { :ordinary }
}

// A range such as II-IV has no acronym, and so no version.
inline fn version_of(index: Index, part: Span) -> Str? {
  numeral = singular_numeral(index.text_of(part))
  if not is_roman_numeral(numeral) or index.text.get(part.start - 1) == '/' { return none }

  before = try phrases.last_word(index, 0, part.start, :in_compound)
  if is_roman_numeral(try name_of(index, before)) { none } else { numeral }
}

// Calls `visit` with the name and position of each acronym in a span, in order. The span has to
// start and end between words.
pub inline fn each_use(index: Index, span: Span, visit: fn(Str, Size)) {
  var from = span.start
  loop {
    end = index.candidate_ends.find(from, span.end + 1)
    if end > span.end { break }

    word = index.word_to(end)
    if name_of(index, word) is some(name) { visit(name, word.start) }
    from = end + 1
    if from > span.end { break }
  }
}
