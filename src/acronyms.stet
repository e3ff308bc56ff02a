// Decides which words are acronyms, and finds their uses.
import ./index { Index, Span }

// A longer word, such as a gene sequence, isn't an acronym.
pub const max_name_bytes = 32

// Returns the acronym that a word stands for, without the s of a plural. An acronym has at least
// two capitals, and no more lower-case letters than capitals.
pub fn name_of(index: Index, word: Span) -> Str? {
  capitals = index.capitals.count(word.start, word.end)
  if capitals < 2 { return none }

  name = Span { start: word.start, end: word.end - Int(is_plural(index, word)) }
  if name.end - name.start > max_name_bytes { return none }
  if index.lower_case.count(name.start, name.end) > capitals { return none }
  index.text_of(name)
}

pub inline fn is_plural(index: Index, word: Span) -> Bool {
  before = index.text[word.end - 2]
  (index.text[word.end - 1] == 's') & ((before -% 'A' < 26) | (before -% '0' < 10))
}

// Calls `visit` with the name and position of each acronym in a span, in order. The span has to
// start and end between words.
pub inline fn each_use(index: Index, span: Span, visit: fn(Str, Size)) {
  var from = span.start
  loop {
    end = index.candidate_ends.find(from, span.end + 1)
    if end > span.end { break }

    word = index.word_to(end)
    if name_of(index, word) is some(name) { visit(name, word.start) }
    from = end + 1
    if from > span.end { break }
  }
}
