// Decides which words are acronyms, and finds their uses.
import ./index { Index, Span }

// A longer word, such as a gene sequence, isn't an acronym.
pub const max_name_bytes = 32

// Returns the acronym that a word stands for, without the s of a plural. An acronym has at least
// two capitals, and no more lower-case letters than capitals.
pub fn name_of(index: Index, word: Span) -> Str? {
  capitals = index.count(word, block => block.capitals)
  if capitals < 2 { return none }

  is_plural = index.text[word.end - 1] == 's' and index.text[word.end - 2] is 'A'..='Z' | '0'..='9'
  name = Span { start: word.start, end: word.end - Int(is_plural) }
  if name.end - name.start > max_name_bytes { return none }
  if index.count(name, block => block.lower_case) > capitals { return none }
  index.text_of(name)
}

// Calls `visit` with the name and position of each acronym in a span, in order. The span has to
// start and end between words.
pub inline fn each_use(index: Index, span: Span, visit: fn(Str, Size)) {
  var from = span.start
  loop {
    // Every acronym has a capital that doesn't start its word, and few other words do.
    inner_capital = index.find(from, span.end, block => block.capitals & ~block.word_starts)
    if inner_capital == span.end { break }

    word = index.last_word(from, inner_capital) else panic("a capital is part of a word")
    if name_of(index, word) is some(name) { visit(name, word.start) }
    from = word.end
  }
}
