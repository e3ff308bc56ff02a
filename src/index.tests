import ./samples { Indent, Piece }

// What the masks should say of one byte.
data Facts {
  in_word: Bool,
  starts_word: Bool,
  is_capital: Bool,
  is_lower: Bool,
  is_parenthesis: Bool,
  is_newline: Bool,
}

fn plain_facts(text: Str) -> List<Facts> {
  var facts = List<Facts>(), was_in_word = false
  for char in text.chars {
    category = unicode.category(char)
    in_word = char is '0'..='9' | '&' | '\u{300}'..='\u{36f}'
      or category is :uppercase_letter | :lowercase_letter
    for k in 0..char.utf8_size() {
      facts.push(Facts {
        in_word,
        starts_word: k == 0 and in_word and not was_in_word,
        is_capital: k == 0 and category is :uppercase_letter,
        is_lower: k == 0 and category is :lowercase_letter,
        is_parenthesis: char is '(' | ')',
        is_newline: char == '\n',
      })
    }

    was_in_word = in_word
  }

  facts
}

fn indexed_facts(text: Str) -> List<Facts> {
  index = Index(text)
  List.filled_by(text.size, at => {
    block = index.blocks[at / 64]
    bit = u64(1) << (at % 64)
    Facts {
      in_word: (block.words & bit) != 0,
      starts_word: (block.word_starts & bit) != 0,
      is_capital: (block.capitals & bit) != 0,
      is_lower: (block.lower_case & bit) != 0,
      is_parenthesis: (block.parentheses & bit) != 0,
      is_newline: (block.newlines & bit) != 0,
    }
  })
}

test "the masks match a plain scan" (indent: Indent, pieces: List<Piece>) {
  text = samples.text_of(indent, pieces)
  expect indexed_facts(text) == plain_facts(text)
}

test "every piece is classified across the end of a block" {
  text = samples.text_of(each(58..=64), [each(Piece.all), each(Piece.capital, Piece.space)])
  expect indexed_facts(text) == plain_facts(text)
}

test "every ASCII byte is classified" {
  text = List.filled_by(128, code => u8(code)).utf8_lossy()
  expect indexed_facts(text) == plain_facts(text)
}

test "searches and counts match plain ones" (indent: Indent, pieces: List<Piece>, a: u16, b: u16) {
  text = samples.text_of(indent, pieces)
  to = Int(a) % (text.size + 1)
  from = Int(b) % (to + 1)
  index = Index(text)
  facts = plain_facts(text)
  expect index.find(from, to, block => block.capitals)
    == from + (facts[from..to].find_where(byte => byte.is_capital) else to - from)
  expect index.find_last(from, to, block => block.capitals)
    == facts[from..to].find_last_where(byte => byte.is_capital).map(at => from + at)
  expect index.count(Span { start: from, end: to }, block => block.capitals)
    == facts[from..to].count(byte => byte.is_capital)
}

test "words are found in both directions" {
  index = Index("“R&D” café")
  expect index.text_of(try index.first_word(0, 5)) == "R&D"
  expect index.text_of(try index.last_word(0, index.text.size)) == "café"
  expect index.first_word(0, 3) is none and index.last_word(0, 3) is none
}
