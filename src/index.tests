import ./samples { Indent, Piece }

// What the masks should say of one byte.
data Facts {
  in_word: Bool,
  starts_word: Bool,
  is_capital: Bool,
  is_lower: Bool,
  is_parenthesis: Bool,
  is_newline: Bool,
  position: Position?,  // if it starts a character
}

fn plain_facts(text: Str) -> List<Facts> {
  var facts = List<Facts>(), was_in_word = false
  var position = Position { line: 1, column: 1 }
  for char in text.chars {
    category = unicode.category(char)
    in_word = char is '0'..='9' | '&' | '\u{300}'..='\u{36f}'
      or category is :uppercase_letter | :lowercase_letter
    for k in 0..char.utf8_size() {
      facts.push(Facts {
        in_word,
        starts_word: k == 0 and in_word and not was_in_word,
        is_capital: k == 0 and category is :uppercase_letter,
        is_lower: k == 0 and category is :lowercase_letter,
        is_parenthesis: char is '(' | ')',
        is_newline: char == '\n',
        position: if k == 0 { position } else { none },
      })
    }

    was_in_word = in_word
    position.column += 1
    if char == '\n' { position = Position { line: position.line + 1, column: 1 } }
  }

  facts
}

fn indexed_facts(text: Str) -> List<Facts> {
  index = Index(text)
  List.filled_by(text.size, at => {
    block = index.blocks[at / 64]
    bit = u64(1) << (at % 64)
    Facts {
      in_word: (block.words & bit) != 0,
      starts_word: (block.word_starts & bit) != 0,
      is_capital: (block.capitals & bit) != 0,
      is_lower: (block.lower_case & bit) != 0,
      is_parenthesis: (block.parentheses & bit) != 0,
      is_newline: (block.newlines & bit) != 0,
      position: if (block.char_starts & bit) != 0 { index.position_of(at) } else { none },
    }
  })
}

test "the masks match a plain scan" (indent: Indent, pieces: List<Piece>) {
  text = samples.text_of(indent, pieces)
  expect indexed_facts(text) == plain_facts(text)
}

test "every piece is classified across the end of a block" {
  text = samples.text_of(each(58..=64), [each(Piece.all), each(Piece.capital, Piece.space)])
  expect indexed_facts(text) == plain_facts(text)
}

test "every ASCII byte is classified" {
  text = List.filled_by(128, code => u8(code)).utf8_lossy()
  expect indexed_facts(text) == plain_facts(text)
}

test "searches and counts match plain ones" (indent: Indent, pieces: List<Piece>, a: u16, b: u16) {
  text = samples.text_of(indent, pieces)
  to = Int(a) % (text.size + 1)
  from = Int(b) % (to + 1)
  index = Index(text)
  facts = plain_facts(text)
  expect index.find(from, to, block => block.capitals)
    == from + (facts[from..to].find_where(byte => byte.is_capital) else to - from)
  expect index.find_last(from, to, block => block.capitals)
    == facts[from..to].find_last_where(byte => byte.is_capital).map(at => from + at)
  expect index.count(Span { start: from, end: to }, block => block.capitals)
    == facts[from..to].count(byte => byte.is_capital)
}

test "the lists of positions match plain ones" (indent: Indent, pieces: List<Piece>) {
  text = samples.text_of(indent, pieces).repeat(each(1, 40))
  var capitals = List<Size>(), ends = List<Size>(), is_candidate = false
  for at, byte in plain_facts(text + " ") {
    if byte.is_capital { capitals.push(at) }
    if is_candidate and not byte.in_word { ends.push(at) }
    is_candidate = byte.in_word and (is_candidate or (byte.is_capital and not byte.starts_word))
  }

  index = Index(text)
  expect index.positions(block => block.capitals) == capitals
  expect index.positions(block => block.candidate_ends) == ends
}

test "only UTF-8 is indexed, wherever a bad byte falls in a block" {
  set_time_limit(120s)
  edges: [u8] = ['a', 0x80, 0xbf, 0xc0, 0xc3, 0xe2, 0xed, 0xf0, 0xf5]
  var text = List.filled(each(0, 60, 61, 62, 63, 64), u8(' '))
  text.extend([each(edges), each(edges), each(edges)])
  for ending in ["", "a", "’"] {
    whole = concat([text, ending])
    expect (Index.of_bytes(whole) is none) == (whole.utf8() is none)
  }
}

test "only UTF-8 is indexed, whichever byte is changed" (pieces: List<Piece>, at: u16, byte: u8) {
  var text = samples.text_of(1, pieces).into_bytes()
  text[Int(at) % text.size] = byte
  expect (Index.of_bytes(text) is none) == (text.utf8() is none)
}

test "words are found in both directions" {
  index = Index("“R&D” café")
  expect index.text_of(try index.first_word(0, 5)) == "R&D"
  expect index.text_of(try index.last_word(0, index.text.size)) == "café"
  expect index.first_word(0, 3) is none and index.last_word(0, 3) is none
}
