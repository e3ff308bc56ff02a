import ./samples { Indent, Piece }

// What the masks should say of one byte.
data Facts {
  in_word: Bool,
  starts_word: Bool,
  is_capital: Bool,
  is_lower: Bool,
  is_parenthesis: Bool,
  is_newline: Bool,
  position: Position?,  // if it starts a character
}

fn plain_facts(text: Str) -> List<Facts> {
  var facts = List<Facts>(), was_in_word = false
  var position = Position { line: 1, column: 1 }
  for char in text.chars {
    category = unicode.category(char)
    in_word = char is '0'..='9' | '&' | '\u{300}'..='\u{36f}'
      or category is :uppercase_letter | :lowercase_letter
    for k in 0..char.utf8_size() {
      facts.push(Facts {
        in_word,
        starts_word: k == 0 and in_word and not was_in_word,
        is_capital: k == 0 and category is :uppercase_letter,
        is_lower: k == 0 and category is :lowercase_letter,
        is_parenthesis: char is '(' | ')',
        is_newline: char == '\n',
        position: if k == 0 { position } else { none },
      })
    }

    was_in_word = in_word
    position.column += 1
    if char == '\n' { position = Position { line: position.line + 1, column: 1 } }
  }

  facts
}

// An index that has held a longer text, with every kind of bit.
fn reused(text: Str) -> Index {
  var index = Index("(AÉb)\n".repeat(text.size / 7 + 20))
  expect index.load(copy text.bytes)
  index
}

fn is_indexed(text: [u8]) -> Bool {
  var index = Index("")
  index.load(text)
}

fn indexed_facts(text: Str) -> List<Facts> {
  index = reused(text)
  List.filled_by(text.size, at => {
    Facts {
      in_word: index.words.has(at),
      starts_word: index.word_starts.has(at),
      is_capital: index.capitals.has(at),
      is_lower: index.lower_case.has(at),
      is_parenthesis: index.parentheses.has(at),
      is_newline: index.newlines.has(at),
      position: if index.continuations.has(at) { none } else { index.position_of(at) },
    }
  })
}

test "the masks match a plain scan" (indent: Indent, pieces: List<Piece>) {
  text = samples.text_of(indent, pieces)
  expect indexed_facts(text) == plain_facts(text)
}

test "every piece is classified across the end of a block" {
  text = samples.text_of(each(58..=64), [each(Piece.all), each(Piece.capital, Piece.space)])
  expect indexed_facts(text) == plain_facts(text)
}

test "every ASCII byte is classified" {
  text = List.filled_by(128, code => u8(code)).utf8_lossy()
  expect indexed_facts(text) == plain_facts(text)
}

test "searches and counts match plain ones" (indent: Indent, pieces: List<Piece>, a: u16, b: u16) {
  text = samples.text_of(indent, pieces)
  to = Int(a) % (text.size + 1)
  from = Int(b) % (to + 1)
  index = Index(text)
  facts = plain_facts(text)
  expect index.capitals.find(from, to)
    == from + (facts[from..to].find_where(byte => byte.is_capital) else to - from)
  expect index.capitals.find_last(from, to)
    == facts[from..to].find_last_where(byte => byte.is_capital).map(at => from + at)
  expect index.capitals.count(from, to) == facts[from..to].count(byte => byte.is_capital)
}

test "the lists of positions match plain ones" (indent: Indent, pieces: List<Piece>) {
  text = samples.text_of(indent, pieces).repeat(each(1, 40))
  var capitals = List<Size>(), ends = List<Size>(), is_candidate = false
  for at, byte in plain_facts(text + " ") {
    if byte.is_capital { capitals.push(at) }
    if is_candidate and not byte.in_word { ends.push(at) }
    is_candidate = byte.in_word and (is_candidate or (byte.is_capital and not byte.starts_word))
  }

  index = reused(text)
  var listed = List<Size>()
  index.capitals.add_positions(edit listed)
  expect listed == capitals
  expect index.parenthesis_list
    == List<Size>.filled_by(text.size, at => at).filter(at => text[at] is '(' | ')')
  expect index.line_starts
    == List<Size>.filled_by(text.size + 1, at => at).filter(at => at == 0 or text[at - 1] == '\n')

  // A word that fills a block may be left out.
  ends.retain(end => end - index.word_to(end).start < block_size or index.candidate_ends.has(end))
  expect index.candidate_end_list == ends
}

test "only UTF-8 is indexed, wherever a bad byte falls in a block" {
  set_time_limit(120s)
  edges: [u8] = ['a', 0x80, 0xbf, 0xc0, 0xc3, 0xe2, 0xed, 0xf0, 0xf5]
  var text = List.filled(each(0, 60, 61, 62, 63, 64), u8(' '))
  text.extend([each(edges), each(edges), each(edges)])
  for ending in ["", "a", "’"] {
    whole = concat([text, ending])
    expect is_indexed(whole) == (whole.utf8() is not none)
  }
}

test "only UTF-8 is indexed, whichever byte is changed" (pieces: List<Piece>, at: u16, byte: u8) {
  var text = samples.text_of(1, pieces).into_bytes()
  text[Int(at) % text.size] = byte
  expect is_indexed(text) == (text.utf8() is not none)
}

test "words are found in both directions" {
  index = Index("“R&D” café")
  expect index.text_of(try index.first_word(0, 5)) == "R&D"
  expect index.text_of(try index.last_word(0, index.text.size)) == "café"
  expect index.first_word(0, 3) is none and index.last_word(0, 3) is none
}

test "an empty draft keeps nothing of the one before" {
  index = reused("")
  expect index.parenthesis_list == [] and index.candidate_end_list == []
  expect index.line_starts == [0]
}
