type Piece = text(Text) | snippet(Text, u8) | number(Size) | small_number(u16)

test "a page has just the text that was added" (pieces: List<Piece>, expected_size: u8) {
  var page = Page(expected_size), snippets = Snippets(), expected = ""
  for piece in pieces {
    match piece {
      :text(text) => page.add(text)
      :snippet(text, count) => {
        snippet = snippets.add(text.repeat(count))
        page.add_snippet(snippets, snippet)
      }
      :number(number) => page.add_number(number)
      :small_number(number) => page.add_number(number)
    }

    expected.add(match piece {
      :text(text) => text
      :snippet(text, count) => text.repeat(count)
      :number(number) => "{number}"
      :small_number(number) => "{number}"
    })
  }

  expect page.bytes == expected.bytes
}

test "numbers are written in full on both sides of each power of ten" {
  number = 10.pow(each(0..=6)) - each(0, 1)
  var page = Page(0)
  page.add_number(number)
  expect page.bytes == "{number}".bytes
}

test "every number in the table of small ones is right" {
  var page = Page(0), expected = ""
  for number in 0..=small_numbers.size {
    page.add_number(number)
    expected.add("{number}")
  }

  expect page.bytes == expected.bytes
}
