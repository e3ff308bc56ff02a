// Builds texts for the generated tests, out of pieces that sit on the edges of the scanner's rules.

pub table Piece  | text: Str {
  capital        | "A"
  capitals       | "AZ"
  lower          | "az"
  plural         | "s"
  digits         | "09"
  ampersand      | "&"
  space          | " "
  newline        | "\n"
  open           | "("
  close          | ")"
  near_misses    | "@[`\{/:'*"
  wide_capital   | "É"
  wide_lower     | "é"
  accent         | "\u{301}"
  curly_quote    | "’"
  emoji          | "\u{26a0}\u{fe0f}"
  no_case        | "中"
  widest_capital | "\u{10400}"
  long_word      | "ABCDEFGHIJKLMNOPQRSTUVWXYZABCD"
  long_gap       | "                                                                      "
}

// Moves the pieces to any place in a block.
pub type Indent = Int where 0 <= it <= 64

pub fn text_of(indent: Indent, pieces: [Piece]) -> Text {
  " ".repeat(indent) + pieces.map(piece => piece.text).join("")
}
