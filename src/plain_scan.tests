// The plain scan that the fast code has to match. It reads one character at a time, and shares no
// code with the program.
import unicode

pub data Use { name: Text, at: Int, line: Int, column: Int }

fn is_word_char(char: Char) -> Bool {
  unicode.category(char) is :uppercase_letter | :lowercase_letter
    or char is '0'..='9' | '&' | '\u{300}'..='\u{36f}'
}

fn acronym_in(word: Str) -> Text? {
  var chars = word.char_list()
  if chars.size >= 2 and chars.last() == 's' and chars[chars.size - 2] is 'A'..='Z' | '0'..='9' {
    _ = chars.pop()
  }

  name = chars.map(char => "{char}").join("")
  capitals = chars.count(char => unicode.category(char) is :uppercase_letter)
  lower = chars.count(char => unicode.category(char) is :lowercase_letter)
  if capitals >= 2 and lower <= capitals and name.size <= 32 { name } else { none }
}

pub fn uses_in(text: Str) -> List<Use> {
  var found = List<Use>(), word = "", at = 0, line = 1, column = 1
  for char in "{text} ".chars {
    if is_word_char(char) {
      word.push_char(char)
    } else {
      if acronym_in(word) is some(name) {
        found.push(Use { name, at: at - word.size, line, column: column - word.char_count() })
      }

      word.clear()
    }

    at += char.utf8_size()
    (line, column) = if char == '\n' { (line + 1, 1) } else { (line, column + 1) }
  }

  found
}
