// Matches an acronym's letters to words, from the last word back to the first.
//
// Each word supplies its initial, and may supply later letters too, as in "deoxyribonucleic acid".
// A small word supplies its initial or is skipped. All the ways to do that are tried at once, with
// one bit for each number of letters that could still be unmatched.
import unicode
import ./acronyms { max_name_bytes }

pub type Matcher {
  letters: [Char; max_name_bytes],
  size: Int where 0 <= it <= max_name_bytes,
  unmatched: u64,  // Bit n is set if the words so far can supply all but the first n letters.
  has_started: Bool = false,
}

pub fn Matcher.new(name: Str) -> Matcher {
  require name.size <= max_name_bytes

  var letters = [Char(0); max_name_bytes], size = 0
  for char in name.chars {
    if char == '&' { continue }  // The "and" that it stands for is skipped as a small word.
    letters[size] = lower(char)
    size += 1
  }

  Matcher { letters, size, unmatched: u64(1) << size }
}

// Takes the word before those that it has seen. Returns whether the words now spell the acronym.
pub fn Matcher.prepend(edit self, word: Str) -> Bool {
  // A definition doesn't end with a skipped word.
  can_skip = replace(edit @has_started, true) and is_small_word(word)

  var unmatched = @unmatched, end = word.size
  loop {
    var start = end - 1
    while word[start] is 0x80..=0xbf { start -= 1 }
    (char, _) = word.bytes.decode_char(start) else panic("a Str is valid UTF-8")
    advanced = (unmatched & @places_of(lower(char))) >> 1
    if start == 0 {
      @unmatched = (advanced & ~1) | (if can_skip { @unmatched } else { 0 })
      return (advanced & 1) == 1
    }

    if not can_skip { unmatched |= advanced }
    end = start
  }
}

// Whether no earlier words could lead to a match.
pub fn Matcher.is_finished(self) -> Bool { @unmatched == 0 }

// Bit n is set if the acronym's nth letter, counting from 1, is this one.
inline fn Matcher.places_of(self, char: Char) -> u64 {
  var places: u64 = 0
  for k in 0..@size { places |= u64(Int(@letters[k] == char)) << (k + 1) }
  places
}

inline fn lower(char: Char) -> Char {
  if Int(char) < 0x80 { char.lower_ascii() } else { unicode.fold_char(char) }
}

const small_words: [Str] = [
  "&", "a", "an", "and", "as", "at", "by", "for", "from", "in", "into", "of", "on", "or", "per",
  "the", "to", "via", "with", "de", "des", "du", "et", "la",
]

pub fn is_small_word(word: Str) -> Bool {
  word.size <= 4 and small_words.any(small => word.equals_no_case_ascii(small))
}
