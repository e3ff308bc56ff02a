// Decides which definitions of an acronym mean the same. When in doubt, they don't.
import unicode
import ./index { Index, Span }

// Returns a definition's words in lower case, with a space between them and "and" for "&".
pub fn wording_of(index: Index, quote: Span) -> Text {
  var wording = "", at = quote.start
  while index.first_word(at, quote.end) is some(word) {
    if at > quote.start { wording.push(' ') }
    text = index.text_of(word)
    wording.add(if text == "&" { "and" } else { text })
    at = word.end
  }

  if wording.is_ascii() { wording.lower_ascii() } else { unicode.fold_simple(unicode.nfc(wording)) }
}

// Whether two wordings are the same, or the first is the plural of the second.
pub spec fn reduces_to(wording: [u8], singular: [u8]) -> Bool {
  opaque

  wording == singular or is_plural_of(wording, singular)
}

spec fn is_plural_of(wording: [u8], other: [u8]) -> Bool {
  any end in 0..=wording.size {
    is_end_of_head(wording, end)
      and any ending in endings { differ_at(wording, other, end, ending.0, ending.1) }
  }
}

// A wording's head is the word just before its first "of", or its last word if there's no such
// word.
spec fn is_end_of_head(wording: [u8], end: Int) -> Bool {
  if end == wording.size {
    has_of_at(wording, 0) or every at in 0..end { not has_of_at(wording, at) }
  } else {
    has_of_at(wording, end + 1) and every at in 0..=end { not has_of_at(wording, at) }
  }
}

spec fn has_of_at(wording: [u8], at: Int) -> Bool {
  0 <= at <= wording.size - 2
    and (at == 0 or wording[at - 1] == ' ')
    and wording[at] == 'o'
    and wording[at + 1] == 'f'
    and (at + 2 == wording.size or wording[at + 2] == ' ')
}

// Whether the only difference is the ending of the word that ends at `end`.
spec fn differ_at(wording: [u8], other: [u8], end: Int, plural: [u8], singular: [u8]) -> Bool {
  plural.size <= end <= wording.size
    and (end == wording.size or wording[end] == ' ')
    and wording[end - plural.size..end] == plural
    and other == wording[..end - plural.size] + singular + wording[end..]
}

// Returns the wording that stands for this one's meaning: its singular, if that's also `known`, and
// otherwise itself. A plural follows just one wording, and by just one step, so "bases" can't tie
// "base" to "basis", nor "corps" tie "corpses" to "corp".
pub fn meaning_of(wording: Str, known: Set<Text>) -> Text {
  claim reduces_to(wording, result)
  claim result == wording or known.has(result)

  singulars_of(wording).first_where(singular => known.has(singular)) else wording
}

// Whether two wordings are the same, or one is the plural of the other.
pub fn agree(a: Str, b: Str) -> Bool {
  claim if result { reduces_to(a, b) or reduces_to(b, a) }

  a == b or singulars_of(a).has(b) or singulars_of(b).has(a)
}

// Returns a wording, and each that it may be the plural of.
pub fn reductions_of(wording: Str) -> List<Text> { ["{wording}"] + singulars_of(wording) }

// Each plural ending, with its singular.
const endings: [(Str, Str)] = [
  ("s", ""),
  ("ses", "s"),
  ("xes", "x"),
  ("ches", "ch"),
  ("shes", "sh"),
  ("ies", "y"),
  ("ses", "sis"),
]

// Returns each way to make a wording's head singular.
pub fn singulars_of(wording: Str) -> List<Text> {
  claim every other in result { is_plural_of(wording, other) }

  end = end_of_head(wording)
  var singulars = List<Text>()
  for (plural, singular) in endings {
    if wording[..end].ends_with(plural) and not wording[..end].ends_with("ss") {
      singulars.push("{wording[..end - plural.size]}{singular}{wording[end..]}")
    }
  }

  singulars
}

fn end_of_head(wording: Str) -> Size {
  claim result <= wording.size and is_end_of_head(wording, result)

  at = " {wording} ".find_bytes(" of ") else return wording.size
  if at == 0 { wording.size } else { at - 1 }
}
