// Decides which definitions of an acronym mean the same. When in doubt, they don't.
import unicode
import ./index { Index, Span }

// Returns a definition's words in lower case, with a space between them and "and" for "&".
pub fn wording_of(index: Index, quote: Span) -> Text {
  var wording = "", at = quote.start
  while index.first_word(at, quote.end) is some(word) {
    if at > quote.start { wording.push(' ') }
    text = index.text_of(word)
    wording.add(if text == "&" { "and" } else { text })
    at = word.end
  }

  if wording.is_ascii() { wording.lower_ascii() } else { unicode.fold_simple(unicode.nfc(wording)) }
}

// Whether one wording becomes the other if none or more of its words lose a plural ending.
pub spec fn reduces_to(wording: [u8], singular: [u8]) -> Bool {
  opaque

  any steps: Steps { steps.lead(wording, singular) }
}

spec data Steps { wordings: List<List<u8>> }

spec fn Steps.lead(self, first: [u8], last: [u8]) -> Bool {
  @wordings.size > 0
    and @wordings[0] == first
    and @wordings[@wordings.size - 1] == last
    and every k in 1..@wordings.size { has_one_plural_more(@wordings[k - 1], @wordings[k]) }
}

spec fn has_one_plural_more(wording: [u8], other: [u8]) -> Bool {
  any end in 0..=wording.size {
    any ending in endings { differ_at(wording, other, end, ending.0, ending.1) }
  }
}

// Whether the only difference is the ending of the word that ends at `end`.
spec fn differ_at(wording: [u8], other: [u8], end: Int, plural: [u8], singular: [u8]) -> Bool {
  plural.size <= end <= wording.size
    and (end == wording.size or wording[end] == ' ')
    and wording[end - plural.size..end] == plural
    and other == wording[..end - plural.size] + singular + wording[end..]
}

// Returns the wording that stands for this one's meaning: its singular, if that's also `known`, and
// otherwise itself. Only a plural ever follows another wording, and it follows just one, so "bases"
// can't tie "base" to "basis".
pub fn meaning_of(wording: Str, known: Set<Text>) -> Text {
  claim reduces_to(wording, result)
  claim result == wording or known.has(result)

  var meaning: Text = wording
  spec var steps = Steps { wordings: [wording.bytes] }
  while singulars_of(meaning).first_where(singular => known.has(singular)) is some(singular) {
    invariant steps.lead(wording, meaning) and (meaning == wording or known.has(meaning))

    spec steps = Steps { wordings: steps.wordings + [singular.bytes] }
    meaning = singular
  }

  meaning
}

// Each plural ending, with its singular. None leads back to an earlier word, so `meaning_of` ends.
const endings: [(Str, Str)] = [
  ("s", ""),
  ("ses", "s"),
  ("xes", "x"),
  ("ches", "ch"),
  ("shes", "sh"),
  ("ies", "y"),
  ("ses", "sis"),
]

// Returns each way to make one word of a wording singular.
fn singulars_of(wording: Str) -> List<Text> {
  claim every other in result { has_one_plural_more(wording, other) }

  var singulars = List<Text>(), start: Size = 0
  while start <= wording.size {
    invariant every other in singulars { has_one_plural_more(wording, other) }

    end = start + wording.bytes[start..].find_or_end(' ')
    word = wording.bytes[start..end]
    for (plural, singular) in endings {
      if word.ends_with(plural) and not word.ends_with("ss") {
        other = "{wording[..end - plural.size]}{singular}{wording[end..]}"
        singulars.push(other)
      }
    }

    start = end + 1
  }

  singulars
}
