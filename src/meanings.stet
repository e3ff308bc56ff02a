// Decides which definitions of an acronym mean the same. When in doubt, they don't.
import unicode
import ./index { Index, Span }

// Returns a definition's words in lower case, with a space between them and "and" for "&".
pub fn wording_of(index: Index, quote: Span) -> Text {
  var wording = "", at = quote.start
  while index.first_word(at, quote.end) is some(word) {
    if at > quote.start { wording.push(' ') }
    text = index.text_of(word)
    wording.add(if text == "&" { "and" } else { text })
    at = word.end
  }

  if wording.is_ascii() { wording.lower_ascii() } else { unicode.fold_simple(unicode.nfc(wording)) }
}

// Returns the wording that stands for this one's meaning: its singular, if that's also `known`, and
// otherwise itself. Only a plural ever follows another wording, and it follows just one, so "bases"
// can't tie "base" to "basis".
pub fn meaning_of(wording: Str, known: Set<Text>) -> Text {
  var meaning: Text = wording
  while singulars_of(meaning).first_where(singular => known.has(singular)) is some(singular) {
    meaning = singular
  }

  meaning
}

// Each plural ending, with its singular. None leads back to an earlier word, so `meaning_of` ends.
const endings: [(Str, Str)] = [
  ("s", ""),
  ("ses", "s"),
  ("xes", "x"),
  ("ches", "ch"),
  ("shes", "sh"),
  ("ies", "y"),
  ("ses", "sis"),
]

// Returns each way to make one word of a wording singular.
fn singulars_of(wording: Str) -> List<Text> {
  var singulars = List<Text>(), end = 0
  for word in wording.split(' ') {
    end += word.size
    for (plural, singular) in endings {
      if word.ends_with(plural) and not word.ends_with("ss") {
        singulars.push("{wording[..end - plural.size]}{singular}{wording[end..]}")
      }
    }

    end += 1
  }

  singulars
}
