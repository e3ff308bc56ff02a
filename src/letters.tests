fn spells(name: Str, phrase: Str) -> Bool {
  var matcher = Matcher(name), is_match = false
  for word in reverse phrase.words().list() { is_match = matcher.prepend(word) }
  is_match
}

expect spells("NSF", "National Science Foundation")
expect spells("NIH", "National Institutes of Health")
expect spells("DOE", "Department of Energy") and spells("DoE", "Department Of Energy")
expect spells("M&E", "monitoring and evaluation") and spells("M&E", "monitoring & evaluation")
expect spells("DNA", "deoxyribonucleic acid") and spells("mRNA", "messenger RNA")
expect spells("T2D", "type 2 diabetes")
expect spells("ÉTS", "école de technologie supérieure")
expect spells("A".repeat(32), "a ".repeat(32))
expect not spells("NSF", "Science Foundation")
expect not spells("NSF", "Science National Foundation")
expect not spells("NSF", "National Big Science Foundation")
expect not spells("NSF", "the National Science Foundation")
expect not spells("NSF", "National Science Foundation for")
expect not spells("NSF", "transfer")

// Tries every way to share out the letters, from the front.
fn plainly_spells(letters: Str, words: [Str], is_first: Bool) -> Bool {
  word = words.first() else return letters.is_empty()
  if words.size > 1 and word is "a" | "an" | "by" {
    if not is_first and plainly_spells(letters, words[1..], false) { return true }
    return letters.starts_with(word[..1]) and plainly_spells(letters[1..], words[1..], false)
  }

  if not letters.starts_with(word[..1]) { return false }
  var rest = letters[1..]
  for byte in word[1..].bytes {
    if plainly_spells(rest, words[1..], false) { return true }
    if rest.get(0) == byte { rest = rest[1..] }
  }

  plainly_spells(rest, words[1..], false)
}

test "every short case agrees with trying each way in turn" {
  set_time_limit(120s)
  vocabulary = ["a", "an", "by", "ban", "nab", "anna"]
  var phrases: List<Text> = vocabulary.map(word => "{word}")
  for _ in 0..2 {
    phrases = phrases + phrases.flat_map(phrase => vocabulary.map(word => "{phrase} {word}"))
  }

  name = each("a", "b", "n") + each("a", "b", "n") + each("", "a", "b", "n") + each("", "a", "n")
  for phrase in phrases {
    expect spells(name.upper_ascii(), phrase) == plainly_spells(name, phrase.words().list(), true)
  }
}
