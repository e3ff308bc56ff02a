// Gathers what all the cores found out about each acronym.
import ./meanings
import ./tally { Share }
import ./vocabulary { Place, Quote }

// It has more than one quote if it's defined in both the singular and the plural.
pub data Meaning { quotes: List<read Quote> }

pub data Entry {
  first: Place,
  count: Int = 0,
  is_in_prose: Bool = false,
  meanings: List<Meaning> = [],
}

pub data Glossary {
  entries: Map<Str, Entry>,

  // Words that look like acronyms, but are never defined and are only used in titles of capitals.
  title_words: List<Str>,

  // For each share, and each of its wordings, the position of that wording's meaning in its entry.
  meaning_of: List<List<Size>>,
}

// A wording of the share with the number `share`, where its own number is `number`.
data Found { wording: Str, quote: read Quote, share: Size, number: Size }

pub fn of(shares: [Share]) -> Glossary {
  var entries = Map<Str, Entry>(), definitions = Map<Str, List<Found>>()
  for share, Share { vocabulary, .. } in shares {
    for number, acronym in vocabulary.acronyms {
      name = vocabulary.name_of(number)
      edit entry = entries.get_or_insert(name, Entry { first: acronym.first })
      entry.first = min(entry.first, acronym.first)
      entry.count += acronym.count
      entry.is_in_prose = entry.is_in_prose or acronym.count > acronym.count_in_titles
    }

    for number in 0..vocabulary.wordings.size {
      key = vocabulary.wordings.key_at(number)
      found = Found { wording: key.1, quote: vocabulary.wordings.value_at(number), share, number }
      definitions.get_or_insert(vocabulary.name_of(key.0), []).push(found)
    }
  }

  var meaning_of = shares.map(share => List<Size>.filled(share.vocabulary.wordings.size, 0))
  for name, found in take definitions {
    entries[name].meanings = meanings_of(found, edit meaning_of)
  }

  entries.retain((name, entry) => entry.is_defined() or not is_roman_numeral(name))
  title_words = entries.filter_map((name, entry) => if entry.is_title_word() { name } else { none })
  entries.retain((_, entry) => not entry.is_title_word())
  Glossary { entries, title_words, meaning_of }
}

pub fn Entry.is_defined(self) -> Bool { not @meanings.is_empty() }

fn Entry.is_title_word(self) -> Bool { not @is_in_prose and not @is_defined() }

// Groups one acronym's wordings by meaning, in the order that the drafts first give them.
fn meanings_of(take all: List<Found>, edit meaning_of: [List<Size>]) -> List<Meaning> {
  from all

  all.sort_by(found => found.quote.place)
  known = Set.of(all.map(found => "{found.wording}"))
  var by_meaning = Map<Text, Meaning>(), by_wording = Map<Str, Size>()
  for found in all {
    if not by_wording.has(found.wording) {
      meaning = meanings.meaning_of(found.wording, known)
      number = by_meaning.position_or_insert(meaning, Meaning { quotes: [] })
      by_meaning.value_at(number).quotes.push(found.quote)
      by_wording[found.wording] = number
    }

    meaning_of[found.share][found.number] = by_wording[found.wording]
  }

  by_meaning.values()
}

// As in "Phase II" and "Aim III".
fn is_roman_numeral(name: Str) -> Bool {
  name is "II" | "III" | "IV" | "VI" | "VII" | "VIII" | "IX" | "XI" | "XII"
}
