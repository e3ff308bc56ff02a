// Gathers what all the sections say about each acronym.
import ./meanings
import ./tally { Position, Section }

pub data Place { file: Str, position: Position }

// The first definition that has some wording.
pub data Quote { text: Str, place: Place }

// It has more than one quote if it's defined in both the singular and the plural.
pub data Meaning { quotes: List<Quote> }

pub data Entry {
  first: Place,
  count: Int = 0,
  is_in_prose: Bool = false,
  meanings: List<Meaning> = [],

  // Each wording's position in `meanings`.
  meaning_by_wording: Map<Str, Size> = Map(),
}

pub data Glossary {
  entries: Map<Str, Entry>,

  // Words that look like acronyms, but are never defined and are only used in titles of capitals.
  title_words: List<Str>,
}

pub fn of(sections: [Section]) -> Glossary {
  var entries = Map<Str, Entry>(), quotes = Map<Str, Map<Str, Quote>>()
  for section in sections {
    for name, usage in section.usages {
      first = Place { file: section.file, position: usage.first }
      edit entry = entries.get_or_insert(name, Entry { first })
      entry.count += usage.count
      entry.is_in_prose = entry.is_in_prose or usage.is_in_prose
      for definition in usage.definitions {
        place = Place { file: section.file, position: definition.position }
        quote = Quote { text: definition.quote, place }
        _ = quotes.get_or_insert(name, Map()).get_or_insert(definition.wording, quote)
      }
    }
  }

  for name, by_wording in quotes { entries[name].add_meanings(by_wording) }

  entries.retain((name, entry) => entry.is_defined() or not is_roman_numeral(name))
  title_words = entries.filter_map((name, entry) => if entry.is_title_word() { name } else { none })
  entries.retain((_, entry) => not entry.is_title_word())
  Glossary { entries, title_words }
}

pub fn Entry.is_defined(self) -> Bool { not @meanings.is_empty() }

fn Entry.is_title_word(self) -> Bool { not @is_in_prose and not @is_defined() }

fn Entry.add_meanings(edit self, quotes: Map<Str, Quote>) {
  from quotes

  known = Set.of(quotes.map((wording, _) => "{wording}"))
  var by_meaning = Map<Text, Meaning>()
  for wording, quote in quotes {
    number =
      by_meaning.position_or_insert(meanings.meaning_of(wording, known), Meaning { quotes: [] })
    by_meaning.value_at(number).quotes.push(quote)
    @meaning_by_wording[wording] = number
  }

  @meanings = by_meaning.values()
}

// As in "Phase II" and "Aim III".
fn is_roman_numeral(name: Str) -> Bool {
  name is "II" | "III" | "IV" | "VI" | "VII" | "VIII" | "IX" | "XI" | "XII"
}
