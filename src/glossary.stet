// Gathers what all the cores found out about each acronym.
import ./acronyms { is_roman_numeral }
import ./meanings
import ./tally { Share }
import ./terms { Sense, Terms }
import ./vocabulary { Place, Quote, Vocabulary }

part proofs/glossary

// It has more than one quote if it's defined in both the singular and the plural, or in several
// wordings from one line of the list of terms.
pub data Meaning { quotes: List<read Quote>, sense: ProofOnly<Sense> }

pub data Entry {
  first: Place,
  count: Int = 0,
  is_in_checked: Bool = false,  // whether a section that isn't skipped uses it
  is_in_prose: Bool = false,    // whether one does so outside titles of capitals
  meanings: List<Meaning> = [],
}

pub data Glossary {
  entries: Map<Str, Entry>,

  // Words that look like acronyms, but that the checked sections only use in titles of capitals,
  // and that are neither defined nor on the list of terms.
  title_words: List<Str>,

  // For each share, and each of its wordings, the position of that wording's meaning in its entry.
  meaning_of: List<List<Size>>,
}

// A wording of the share with the number `share`, where its own number is `number`.
data Found { wording: Str, quote: read Quote, share: Size, number: Size }

// The record of an acronym that one core has met.
pub spec fn record_of(name: Str, known: Vocabulary) -> vocabulary.Acronym? {
  known.acronyms.get(try known.names.numbers.position(name))
}

pub fn of(shares: [Share], agreed: Terms) -> Glossary {
  claim every name, entry in result.entries { is_merged(name, entry, shares) }

  // Every acronym that's used outside titles and skipped sections has an entry, unless it's a
  // numeral.
  claim every name: Text {
    if shares.any(share => is_in_prose(name, share)) and not is_roman_numeral(name) {
      result.entries.has(name)
    }
  }

  // One on the list of terms has an entry if a checked section uses it.
  claim every name: Text {
    if agreed.has(name) and shares.any(share => is_in_checked(name, share)) {
      result.entries.has(name)
    }
  }

  // No acronym has one unless a checked section uses or defines it.
  claim every name, entry in result.entries {
    entry.is_defined() or shares.any(share => is_in_checked(name, share))
  }

  // Each quote is one that a core took from a definition of that acronym, with that meaning.
  claim every name, entry in result.entries {
    has_only_quotes_of(name, entry.meanings, shares, agreed)
  }

  // No wording is dropped, and two only share a meaning if they're the same but for plurals, or
  // each agrees with a wording on the same line of the list.
  claim are_all_filed(result.entries, result.meaning_of, shares, agreed)

  var entries = entries_of(shares)
  spec counted = entries
  definitions = definitions_of(shares)
  var meaning_of = shares.map(share => List<Size>.filled(share.vocabulary.wordings.size, 0))
  for name, found in definitions {
    invariant every other: Text { entries.has(other) == counted.has(other) }
    invariant every other, entry in entries {
      counted.get(other) is some(was)
        and entry.count == was.count
        and entry.first == was.first
        and entry.is_in_checked == was.is_in_checked
        and entry.is_in_prose == was.is_in_prose
    }

    invariant every other, entry in entries {
      has_only_quotes_of(other, entry.meanings, shares, agreed)
    }

    invariant every other, all in definitions {
      _rest.has(other)
        or (entries.get(other) is some(entry) and every one in all {
          is_filed(other, entry.meanings, meaning_of, shares, agreed, one.share, one.number)
        })
    }

    entries[name].meanings = meanings_of(name, found, agreed, edit meaning_of, proof_only(shares))
  }

  prove are_all_filed(entries, meaning_of, shares, agreed)
  title_words = remove_unchecked(edit entries, agreed)
  Glossary { entries, title_words, meaning_of }
}

// Removes the acronyms that are only in skipped sections, the numerals and the words of titles, and
// returns the words of titles.
fn remove_unchecked(edit entries: Map<Str, Entry>, agreed: Terms) -> List<Str> {
  claim every name: Text {
    if (old entries).get(name) is some(entry)
        and (entry.is_defined()
          or (entry.is_in_checked
            and (agreed.has(name) or (entry.is_in_prose and not is_roman_numeral(name))))) {
      identical(entries.get(name), (old entries).get(name))
    } else {
      not entries.has(name)
    }
  }

  entries.retain((_, entry) => entry.is_defined() or entry.is_in_checked)
  entries.retain(
    (name, entry) => entry.is_defined() or not is_roman_numeral(name) or agreed.has(name)
  )
  title_words = entries.filter_map((name, entry) => if is_title_word(name, entry, agreed) {
    name
  } else {
    none
  })

  entries.retain((name, entry) => not is_title_word(name, entry, agreed))
  title_words
}

// Returns an entry for every acronym, with no meanings yet.
fn entries_of(shares: [Share]) -> Map<Str, Entry> {
  claim are_entries_of(result, shares)

  var entries = Map<Str, Entry>()
  for done, share in shares {
    invariant are_entries_of(entries, shares[..done])

    spec before = entries
    add_share(edit entries, share.vocabulary)
    prove every name: Text {
      if not before.has(name) { shares[..done].sum(one => count_of(name, one)) == 0 }
    }
  }

  entries
}

fn add_share(edit entries: Map<Str, Entry>, known: Vocabulary) {
  from known
  claim every name: Text {
    is_added(entries.get(name), (old entries).get(name), record_of(name, known))
  }

  for number, acronym in known.acronyms {
    invariant every name: Text {
      is_done = known.names.numbers.position(name) is some(at) and at < number
      is_added(
        entries.get(name),
        (old entries).get(name),
        if is_done { record_of(name, known) } else { none },
      )
    }

    edit entry = entries.get_or_insert(known.name_of(number), Entry { first: acronym.first })
    entry.first = min(entry.first, acronym.first)
    entry.count += acronym.count
    checked = acronym.count - acronym.count_skipped
    entry.is_in_checked = entry.is_in_checked or checked > 0
    entry.is_in_prose = entry.is_in_prose or checked > acronym.count_in_titles
  }
}

// Returns the wordings of all the shares, by acronym.
fn definitions_of(shares: [Share]) -> Map<Str, List<Found>> {
  claim has_only_found(result, shares)
  claim every share in 0..shares.size {
    every number in 0..shares[share].vocabulary.wordings.size {
      lists(result, shares, share, number)
    }
  }

  var definitions = Map<Str, List<Found>>()
  for share in 0..shares.size {
    invariant has_only_found(definitions, shares)
    invariant every earlier in 0..share {
      every number in 0..shares[earlier].vocabulary.wordings.size {
        lists(definitions, shares, earlier, number)
      }
    }

    known = shares[share].vocabulary
    for number in 0..known.wordings.size {
      invariant has_only_found(definitions, shares)
      invariant every earlier in 0..share {
        every k in 0..shares[earlier].vocabulary.wordings.size {
          lists(definitions, shares, earlier, k)
        }
      }

      invariant every k in 0..number { lists(definitions, shares, share, k) }

      key = known.wordings.key_at(number)
      found = Found { wording: key.1, quote: known.wordings.value_at(number), share, number }
      definitions.get_or_insert(known.name_of(key.0), []).push(found)
    }
  }

  definitions
}

pub fn Entry.is_defined(self) -> Bool { not @meanings.is_empty() }

fn is_title_word(name: Str, entry: Entry, agreed: Terms) -> Bool {
  not entry.is_in_prose and not entry.is_defined() and not agreed.has(name)
}

// Groups one acronym's wordings by meaning, in the order that the drafts first give them.
fn meanings_of(
  name: Str,
  take all: List<Found>,
  agreed: Terms,
  edit meaning_of: [List<Size>],
  shares: ProofOnly<List<Share>>,
) -> List<Meaning> {
  from all
  proved require every found in all { is_found_in(shares, name, found) }
  claim has_only_quotes_of(name, result, shares, agreed)
  claim every found in old all {
    is_filed(name, result, meaning_of, shares, agreed, found.share, found.number)
  }

  claim is_same_for_others(meaning_of, old meaning_of, shares, name)

  all.sort_by(found => found.quote.place)
  known = Set.of(all.map(found => "{found.wording}"))
  lines = agreed.lines_of(name, known)
  var groups = List<Meaning>(), by_meaning = Map<Sense, ()>(), by_wording = Map<Str, Size>()
  for done, found in all {
    invariant has_only_quotes_of(name, groups, shares, agreed) and groups.size == by_meaning.size
    invariant every k, group in groups { group.sense == by_meaning.key_at(k) }
    invariant every wording, k in by_wording {
      k < groups.size and agreed.is_sense_of(groups[k].sense, name, wording)
    }

    invariant every k in 0..done {
      is_filed(name, groups, meaning_of, shares, agreed, all[k].share, all[k].number)
    }

    invariant is_same_for_others(meaning_of, old meaning_of, shares, name)

    prove is_found_in(shares, name, found)
    if not by_wording.has(found.wording) {
      meaning: Sense = match lines.get(found.wording) {
        some(line) => :line(line)
        none => :singular(meanings.meaning_of(found.wording, known))
      }

      number = by_meaning.position_or_insert(meaning, ())
      if number == groups.size {
        groups.push(Meaning { quotes: [], sense: proof_only(meaning) })
      }

      prove is_quote_of(name, meaning, found.quote, shares, agreed)
      groups[number].quotes.push(found.quote)
      by_wording[found.wording] = number
    }

    meaning_of[found.share][found.number] = by_wording[found.wording]
  }

  groups
}
