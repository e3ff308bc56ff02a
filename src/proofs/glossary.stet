// The spec functions of the glossary's claims.
part of glossary

spec fn has_name(known: Vocabulary, acronym: Int, name: Str) -> Bool {
  0 <= acronym < known.names.numbers.size and known.names.numbers.key_at(acronym) == name
}

spec fn count_of(name: Str, share: Share) -> Int { record_of(name, share.vocabulary)?.count else 0 }

// Whether an entry has the sum of the cores' counts, and the earliest of their first places.
spec fn is_merged(name: Str, entry: Entry, shares: [Share]) -> Bool {
  entry.count == shares.sum(share => count_of(name, share))
    and (any share in shares { record_of(name, share.vocabulary)?.first == entry.first })
    and every share in shares {
      if record_of(name, share.vocabulary) is some(record) { entry.first <= record.first }
    }
}

spec fn is_in_checked(name: Str, share: Share) -> Bool {
  record_of(name, share.vocabulary) is some(record) and record.count > record.count_skipped
}

spec fn is_in_prose(name: Str, share: Share) -> Bool {
  record_of(name, share.vocabulary) is some(record)
    and record.count > record.count_skipped + record.count_in_titles
}

// Whether a share has a wording with this number, for the acronym with this name.
spec fn defines(shares: [Share], share: Int, number: Int, name: Str) -> Bool {
  0 <= share < shares.size
    and 0 <= number < shares[share].vocabulary.wordings.size
    and has_name(shares[share].vocabulary, shares[share].vocabulary.wordings.key_at(number).0, name)
}

spec fn is_quote_of(name: Str, sense: Sense, quote: Quote, shares: [Share], agreed: Terms) -> Bool {
  any share in 0..shares.size {
    any number in 0..shares[share].vocabulary.wordings.size {
      defines(shares, share, number, name)
        and shares[share].vocabulary.wordings.value_at(number) == quote
        and agreed.is_sense_of(sense, name, shares[share].vocabulary.wordings.key_at(number).1)
    }
  }
}

spec fn has_only_quotes_of(name: Str, all: [Meaning], shares: [Share], agreed: Terms) -> Bool {
  every meaning in all {
    meaning.quotes.size > 0
      and every quote in meaning.quotes { is_quote_of(name, meaning.sense, quote, shares, agreed) }
  }
}

// Whether a wording's meaning is one of these, and is that wording but for plurals, or a line of
// the list that has it.
spec fn is_filed(
  name: Str,
  all: [Meaning],
  meaning_of: [List<Size>],
  shares: [Share],
  agreed: Terms,
  share: Int,
  number: Int,
) -> Bool {
  meaning_of.get(share) is some(numbers)
    and numbers.get(number) is some(meaning)
    and meaning < all.size
    and share < shares.size
    and number < shares[share].vocabulary.wordings.size
    and agreed.is_sense_of(
      all[meaning].sense,
      name,
      shares[share].vocabulary.wordings.key_at(number).1,
    )
}

spec fn are_all_filed(
  entries: Map<Str, Entry>,
  meaning_of: [List<Size>],
  shares: [Share],
  agreed: Terms,
) -> Bool {
  every share in 0..shares.size {
    every number in 0..shares[share].vocabulary.wordings.size {
      every name: Text {
        if defines(shares, share, number, name) {
          entries.get(name) is some(entry)
            and is_filed(name, entry.meanings, meaning_of, shares, agreed, share, number)
        }
      }
    }
  }
}

spec fn are_entries_of(entries: Map<Str, Entry>, shares: [Share]) -> Bool {
  every name: Text {
    match entries.get(name) {
      some(entry) => is_merged(name, entry, shares)
        and entry.meanings.is_empty()
        and entry.is_in_checked == shares.any(share => is_in_checked(name, share))
        and entry.is_in_prose == shares.any(share => is_in_prose(name, share))
      none => every share in shares { record_of(name, share.vocabulary) is none }
    }
  }
}

spec fn is_added(after: Entry?, before: Entry?, record: vocabulary.Acronym?) -> Bool {
  acronym = record else return identical(after, before)
  entry = after else return false
  is_in_checked = acronym.count > acronym.count_skipped
  is_in_prose = acronym.count > acronym.count_skipped + acronym.count_in_titles
  match before {
    none => entry.first == acronym.first
      and entry.count == acronym.count
      and entry.is_in_checked == is_in_checked
      and entry.is_in_prose == is_in_prose
      and entry.meanings.is_empty()
    some(was) => entry.first == min(was.first, acronym.first)
      and entry.count == was.count + acronym.count
      and entry.is_in_checked == (was.is_in_checked or is_in_checked)
      and entry.is_in_prose == (was.is_in_prose or is_in_prose)
      and entry.meanings.size == was.meanings.size
  }
}

spec fn is_found_in(shares: [Share], name: Str, found: Found) -> Bool {
  defines(shares, found.share, found.number, name)
    and found.wording == shares[found.share].vocabulary.wordings.key_at(found.number).1
    and found.quote == shares[found.share].vocabulary.wordings.value_at(found.number)
}

spec fn has_only_found(definitions: Map<Str, List<Found>>, shares: [Share]) -> Bool {
  every name, all in definitions {
    every found in all { is_found_in(shares, name, found) }
  }
}

spec fn lists(
  definitions: Map<Str, List<Found>>,
  shares: [Share],
  share: Int,
  number: Int,
) -> Bool {
  every name: Text {
    if defines(shares, share, number, name) {
      definitions.get(name) is some(all)
        and any found in all { found.share == share and found.number == number }
    }
  }
}

spec fn is_same_for_others(
  after: [List<Size>],
  before: [List<Size>],
  shares: [Share],
  name: Str,
) -> Bool {
  after.size == before.size and every share, numbers in after {
    numbers.size == before[share].size and every number in 0..numbers.size {
      defines(shares, share, number, name) or numbers[number] == before[share][number]
    }
  }
}
