// The acronyms and wordings that one core has met. Each has a number, so that a section can be
// recorded without any text.
import ./index { Index, Position, Span }
import ./listing { Draft }
import ./meanings
import ./names { Names }

pub data Place { draft: Draft, position: Position }

Place is Ordered

// `first` and `count` are those of a plain scan. So the count includes the uses in skipped
// sections, and those in the other sections' titles of capitals.
pub data Acronym { first: Place, count: Int = 0, count_skipped: Int = 0, count_in_titles: Size = 0 }

// The first definition of an acronym that has some wording. Only `add_definition` can make one.
pub type Quote { pub readonly text: Text, pub readonly place: Place }

// An acronym's number, or a wording's, is its position here.
pub data Vocabulary {
  names: Names = Names(),
  acronyms: List<Acronym> = [],

  // The key is an acronym's number and a wording of it.
  wordings: Map<(Size, Text), Quote> = Map(),
}

pub fn Vocabulary.name_of(self, acronym: Size) -> Str { @names.numbers.key_at(acronym) }

pub fn Vocabulary.number_of(self, name: Str) -> Size {
  claim result < @names.numbers.size and @name_of(result) == name

  @names.numbers.position(name) else panic("each name is numbered at its first use")
}

// Whether this is the number of one of an acronym's wordings.
pub spec fn Vocabulary.is_wording_of(self, acronym: Int, wording: Int) -> Bool {
  0 <= wording < @wordings.size and @wordings.key_at(wording).0 == acronym
}

// Whether every wording that had a number still has it, and has the same quote.
pub spec fn Vocabulary.keeps_wordings_of(self, earlier: Vocabulary) -> Bool {
  earlier.wordings.size <= @wordings.size and every number in 0..earlier.wordings.size {
    @wordings.key_at(number) == earlier.wordings.key_at(number)
      and @wordings.value_at(number) == earlier.wordings.value_at(number)
  }
}

// Returns the number of a definition's wording.
pub fn Vocabulary.add_definition(
  edit self,
  acronym: Size,
  index: Index,
  quote: Span,
  place: Place,
) -> Size {
  // Two definitions only share a number if they have the same acronym and wording.
  claim @is_wording_of(acronym, result)
    and @wordings.key_at(result).1 == meanings.wording_of(index, quote)

  // A new wording is quoted byte for byte, and no quote is ever changed.
  claim @keeps_wordings_of(old self)
  claim every number in old @wordings.size..@wordings.size {
    @wordings.value_at(number).text.bytes == index.text[quote.start..quote.end]
      and @wordings.value_at(number).place == place
  }

  claim identical(@names, old @names) and @acronyms == old @acronyms

  key = (acronym, meanings.wording_of(index, quote))
  @wordings.position(key)
    else @wordings.position_or_insert(key, Quote { text: index.text_of(quote), place })
}
