// The acronyms and wordings that one core has met. Each has a number, so that a section can be
// recorded without any text.
import ./index { Index, Position, Span }
import ./listing { Draft }
import ./meanings
import ./names { Names }

pub data Place { draft: Draft, position: Position }

Place is Ordered

// `count` includes the uses in titles that are in capitals.
pub data Acronym { first: Place, count: Int = 0, count_in_titles: Int = 0 }

// The first definition of an acronym that has some wording.
pub data Quote { text: Text, place: Place }

// An acronym's number, or a wording's, is its position here.
pub data Vocabulary {
  names: Names = Names(),
  acronyms: List<Acronym> = [],

  // The key is an acronym's number and a wording of it.
  wordings: Map<(Size, Text), Quote> = Map(),
}

pub fn Vocabulary.name_of(self, acronym: Size) -> Str { @names.numbers.key_at(acronym) }

pub fn Vocabulary.number_of(self, name: Str) -> Size {
  @names.numbers.position(name) else panic("each name is numbered at its first use")
}

// Returns the number of a definition's wording.
pub fn Vocabulary.add_definition(
  edit self,
  acronym: Size,
  index: Index,
  quote: Span,
  place: Place,
) -> Size {
  key = (acronym, meanings.wording_of(index, quote))
  @wordings.position(key)
    else @wordings.position_or_insert(key, Quote { text: index.text_of(quote), place })
}
