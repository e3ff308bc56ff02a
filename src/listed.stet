// Finds the definitions of a section that uses acronyms from the list of terms. Words that agree
// with the list needn't spell their acronym.
import ./acronyms
import ./choice
import ./definitions { Bracket, Definition, Pairing, Rest }
import ./index { Index, Span }
import ./layout { Layout }
import ./meanings
import ./phrases { Gap }
import ./terms { Term, Terms }

type Search { index: read Index, layout: read Layout, agreed: read Terms }

// A use of an acronym that's on the list.
data Use { name: Str, word: Span, term: read Term }

// Returns all of a section's definitions, listed or spelled, in the order of their acronyms. It
// returns none if the section uses no acronym on the list.
pub fn definitions_in(
  index: Index,
  layout: Layout,
  section: Span,
  parentheses: [Size],
  agreed: Terms,
) -> List<Definition>? {
  from index, layout, agreed

  var starts = List<Size>()
  acronyms.each_use(index, section, (_, at) => starts.push(at))
  search = Search { index, layout, agreed }
  uses = starts.filter_map(at => search.use_of(try index.first_word(at, section.end)))
  if uses.is_empty() { return none }

  var found = List<Definition>()
  definitions.each_opening(index, section, parentheses, (before, inside) => {
    found.append(definitions.around_parenthesis(index, before, inside))
    found.append(search.around(:round, before, inside))
  })

  definitions.each_opening(index, section, square_brackets_in(index, section), (before, inside) => {
    found.append(search.around(:square, before, inside))
  })

  for use in uses {
    if search.words_in_legend(use, section.end) is some(quote) { found.push(use.defined_by(quote)) }
    if search.words_before_or(use, section.start) is some(quote) {
      found.push(use.defined_by(quote))
    }
  }

  found.retain(definition => not layout.has_barrier(definition.extent()))
  found.sort_by(definition => definition.at)
  found.chunks_by(definition => definition.at).map(forms => choice.best_of(index, agreed, forms))
}

const square_brackets = ascii_set("[]")

fn square_brackets_in(index: Index, section: Span) -> List<Size> {
  var found = List<Size>(), at = section.start
  while index.text[at..section.end].find_in(square_brackets) is some(distance) {
    found.push(at + distance)
    at += distance + 1
  }

  found
}

fn Search.use_of(self, word: Span) -> Use? {
  :acronym(name) = acronyms.role_of(@index, word) else return none
  Use { name, word, term: try @agreed.get(name) }
}

// Returns the definitions that listed words give at one opening bracket. They may be on both sides.
fn Search.around(self, bracket: Bracket, before: Span, inside: Span) -> List<Definition> {
  from self

  var found = definitions.leading(
    @index,
    bracket,
    before,
    inside,
    (short, long) => @pair(bracket, short, long),
  )
  found.append(
    definitions.following(
      @index,
      bracket,
      before,
      inside,
      (short, long) => @pair(bracket, short, long),
    )
  )
  found
}

// Pairs a compound with its words, if any of its acronyms gets listed ones.
inline fn Search.pair(self, bracket: Bracket, short: Span, long: Span) -> Pairing? {
  from self

  var pairing = try definitions.pair(@index, short, long, has_list: true, (name, rest) => {
    @words_before(name, try @agreed.get(name), rest)
  })

  // Spelled words define nothing in square brackets, and only hold their part's place.
  if bracket is :square { pairing.found.retain(found => found.source is :list) }
  if pairing.found.any(found => found.source is :list) { pairing } else { none }
}

fn Use.defined_by(self, quote: Span) -> Definition {
  from self

  Definition { name: @name, at: @word.start, quote, source: :list }
}

// Returns the long form of "long form, or LF".
fn Search.words_before_or(self, use: Use, from: Size) -> Span? {
  var first = use.word  // It may have ordinary parts before it, as "5-FU" does.
  while phrases.last_word(@index, from, first.start, :in_compound) is some(part)
      and acronyms.role_of(@index, part) is not :acronym(_) {
    first = part
  }

  joint = try @index.last_word(from, first.start)
  if not @index.bytes_of(joint).equals_no_case_ascii("or") { return none }

  previous = try @index.last_word(from, joint.start)
  comma = previous.end + (try @index.text[previous.end..joint.start].find(','))
  if not phrases.is_spacing(@index, comma + 1, joint.start)
      or not phrases.is_spacing(@index, joint.end, first.start) {
    return none
  }

  @words_before(use.name, use.term, Rest(@index, Span { start: from, end: comma }))
}

const legend_joints = ascii_set("=:,|")
const legend_ends = ascii_set(";,.)]|\r\n")

// Returns the long form of "LF = long form".
fn Search.words_in_legend(self, use: Use, to: Size) -> Span? {
  var last = use.word  // It may have ordinary parts after it, as "SF-36" does.
  while @index.first_word(last.end, to) is some(part)
      and phrases.is_followed_by(@index, last, part.start, :in_compound, [])
      and acronyms.role_of(@index, part) is not :acronym(_) {
    last = part
  }

  first = try @index.first_word(last.end, to)
  joint = last.end + (try @index.text[last.end..first.start].find_in(legend_joints))
  if not phrases.is_spacing(@index, last.end, joint)
      or not phrases.is_spacing(@index, joint + 1, first.start) {
    return none
  }

  var word = first, best: Span? = none
  for size in 1..=use.term.most_words {
    if acronyms.name_of(@index, word) == use.name { break }
    if use.term.sizes.has(size) {
      quote = Span { start: first.start, end: word.end }
      next = @index.word_starts.find(word.end, to)
      end = @index.text[word.end..next].find_in(legend_ends).map(distance => word.end + distance)
      if (end is not none or next == to)
          and @is_listed(use.term, quote, end else to, :beside_parenthesis) {
        best = quote
      }
    }

    word = @index.first_word(word.end, to) else break
  }

  best
}

// Returns the best listed words at the end of what's left of a long form. They may go on past its
// `last`, as in "Boston Children's (BCH)" or "Short Form 36 (SF-36)".
fn Search.words_before(self, name: Str, term: Term, rest: Rest) -> Span? {
  Rest { long, last, end, .. } = rest
  var quotes = List<Span>(), ending = last else @index.last_word(long.start, end)
  while ending is some(word) {
    next = @index.first_word(word.end, long.end)
    gap: Gap = if next is none { :beside_parenthesis } else { :in_phrase }
    var first = word
    for size in 1..=term.most_words {
      if acronyms.name_of(@index, first) == name { break }
      quote = Span { start: first.start, end: word.end }
      if term.sizes.has(size)
          and phrases.owner_of(@index, long.start, first) is none
          and @is_listed(term, quote, next?.start else long.end, gap) {
        quotes.push(quote)
      }

      first = @index.last_word(long.start, first.start) else break
    }

    ending = @index.first_word(word.end, end)
  }

  quotes.min_by(quote => choice.rank_of(@index, quote))
}

// Whether the words of `quote` are listed, and are one phrase with a gap of this kind from there to
// `to`, apart from the stops that the list has. A barrier is tested here too, so that a shorter
// wording can be taken in place of one that crosses it.
fn Search.is_listed(self, term: Term, quote: Span, to: Size, kind: Gap) -> Bool {
  not @layout.has_barrier(quote)
    and term.agreeing(meanings.wording_of(@index, quote)).any(listed => {
      var at = quote.start
      for stops in listed.stops {
        word = @index.first_word(at, quote.end) else panic("wordings that agree have as many words")
        is_last = word.end == quote.end
        at = if is_last { to } else { @index.word_starts.find(word.end, quote.end) }
        if not phrases.is_followed_by(
          @index,
          word,
          at,
          if is_last { kind } else { :in_phrase },
          stops,
        ) {
          return false
        }
      }

      true
    })
}
