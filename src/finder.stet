// Finds a section's definitions, and matches letters only for those that it hasn't seen before.
import hint
import ./definitions { Definition }
import ./index { Index, Span }
import ./listing { Draft }
import ./memory { Phrases }
import ./names
import ./vocabulary { Place, Vocabulary }

// `at` is where the acronym is.
pub data Found { acronym: Size, at: Size, wording: Size }

pub type Finder {
  // A phrase is kept only if it gives the same definition wherever it stands beside its acronym. A
  // leading one runs from the start of the long form up to the parenthesis. A following one is all
  // that's in the parentheses and then a space, so that it's usually the same text.
  pub readonly phrases: Phrases = Phrases(),

  // The definitions of the latest section, in the order of their acronyms.
  pub readonly found: List<Found> = [],
}

pub fn Finder.new() -> Finder { Finder {} }

// `parentheses` has where those of the section are. Its uses have to be in the vocabulary already.
pub simd fn Finder.search(
  edit self,
  edit known: Vocabulary,
  draft: Draft,
  index: Index,
  section: Span,
  parentheses: [Size],
) {
  @found.clear()
  definitions.each_opening(index, section, parentheses, (before, inside) => {
    if @recall(edit known, index, before, inside) is some(found) {
      @found.push(found)
    } else if definitions.may_define(index, before, inside) {
      @match_letters(edit known, draft, index, before, inside)
    }
  })
}

inline fn Finder.recall(
  self,
  edit known: Vocabulary,
  index: Index,
  before: Span,
  inside: Span,
) -> Found? {
  if index.text[inside.end] != ')' { return none }
  if is_one_candidate(index, inside) {
    acronym = try known.names.number_of(index, inside, names.key_of(index, inside))
    wording = try @phrases.find(acronym, :leading, phrase => {
      index.bytes_of(before).ends_with(phrase) and index.word_starts.has(before.end - phrase.size)
    })

    return Found { acronym, at: inside.start, wording }
  }

  short = try candidate_before(index, before)
  acronym = try known.names.number_of(index, short, names.key_of(index, short))
  wording = try @phrases.find(
    acronym,
    :following,
    phrase => phrase[..phrase.size - 1] == index.bytes_of(inside),
  )
  Found { acronym, at: short.start, wording }
}

fn Finder.match_letters(
  edit self,
  edit known: Vocabulary,
  draft: Draft,
  index: Index,
  before: Span,
  inside: Span,
) {
  hint.no_inline()
  for definition in definitions.around_parenthesis(index, before, inside) {
    Definition { name, at, quote, .. } = definition
    acronym = known.number_of(name)
    place = Place { draft, position: index.position_of(at) }
    wording = known.add_definition(acronym, index, quote, place)
    @found.push(Found { acronym, at, wording })

    if index.text[inside.end] != ')' { continue }
    if is_one_candidate(index, inside) {
      if at == inside.start and definition.is_settled {
        @phrases.add(acronym, :leading, index.text[quote.start..before.end], wording)
      }
    } else if candidate_before(index, before)?.start == at and quote.start == inside.start {
      // An acronym among these words could be explained by what comes before the parenthesis.
      if not definitions.has_candidate(index, inside) {
        @phrases.add(acronym, :following, concat([index.bytes_of(inside), " "]), wording)
      }
    }
  }
}

// Whether a span is one word that may be an acronym.
inline fn is_one_candidate(index: Index, span: Span) -> Bool {
  index.candidate_ends.has(span.end) and index.word_to(span.end).start == span.start
}

// Returns the word that may be an acronym, if a span ends with one and a space.
inline fn candidate_before(index: Index, span: Span) -> Span? {
  end = span.end - 1
  if end < span.start or index.text[end] != ' ' { return none }
  if index.candidate_ends.has(end) { index.word_to(end) } else { none }
}
