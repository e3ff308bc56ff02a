// Finds a section's definitions, and matches letters only for those that it hasn't seen before.
import ./definitions { Definition }
import ./index { Index, Span }
import ./layout { Layout }
import ./listed
import ./listing { Draft }
import ./memory { Memory }
import ./names { Candidate }
import ./terms { Terms }
import ./vocabulary { Place, Vocabulary }

// `at` is where the acronym is.
pub data Found { acronym: Size, at: Size, wording: Size }

pub type Finder {
  agreed: Terms,

  // A phrase is kept only if it gives the same definition wherever it stands beside its acronym. A
  // leading one runs from the start of the long form up to the parenthesis. A following one is all
  // that's in the parentheses and then a space, so that it's usually the same text.
  pub readonly memory: Memory = Memory(),

  // The definitions of the latest section, in the order of their acronyms.
  pub readonly found: List<Found> = [],
}

pub fn Finder.new(take agreed: Terms) -> Finder {
  claim every acronym: Size { result.memory.added(acronym) == [] }
  claim result.found == []

  Finder { agreed }
}

// Whether each wording that's been found or remembered is one of its own acronym's.
pub spec fn Finder.agrees_with(self, known: Vocabulary) -> Bool {
  (every found in @found { known.is_wording_of(found.acronym, found.wording) })
    and every acronym: Size {
      every phrase in @memory.added(acronym) { known.is_wording_of(acronym, phrase.wording) }
    }
}

// Whether nothing has changed, but for new wordings.
pub spec fn has_only_gained_wordings(known: Vocabulary, earlier: Vocabulary) -> Bool {
  known.keeps_wordings_of(earlier)
    and identical(known.names, earlier.names)
    and known.acronyms == earlier.acronyms
}

// An opening parenthesis, with the text on each side as far as the next one. `next` is the first
// candidate after it, and `previous` is the last before it.
data Opening { before: Span, inside: Span, previous: read Candidate?, next: read Candidate? }

// `parentheses` has where those of the section are, and `candidates` has all those of the draft.
pub simd fn Finder.search(
  edit self,
  edit known: Vocabulary,
  draft: Draft,
  index: Index,
  candidates: [Candidate],
  layout: Layout,
  section: Span,
  parentheses: [Size],
) {
  proved require @agrees_with(known)
  claim @agrees_with(known) and has_only_gained_wordings(known, old known)

  @found.clear()

  // A remembered phrase might not be the best long form of an acronym on the list.
  if @agreed.is_given
      and listed.definitions_in(index, layout, section, parentheses, @agreed) is some(all) {
    for definition in all { @found.push(record(edit known, draft, index, definition)) }
    return
  }

  definitions.each_opening(index, section, parentheses, (before, inside) => {
    count = index.candidates_before(inside.start)
    opening = Opening {
      before,
      inside,
      previous: candidates.get(count - 1),
      next: candidates.get(count),
    }

    if @recall(index, layout, opening) is some(found) {
      @found.push(found)
    } else if opening.may_define(index) {
      @match_letters(edit known, draft, index, layout, opening)
    }
  })
}

inline fn Finder.recall(self, index: Index, layout: Layout, opening: Opening) -> Found? {
  claim if result is some(found) {
    any phrase in @memory.added(found.acronym) { phrase.wording == found.wording }
  }

  if opening.only_word_inside(index) is some(short) {
    acronym = try short.acronym
    before = index.bytes_of(opening.before)
    wording = try @memory.find(acronym, :leading, phrase => {
      start = opening.before.end - phrase.size
      before.ends_with(phrase)
        and index.word_starts.has(start)
        and not layout.has_barrier(Span { start, end: opening.inside.end })
    })

    return Found { acronym, at: short.word.start, wording }
  }

  short = try opening.word_just_before(index)
  acronym = try short.acronym
  inside = index.bytes_of(opening.inside)
  wording = try @memory.find(acronym, :following, phrase => {
    phrase.size == inside.size + 1
      and phrase.starts_with(inside)
      and not layout.has_barrier(Span { start: short.word.start, end: opening.inside.end })
  })

  Found { acronym, at: short.word.start, wording }
}

fn Finder.match_letters(
  edit self,
  edit known: Vocabulary,
  draft: Draft,
  index: Index,
  layout: Layout,
  opening: Opening,
) {
  proved require @agrees_with(known)
  claim @agrees_with(known) and has_only_gained_wordings(known, old known)

  Opening { before, inside, .. } = opening
  matched = definitions.around_parenthesis(index, before, inside)
  for definition in matched {
    if layout.has_barrier(definition.extent()) { continue }

    Definition { quote, is_settled, .. } = definition
    Found { acronym, at, wording } = record(edit known, draft, index, definition)
    @found.push(Found { acronym, at, wording })

    // The same words wouldn't wrap if their first line were a heading.
    if index.bytes_of(quote).has('\n') { continue }

    if opening.only_word_inside(index)?.word.start == at and is_settled {
      @memory.add(acronym, :leading, index.text[quote.start..before.end], wording)
    }

    // If there's an acronym inside, the words before the parenthesis might explain that instead.
    is_all_inside = quote.start == inside.start and not opening.has_candidate_inside()
    if opening.word_just_before(index)?.word.start == at and is_all_inside {
      @memory.add(acronym, :following, concat([index.bytes_of(inside), " "]), wording)
    }
  }
}

// Adds a definition's wording to the vocabulary.
inline fn record(
  edit known: Vocabulary,
  draft: Draft,
  index: Index,
  definition: Definition,
) -> Found {
  claim known.is_wording_of(result.acronym, result.wording)
  claim has_only_gained_wordings(known, old known)

  Definition { name, at, quote, .. } = definition
  acronym = known.number_of(name)
  wording =
    known.add_definition(acronym, index, quote, Place { draft, position: index.position_of(at) })
  Found { acronym, at, wording }
}

// Returns the candidate of "(LF)".
inline fn Opening.only_word_inside(self, index: Index) -> read Candidate? {
  next = try @next
  if next.word == @inside and index.text[@inside.end] == ')' { next } else { none }
}

// Returns the candidate of "LF (…)".
inline fn Opening.word_just_before(self, index: Index) -> read Candidate? {
  previous = try @previous
  end = previous.word.end
  is_beside = end + 1 == @before.end and index.text[end] == ' '
  if is_beside and index.text[@inside.end] == ')' { previous } else { none }
}

inline fn Opening.has_candidate_inside(self) -> Bool {
  @next is some(next) and next.word.end <= @inside.end
}

// Rules out most citations and remarks, which have no acronym inside, and follow a word that's
// neither an acronym nor the end of a compound.
inline fn Opening.may_define(self, index: Index) -> Bool {
  if @has_candidate_inside() { return true }
  start = index.word_starts.find_last(@before.start, @before.end) else return false
  @previous?.word.start == start or index.text.get(start - 1) is not (none | some(' ' | '\n'))
}
