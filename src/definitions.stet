// Pairs acronyms with their definitions, which are written as "long form (LF)" or "LF (long form)".
import ./acronyms { Role }
import ./index { Index, Span }
import ./letters { Matcher }
import ./phrases

// A definition has at most this many words for each byte of its acronym.
const nearby_words_per_byte = 3

// How a long form was found: by its letters, or by its wording on the list of terms.
pub type Source = spelling | list

// `at` is where the acronym is, and `quote` is where its long form is. It's settled if no text
// before the quote could have made that any different.
pub data Definition { name: Str, at: Size, quote: Span, source: Source, is_settled: Bool = false }

// Returns the span of both halves, and all that's between them.
pub inline fn Definition.extent(self) -> Span {
  Span { start: min(@at, @quote.start), end: max(@at + @name.size, @quote.end) }
}

// Calls `visit` with the text before and after each opening parenthesis of a section, as far as the
// neighboring parentheses. No phrase has one in it, so each search stays between two of them. It
// takes a section's square brackets in the same way.
pub inline fn each_opening(
  index: Index,
  section: Span,
  parentheses: [Size],
  visit: fn(Span, Span),
) {
  var from = section.start
  for next in 1..parentheses.size {
    at = parentheses[next - 1]
    if index.text[at] is '(' | '[' {
      visit(Span { start: from, end: at }, Span { start: at + 1, end: parentheses[next] })
    }

    from = at + 1
  }
}

// What ends an acronym, or a long form, in each kind of bracket.
pub table Bracket | short_form_ends: AsciiSet | long_form_ends: AsciiSet {
  round           | ascii_set(",;)")          | ascii_set(";)")
  square          | ascii_set(",;]")          | ascii_set(";]")
}

// Returns what spelling defines at one opening parenthesis. `before` reaches back to the last
// parenthesis, and `inside` on to the next.
pub fn around_parenthesis(index: Index, before: Span, inside: Span) -> List<Definition> {
  from index

  found =
    leading(index, :round, before, inside, (short, long) => pair_by_spelling(index, short, long))
  if not found.is_empty() { return found }
  following(index, :round, before, inside, (short, long) => pair_by_spelling(index, short, long))
}

// Returns the definitions of "long form (LF)". A remark whose last words happen to fit defines
// nothing, as in "analysis (using AI)".
pub inline fn leading(
  index: Index,
  bracket: Bracket,
  before: Span,
  inside: Span,
  pair_up: fn(Span, Span) -> Pairing?,
) -> List<Definition> {
  from pair_up

  short = short_form_clause(index, inside, bracket) else return []
  var long = before
  while pair_up(short, long) is some(pairing) {
    if introduces_short_form(index, short, before, pairing) { return pairing.found }

    // A shorter wording on the list may leave a word to qualify the acronym, as in "mean pulse
    // (mean HR)".
    [Definition { quote, source: :list, .. }] = pairing.found else break
    long.start = quote.start + 1
  }

  []
}

// Returns the definitions of "LF (long form)". A remark defines nothing here either, as in "AI
// (which is also important)".
pub inline fn following(
  index: Index,
  bracket: Bracket,
  before: Span,
  inside: Span,
  pair_up: fn(Span, Span) -> Pairing?,
) -> List<Definition> {
  from pair_up

  long = first_clause(index, inside, bracket.long_form_ends) else return []
  pairing = pair_up(before, long) else return []
  if only_introduces(index, long.start, pairing.long_start) { pairing.found } else { [] }
}

// Leaves out what follows a definition in its parentheses, as in "(NSF; see below)".
inline fn first_clause(index: Index, inside: Span, ends: AsciiSet) -> Span? {
  size = try index.text[inside.start..inside.end + 1].find_in(ends)
  Span { start: inside.start, end: inside.start + size }
}

// Returns the clause that may end with the acronym. That's the first, after any that only introduce
// it, as in "(i.e., ML)".
fn short_form_clause(index: Index, inside: Span, bracket: Bracket) -> Span? {
  var start = inside.start
  loop {
    clause = try first_clause(index, Span { ..inside, start }, bracket.short_form_ends)
    if not is_lead_in(index, clause, inside.end) { return clause }
    start = clause.end + 1
  }
}

// Whether a clause only introduces the next, after a comma. In "(OR, 1.2)", OR is no such word.
fn is_lead_in(index: Index, clause: Span, to: Size) -> Bool {
  index.text[clause.end] == ','
    and index.last_word(clause.start, clause.end) is some(last)
    and not has_acronym(index, clause.start, last)
    and only_introduces(index, clause.start, clause.end)
    and index.first_word(clause.end, to) is some(next)
    and phrases.is_spacing(index, clause.end + 1, next.start)
}

// One or more definitions, and where the matching text starts on each side.
pub data Pairing { found: List<Definition>, short_start: Size, long_start: Size }

// The words that stand for one part of a compound, and what they define.
data PartWords { quote: Span, definition: Definition? = none }

// Takes the part before those that it has.
inline fn Pairing.add(edit self, part: Span, words: PartWords) {
  from words

  if words.definition is some(definition) { @found.push(definition) }
  (@short_start, @long_start) = (part.start, words.quote.start)
}

// What's left of a long form for the next part of a compound. Spelled words have to end with
// `last`. Listed ones may go on as far as `end`, over the words that ordinary parts have taken.
pub data Rest { long: Span, last: Span?, end: Size, may_spell: Bool = true }

pub inline fn Rest.new(index: Index, long: Span) -> Rest {
  last = phrases.last_word(index, long.start, long.end, :beside_parenthesis)
  Rest { long, last, end: long.end }
}

inline fn Rest.before(self, index: Index, taken: Span, role: Role) -> Rest {
  last = last_main_word(index, @long.start, taken.start)
  Rest { long: @long, last, end: if role is :acronym(_) { taken.start } else { @end } }
}

fn pair_by_spelling(index: Index, short: Span, long: Span) -> Pairing? {
  from index

  pair(index, short, long, has_list: false, (_, _) => none)
}

// Pairs the acronym at the end of `short` with the words at the end of `long`. In a compound such
// as RT-PCR, each acronym gets its own words, from the last to the first. Those are what
// `listed_words` finds for its name, or else words that spell it.
pub inline fn pair(
  index: Index,
  short: Span,
  long: Span,
  has_list: Bool,
  listed_words: fn(Str, Rest) -> Span?,
) -> Pairing? {
  from index

  tail = try phrases.last_word(index, short.start, short.end, :beside_parenthesis)
  if not has_acronym(index, short.start, tail) { return none }

  var pairing = Pairing { found: [], short_start: short.end, long_start: long.end }
  var part = tail, rest = Rest(index, long)
  loop {
    role = acronyms.role_of(index, part)
    words: PartWords? = if role is :acronym(name) and listed_words(name, rest) is some(quote) {
      PartWords { quote, definition: Definition { name, at: part.start, quote, source: :list } }
    } else {
      spelled_words(index, part, role, rest)
    }

    if words is some(taken) { pairing.add(part, taken) } else if role is :acronym(_) { break }

    previous = phrases.last_word(index, short.start, part.start, :in_compound) else break
    if words is some(taken) {
      rest = rest.before(index, taken.quote, role)
    } else if part != tail {
      // Spelling only leaves an ordinary last part unexplained, as in "(NSF-funded)". Listed words
      // may leave any number, as in "(EQ-5D-5L)".
      if not has_list { break }
      rest.may_spell = false
    }

    part = previous
  }

  pairing.found.reverse()
  if pairing.found.is_empty() { none } else { pairing }
}

// Returns the words that spell a part of a compound.
inline fn spelled_words(index: Index, part: Span, role: Role, rest: Rest) -> PartWords? {
  from role

  if not rest.may_spell { return none }
  (from, last) = (rest.long.start, try rest.last)
  match role {
    // A version stands only for the same numeral, as in "Beck Depression Inventory-II (BDI-II)".
    :version(numeral) => {
      if not acronyms.repeats_version(index.text_of(last), numeral) { return none }
      PartWords { quote: last }
    }
    :ordinary => PartWords { quote: (try words_for(index, index.text_of(part), from, last)).0 }
    :acronym(name) => {
      // The long form may keep a part as it is, as in "real-time PCR (RT-PCR)".
      if acronyms.name_of(index, last) == name { return PartWords { quote: last } }

      (quote, is_settled) = try words_for(index, name, from, last)
      if is_lookalike(index, name, part, quote) { return PartWords { quote } }
      definition = Definition { name, at: part.start, quote, source: :spelling, is_settled }
      PartWords { quote, definition }
    }
  }
}

// Whether the words spell the acronym without explaining it, as in "NIMH (NIH)", "Dr. Phillips
// (PI)" and "Aim II (Implementation)".
fn is_lookalike(index: Index, name: Str, short: Span, quote: Span) -> Bool {
  if is_lone_acronym(index, quote) { return true }
  if acronyms.is_roman_numeral(name) { return short.start < quote.start }
  name == "PI"
    and index.capitals.has(quote.start)
    and index.word_starts.count(quote.start, quote.end) == 1
}

// Whether a phrase is just one acronym, with any version.
fn is_lone_acronym(index: Index, phrase: Span) -> Bool {
  first = index.first_word(phrase.start, phrase.end) else return false
  if acronyms.name_of(index, first) is none { return false }
  second = index.first_word(first.end, phrase.end) else return true
  second.end == phrase.end and acronyms.role_of(index, second) is :version(_)
}

// Whether the compound that ends with this word has an acronym in it.
fn has_acronym(index: Index, from: Size, last: Span) -> Bool {
  var part = last
  while acronyms.role_of(index, part) is not :acronym(_) {
    part = phrases.last_word(index, from, part.start, :in_compound) else return false
  }

  true
}

// Returns the words that end with `last` and spell `name`. If there's a choice, it takes the most
// words, but doesn't start with a small word unless it has to. Also returns whether it's settled.
fn words_for(index: Index, name: Str, from: Size, last: Span) -> (Span, Bool)? {
  if name.size > acronyms.max_name_bytes { return none }

  // As 19 stands for 2019.
  if is_number(name) and index.text_of(last).ends_with(name) { return (last, false) }

  var matcher = Matcher(name), word = last, best: (Span, Bool)? = none
  for _ in 0..nearby_words_per_byte * name.size {
    if acronyms.name_of(index, word) == name { break }  // An acronym doesn't explain itself.
    text = index.text_of(word)
    if matcher.prepend(text) and (best is none or not letters.is_small_word(text)) {
      // After an apostrophe, an s would be passed over as part of a possessive.
      best = (Span { start: word.start, end: last.end }, matcher.is_finished() and text != "s")
    }

    if matcher.is_finished() { break }
    word = phrases.last_word(index, from, word.start, :in_phrase) else break
  }

  best
}

// Returns the last word of the phrase before `to` that isn't a small one.
fn last_main_word(index: Index, from: Size, to: Size) -> Span? {
  var word = try phrases.last_word(index, from, to, :in_phrase)
  while letters.is_small_word(index.text_of(word)) {
    word = try phrases.last_word(index, from, word.start, :in_phrase)
  }

  word
}

// Whether all that comes before a paired acronym in `short` introduces it or qualifies it.
pub fn introduces_short_form(index: Index, short: Span, long: Span, pairing: Pairing) -> Bool {
  pairing.short_start == short.start
    or only_introduces(index, short.start, start_of_short_form(index, short, long, pairing))
}

// Returns where a defined acronym starts, with the words that qualify it. Those are the rest of its
// compound, a percentage just before that, words in capitals, as in "(US EPA)", and words that also
// come before its long form, as in "deep reinforcement learning (deep RL)".
fn start_of_short_form(index: Index, short: Span, long: Span, pairing: Pairing) -> Size {
  var start = pairing.short_start, long_start = pairing.long_start, is_in_compound = true
  loop {
    if is_in_compound and phrases.last_word(index, short.start, start, :in_compound) is none {
      is_in_compound = false
      if start_of_percentage(index, short.start, start) is some(at) {
        (start, long_start) =
          (at, start_of_percentage(index, long.start, long_start) else long_start)
      }
    }

    word = phrases.last_word(index, short.start, start, :in_phrase) else break
    if phrases.last_word(index, long.start, long_start, :in_phrase) is some(other)
        and index.bytes_of(other).equals_no_case_ascii(index.bytes_of(word)) {
      long_start = other.start
    } else if index.lower_case.count(word.start, word.end) > 0
        and phrases.last_word(index, short.start, start, :in_compound) is none {
      break
    }

    start = word.start
  }

  start
}

// Returns where a percentage starts, if `from..to` ends with one such as 95% or 97.5%.
fn start_of_percentage(index: Index, from: Size, to: Size) -> Size? {
  number = try index.last_word(from, to)
  sign = number.end + (try index.text[number.end..to].find('%'))
  if not is_number(index.text_of(number))
      or not phrases.is_spacing(index, number.end, sign)
      or not phrases.is_spacing(index, sign + 1, to) {
    return none
  }

  whole = index.last_word(from, number.start) else return number.start
  is_decimal = index.text[whole.end..number.start] == "." and is_number(index.text_of(whole))
  if is_decimal { whole.start } else { number.start }
}

fn is_number(word: Str) -> Bool { word.bytes.all(byte => byte.is_digit()) }

// Whether the words in `from..to` say no more than that a name follows, as "also known as the"
// does.
pub fn only_introduces(index: Index, from: Size, to: Size) -> Bool {
  var at = from, is_naming = false
  while index.first_word(at, to) is some(word) {
    match index.text_of(word).lower_ascii() {
      "a" | "an" | "the" | "la" | "or" | "also" | "commonly" | "aka" => {}
      "i" | "e" => {}  // as in "i.e."
      "hereafter" | "hereinafter" | "henceforth" | "called" | "termed" => {}
      "known" | "referred" | "abbreviated" | "short" => is_naming = true
      "as" | "to" | "for" if is_naming => {}
      else => return false
    }

    at = word.end
  }

  true
}
