// The writers' agreed long forms. Each line of their list gives an acronym one meaning, in one or
// more wordings, as in "RCT = randomized controlled trial | randomised controlled trial".
import unicode
import ./acronyms
import ./index { Index, Span }
import ./meanings

// The names are in NFC, since an accented letter may be stored as one character or as two.
// `is_given` tells an empty list from none at all.
pub type Terms { pub readonly is_given: Bool = false, by_name: Map<Text, Term> = Map() }

// What the list has for one acronym.
pub type Term {
  wordings: List<Wording> = [],

  // The positions of the wordings that are this text, or its plural.
  by_singular: Map<Text, List<Size>> = Map(),

  // The numbers of words that the wordings have.
  pub readonly sizes: Set<Size> = Set(),
  pub readonly most_words: Size = 0,
}

// `text` is what `meanings.wording_of` gives, and `line` counts from 1. For each word, `stops` has
// the full stops and colons that follow it.
pub data Wording { text: Text, line: Size, stops: List<List<u8>> }

pub table Mistake | message: LogLine {
  wrong_form      | "expected one acronym, then =, then its wordings"
  no_words        | "a wording has no words"
  has_acronym     | "a wording contains its acronym"
  repeated        | "a wording agrees with one on an earlier line"
}

pub data BadLine { line: Size, mistake: Mistake }

pub fn Terms.new() -> Terms { Terms {} }

// Fails at the first bad line. As in the familiar list, a lone CR ends a line too.
pub fn Terms.parse(list: Str) -> Terms {
  var terms = Terms { is_given: true }
  for number, line in list.replace("\r\n", "\n").replace("\r", "\n").split('\n') {
    (entry, _) = line.cut('#')
    if entry.is_blank() { continue }
    terms.add_line(Index(entry), number + 1) catch mistake {
      fail BadLine { line: number + 1, mistake }
    }
  }

  terms
}

fn Terms.add_line(edit self, index: Index, line: Size) {
  var at = index.text.find('=') else fail Mistake.wrong_form
  left = uses_in(index, Span { start: 0, end: at })
  [(name, _)] = left.filter(((_, word)) => acronyms.role_of(index, word) is :acronym(_))
    else fail Mistake.wrong_form
  edit term = @by_name.get_or_insert(name, Term {})
  for written in index.text[at + 1..].split('|') {
    span = Span { start: at + 1, end: at + 1 + written.size }
    text = meanings.wording_of(index, span)
    if text.is_empty() { fail Mistake.no_words }
    if uses_in(index, span).any(((other, _)) => other == name) { fail Mistake.has_acronym }
    if term.agreeing(text).any(other => other.line < line) { fail Mistake.repeated }

    term.add(Wording { text, line, stops: stops_in(index, span) })
    at = span.end
  }
}

// Returns each acronym in a span, with its word.
fn uses_in(index: Index, span: Span) -> List<(Text, Span)> {
  var uses = List<(Text, Span)>()
  acronyms.each_use(index, span, (name, at) => {
    word = index.first_word(at, span.end) else panic("a use is a word")
    uses.push((unicode.nfc(name), word))
  })

  uses
}

fn stops_in(index: Index, span: Span) -> List<List<u8>> {
  var stops = List<List<u8>>(), at = span.start
  while index.first_word(at, span.end) is some(word) {
    at = index.word_starts.find(word.end, span.end)
    stops.push(index.text[word.end..at].filter(byte => byte is '.' | ':'))
  }

  stops
}

fn Term.add(edit self, take wording: Wording) {
  for singular in meanings.reductions_of(wording.text) {
    @by_singular.get_or_insert(singular, []).push(@wordings.size)
  }

  @sizes.add(wording.stops.size)
  @most_words = max(@most_words, wording.stops.size)
  @wordings.push(wording)
}

pub fn Terms.get(self, name: Str) -> read Term? {
  if name.is_ascii() { @by_name.get(name) } else { @by_name.get(unicode.nfc(name)) }
}

pub fn Terms.has(self, name: Str) -> Bool { @get(name) is not none }

// Returns the list's wordings that agree with this one.
pub fn Term.agreeing(self, wording: Str) -> List<read Wording> {
  from self
  claim every listed in result { @wordings.has(listed) and listed.agrees_with(wording) }

  var found = List<read Wording>()
  for singular in meanings.reductions_of(wording) {
    positions = @by_singular.get(singular) else continue
    for position in positions {
      if meanings.agree(wording, @wordings[position].text) { found.push(@wordings[position]) }
    }
  }

  found
}

spec fn Wording.agrees_with(self, other: Str) -> Bool {
  meanings.reduces_to(other, @text) or meanings.reduces_to(@text, other)
}

// Whether an acronym is on the list, and this wording of it isn't.
pub fn Terms.is_off_list(self, name: Str, wording: Str) -> Bool {
  // An acronym that isn't on the list may have any wording.
  claim if result { @has(name) }

  // One that is only gets by with a wording that agrees with one of its own.
  claim if @get(name) is some(term) and not result {
    any listed in term.wordings { listed.agrees_with(wording) }
  }

  @get(name) is some(term) and term.agreeing(wording).is_empty()
}

// What the wordings of one meaning have in common: a line of the list, or else their singular.
pub type Sense = line(Size) | singular(Text)

pub spec fn Terms.is_sense_of(self, sense: Sense, name: Str, wording: Str) -> Bool {
  match sense {
    :line(line) => @get(name) is some(term)
      and any listed in term.wordings { listed.line == line and listed.agrees_with(wording) }
    :singular(singular) => meanings.reduces_to(wording, singular)
  }
}

// `known` has all the wordings that the drafts give an acronym. Returns the line of each that has
// the meaning of one.
pub fn Terms.lines_of(self, name: Str, known: Set<Text>) -> Map<Text, Size> {
  claim every wording, line in result { @is_sense_of(:line(line), name, wording) }

  var lines = Map<Text, Size>()
  term = @get(name) else return lines
  singulars = Set.of(known.keys().flat_map(wording => meanings.singulars_of(wording)))
  for wording in known {
    // A wording on the list follows just one singular, and none if the drafts give its plural. So
    // "bases" there can't tie "base" to "basis", nor "corps" tie "corpses" to "corp".
    tied = term.agreeing(wording).filter(listed => {
      meanings.reductions_of(wording).has(listed.text)
        or (meanings.meaning_of(listed.text, known) == wording and not singulars.has(listed.text))
    })

    if tied.min_by(listed => listed.line) is some(first) { lines[wording] = first.line }
  }

  lines
}
