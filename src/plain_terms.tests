// The plain way to apply a list of terms: it tries every run of words beside every use, in every
// form. It shares the rules for wordings, letters, gaps and remarks with the program. It doesn't
// know of compounds, or of wordings that end with a stop or a possessive, which examples cover.
import ./definitions { Pairing }
import ./index { Index, Span }
import ./letters { Matcher }
import ./meanings
import ./phrases
import ./plain_scan

// A wording as it's written in the list.
pub data Agreed { name: Text, written: Text, line: Int }

// The list has to be good, and have no comments.
pub fn parse(list: Str) -> List<Agreed> {
  var all = List<Agreed>()
  for line, text in list.lines() {
    (left, some(right)) = text.cut('=') else continue
    for written in right.split('|') {
      all.push(Agreed { name: plain_scan.uses_in(left)[0].name, written: written.trim(), line })
    }
  }

  all
}

pub fn wording_in(text: Str) -> Text {
  meanings.wording_of(Index(text), Span { start: 0, end: text.size })
}

pub fn Agreed.has(self, name: Str, wording: Str) -> Bool {
  own = wording_in(@written)
  known = Set.of([own, "{wording}"])
  name == @name and meanings.meaning_of(own, known) == meanings.meaning_of(wording, known)
}

pub fn words_in(index: Index, span: Span) -> List<Span> {
  var words = List<Span>()
  while index.first_word(words.last()?.end else span.start, span.end) is some(word) {
    words.push(word)
  }

  words
}

// Returns the one of a use's possible long forms that's taken.
pub fn best_of(index: Index, use: plain_scan.Use, possible: [Span], list: [Agreed]) -> Span? {
  leading = possible.filter(span => span.end <= use.at)
  spelling =
    leading.filter(span => is_listed(index, use.name, span, list) and spells(index, use.name, span))
  beaten = leading.filter(span => {
    size = words_in(index, span).size
    not is_listed(index, use.name, span, list)
      and spelling.any(other => words_in(index, other).size < size)
  })

  possible
    .filter(span => not beaten.has(span))
    .min_by(span => (-words_in(index, span).size, span.start))
}

fn is_listed(index: Index, name: Str, span: Span, list: [Agreed]) -> Bool {
  list.any(agreed => agreed.has(name, meanings.wording_of(index, span)))
}

fn spells(index: Index, name: Str, span: Span) -> Bool {
  var matcher = Matcher(name), is_match = false
  for word in reverse words_in(index, span) { is_match = matcher.prepend(index.text_of(word)) }
  is_match
}

// Returns every long form that the list gives each use in a section, by where the use is.
pub fn quotes_in(text: Str, section: Span, list: [Agreed]) -> List<(Int, Span)> {
  index = Index(text)
  words = words_in(index, section)
  uses = plain_scan.uses_in(text).filter(use => section.start <= use.at < section.end)
  var found = List<(Int, Span)>()
  for agreed in list {
    written = Index(agreed.written)
    own = words_in(written, Span { start: 0, end: agreed.written.size })
    for first in 0..words.size - own.size + 1 {
      run = words[first..first + own.size]
      quote = Span { start: run[0].start, end: run[run.size - 1].end }
      if not meanings.agree(meanings.wording_of(index, quote), wording_in(agreed.written)) {
        continue
      }

      if not is_phrase(text, run, agreed.written, own) { continue }
      for use in uses.filter(use => use.name == agreed.name) {
        short = words[words.find_where(word => word.start == use.at) else panic("a use is a word")]
        if is_in_any_form(index, section, short, quote) { found.push((use.at, quote)) }
      }
    }
  }

  found
}

// Whether the words would be one phrase, if the stops that the list has weren't there.
fn is_phrase(text: Str, run: [Span], written: Str, own: [Span]) -> Bool {
  var blanked = copy text.bytes
  for k in 1..run.size {
    for stop in written[own[k - 1].end..own[k].start].bytes.filter(byte => byte is '.' | ':') {
      if blanked[run[k - 1].end..run[k].start].find(stop) is some(at) {
        blanked[run[k - 1].end + at] = ' '
      }
    }
  }

  index = Index(blanked.utf8_lossy())
  every k in 1..run.size {
    phrases.last_word(index, run[k - 1].start, run[k].start, :in_phrase) is not none
  }
}

// Whether a span's last word is the last before `to`, with only spaces and emphasis between.
fn reaches(index: Index, span: Span, to: Int) -> Bool {
  to >= span.end and phrases.last_word(index, span.start, to, :beside_parenthesis)?.end == span.end
}

fn is_in_any_form(index: Index, section: Span, short: Span, long: Span) -> Bool {
  is_in_brackets(index, section, short, long, '(', ')')
    or is_in_brackets(index, section, short, long, '[', ']')
    or (long.end <= short.start and is_joined_by(index, long, short, [", or"]))
    or (short.end <= long.start
      and is_joined_by(index, short, long, ["=", ":", ",", "|"])
      and ends_entry(index, long))
}

fn is_in_brackets(
  index: Index,
  section: Span,
  short: Span,
  long: Span,
  open: u8,
  close: u8,
) -> Bool {
  is_leading = long.start < short.start
  (outer, inner) = if is_leading { (long, short) } else { (short, long) }
  text = index.text[..section.end]
  start = outer.end + (text[outer.end..].find(open) else return false) + 1
  next = start + (text[start..].find_where(byte => byte == open or byte == close) else return false)
  from = if is_leading { end_of_lead_in(index, start, next) } else { start }
  size = text[from..next + 1].find_where(
    byte => byte == close or byte == ';' or (is_leading and byte == ',')
  )
  clause = Span { start: from, end: from + (size else return false) }
  if inner.start < from
      or not reaches(index, outer, start - 1)
      or not reaches(index, inner, clause.end) {
    return false
  }

  if not is_leading { return definitions.only_introduces(index, start, long.start) }
  pairing = Pairing { found: [], short_start: short.start, long_start: long.start }
  definitions.introduces_short_form(
    index,
    clause,
    Span { start: section.start, end: start - 1 },
    pairing,
  )
}

// Returns where `from..to` goes on after each comma that follows introducing words.
fn end_of_lead_in(index: Index, from: Int, to: Int) -> Int {
  comma = from + (index.text[from..to].find(',') else return from)
  last = words_in(index, Span { start: from, end: comma }).last() else return from
  next = words_in(index, Span { start: comma, end: to }).first() else return from
  is_lead_in = not index.text[from..comma].has(';')
    and definitions.only_introduces(index, from, comma)
    and plain_scan.uses_in(index.text_of(last)).is_empty()
    and phrases.is_spacing(index, comma + 1, next.start)
  if is_lead_in { end_of_lead_in(index, comma + 1, to) } else { from }
}

// Whether just the marks of one of these joints are between two spans, with any spacing.
fn is_joined_by(index: Index, left: Span, right: Span, joints: [Str]) -> Bool {
  joints.any(joint => {
    var at = left.end
    for mark in joint.words() {
      start = at + (index.text[at..right.start].find_bytes(mark) else return false)
      if not phrases.is_spacing(index, at, start) { return false }
      at = start + mark.size
      if mark == "or" and (index.words.has(start - 1) or index.words.has(at)) { return false }
    }

    phrases.is_spacing(index, at, right.start)
  })
}

fn ends_entry(index: Index, long: Span) -> Bool {
  rest = index.text[long.end..]
  rest.get(rest.skip(0, ascii_set(" *\r"))) is none | some('\n' | ';' | ',' | '.' | ')' | ']' | '|')
}
