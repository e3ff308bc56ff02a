// The plain way to write the report, which the fast code has to match byte for byte. It keeps
// everything as text, and remembers nothing from one draft to the next. It shares only the rules
// for a definition at one parenthesis, and for wordings, with the program.
import printf
import unicode
import ./definitions
import ./index { Index, Span }
import ./meanings
import ./plain_scan
import ./plain_terms { Agreed }

// `line` is that of the list of terms, if it has the wording.
data Definition { quote: Text, wording: Text, place: Text, line: Int? }
data Usage { first: Text, count: Int = 0, is_in_prose: Bool = false, given: List<Definition> = [] }
data Section { start: Int, title: Text, is_skipped: Bool = false, usages: Map<Text, Usage> = Map() }

fn is_list_marker(word: Str) -> Bool {
  number = word.strip_suffix(".") else word.strip_suffix(")") else return word is "-" | "*" | "+"
  number.to_u64() is not none
}

fn is_underline(line: Str) -> Bool {
  line.size >= 3 and (line == "=".repeat(line.size) or line == "-".repeat(line.size))
}

// The sections have no usages yet. `titles` has the numbers of lines, and `edges` has the start of
// each line that no definition may wrap onto.
data Outline { sections: List<Section>, titles: Set<Int>, edges: List<Int> }

fn outline_of(file: Str, text: Str, level: Int) -> Outline {
  var sections: List<Section> = [Section { start: 0, title: "{file}:1" }], titles = Set<Int>()
  var start = 0, fence = "", follows_blank = true, edges = List<Int>()
  (is_markdown, lines) = (file.ends_with(".md"), text.split('\n').list())
  for number, whole_line in lines {
    line = whole_line.trim()
    var seen = line
    while seen.char_list().first() is some(char) and "{char}".is_blank() {
      seen = seen[char.utf8_size()..]
    }

    hashes = seen.skip(0, "#")
    has_hashes = 1 <= hashes <= 6 and seen.get(hashes) is none | some(' ' | '\t')
    if has_hashes { edges.push(start + whole_line.size + 1) }
    if fence != "" {
      if line.starts_with(fence) and line.bytes.all(byte => byte == fence[0]) { fence = "" }
    } else {
      words = line.words().list()
      item = words[words.find_where(word => not is_list_marker(word)) else words.size..].join(" ")
      marks = max(item.skip(0, "`"), item.skip(0, "~"))
      if is_markdown and marks >= 3 and not item[marks..].has(item[0]) { fence = item[..marks] }
      is_item = line.starts_with("|")
        or line.starts_with("•")
        or (words.size > 0
          and is_list_marker(words[0])
          and whole_line.trim_suffix("\r").trim_start() != words[0])

      below = (lines.get(number + 1) else "").trim()
      is_text = not (line.is_blank() or is_item or has_hashes or fence != "" or is_underline(line))
      is_underlined = is_markdown and is_text and is_underline(below)
      if is_underlined { edges.extend([start, start + whole_line.size + 1]) }

      is_heading = has_hashes or is_underlined
      own_level = if has_hashes { hashes } else if below.has('=') { 1 } else { 2 }
      if is_markdown and is_heading and own_level <= level {
        if text[..start].is_blank() { sections.clear() }
        heading =
          printf.replace_control_chars(if has_hashes { seen[hashes..].trim() } else { line })
        sections.push(Section { start, title: "{file}:{number + 1} {heading}" })
      }

      kinds = line.char_list().map(char => unicode.category(char).label)
      is_in_capitals = kinds.has("Lu") and not ["Ll", "Lt", "Lm", "Lo"].any(kind => kinds.has(kind))
      if is_in_capitals and (is_heading or (follows_blank and not is_item)) {
        titles.add(number + 1)
      }
    }

    follows_blank = line.is_empty()
    start += whole_line.size + 1
  }

  Outline { sections, titles, edges }
}

// Returns the quote of each definition in `start..end`, by where its acronym is.
pub fn quotes_in(text: Str, start: Int, end: Int) -> Map<Int, Span> {
  index = Index(text)
  var marks = List<Int>(), quotes = Map<Int, Span>()
  for at in start..end {
    if text[at] is '(' | ')' { marks.push(at) }
  }

  for k in 0..marks.size - 1 {
    if text[marks[k]] == ')' { continue }
    before = Span { start: if k == 0 { start } else { marks[k - 1] + 1 }, end: marks[k] }
    inside = Span { start: marks[k] + 1, end: marks[k + 1] }
    for found in definitions.around_parenthesis(index, before, inside) {
      quotes[found.at] = found.quote
    }
  }

  quotes
}

// Returns whether each byte of a Markdown draft is in a comment.
fn hidden_bytes(text: [u8]) -> List<Bool> {
  var opened: Int? = none, hidden = List<Bool>()
  for at in 0..text.size {
    if opened is none and text[at..].starts_with("<!--") { opened = at }
    hidden.push(opened is not none)
    if opened is some(start) and at >= start + 6 and text[..at + 1].ends_with("-->") {
      opened = none
    }
  }

  hidden
}

// `title` is a SECTION line's path, line number and heading.
fn is_named(title: Str, name: Str) -> Bool {
  (path, rest) = title.cut(':')
  heading = (rest else "").cut(' ').1 else ""
  name != "" and (name == path or unicode.upper(name) == unicode.upper(heading))
}

fn sections_of(file: Str, text: Str, level: Int, list: [Agreed], skip: [Text]) -> List<Section> {
  Outline { sections: outline, titles, edges } = outline_of(file, text, level)
  uses = plain_scan.uses_in(text)
  hidden = hidden_bytes(text)
  index = Index(text)
  List.filled_by(outline.size, number => {
    var section = outline[number]
    section.is_skipped = skip.any(name => is_named(outline[number].title, name))
    end = outline.get(number + 1)?.start else text.size
    quotes = quotes_in(text, section.start, end).into_list()
      + plain_terms.quotes_in(text, Span { start: section.start, end }, list)
    for use in uses.filter(use => outline[number].start <= use.at < end) {
      place = "{file}:{use.line}:{use.column}"
      edit usage = section.usages.get_or_insert(use.name, Usage { first: place })
      usage.count += 1
      if section.is_skipped { continue }
      if not titles.has(use.line) { usage.is_in_prose = true }
      possible = quotes.filter_map(((at, span)) => {
        if at != use.at { return none }
        (from, to) = (min(use.at, span.start), max(use.at + 1, span.end))
        if edges.any(line => from < line < to) { return none }
        if file.ends_with(".md") and hidden[from..to].has(true) { return none }
        some(span)
      })

      if plain_terms.best_of(index, use, possible, list) is some(span) {
        quote = text[span.start..span.end]
        wording = plain_terms.wording_in(quote)
        line = list.first_where(agreed => agreed.has(use.name, wording))?.line
        usage.given.push(Definition { quote, wording, place, line })
      }
    }

    section
  })
}

// `usage` adds up all the sections. `meanings` has the first definition of each wording.
data Entry { usage: Usage, is_listed: Bool = false, meanings: List<List<Definition>> = [] }

fn entries_of(sections: [Section], list: [Agreed]) -> Map<Text, Entry> {
  var entries = Map<Text, Entry>()
  for section in sections {
    for name, usage in section.usages {
      if not sections.any(other => not other.is_skipped and other.usages.has(name)) { continue }
      edit total = entries.get_or_insert(name, Entry { usage: Usage { first: usage.first } }).usage
      total.count += usage.count
      total.is_in_prose = total.is_in_prose or usage.is_in_prose
      for new in usage.given {
        if not total.given.any(had => had.wording == new.wording) { total.given.push(new) }
      }
    }
  }

  for number in 0..entries.size {
    is_listed = list.any(agreed => agreed.name == entries.key_at(number))
    edit entry = entries.value_at(number)
    entry.is_listed = is_listed
    known = Set.of(entry.usage.given.map(given => given.wording))
    entry.meanings = entry.usage.given
      .group_by(given => {
        given.line.map(line => "#{line}") else meanings.meaning_of(given.wording, known)
      })
      .values()
  }

  numerals = ["II", "III", "IV", "VI", "VII", "VIII", "IX", "XI", "XII"]
  entries.filter(
    (name, entry) => entry.meanings.size > 0 or entry.is_listed or not numerals.has(name)
  )
}

fn counted(count: Int, noun: Str) -> Text { "{count} {noun}{if count == 1 { "" } else { "s" }}" }

fn summary(name: Str, usage: Usage) -> Text {
  "{name}: {counted(usage.count, "use")}, first at {usage.first}"
}

fn glossary_lines(name: Str, entry: Entry, is_familiar: Bool) -> Text {
  count = entry.meanings.size
  var text = "  {summary(name, entry.usage)}"
  text.add(if is_familiar { ", familiar" } else if count == 0 { ", never defined" } else { "" })
  text.add(if count > 1 { ", {count} conflicting meanings\n" } else { "\n" })
  for number, meaning in entry.meanings {
    label = if count > 1 { "{number + 1}. " } else { "" }
    for given in meaning {
      text.add("      {label}\"{given.quote}\" at {given.place}\n")
    }
  }

  text
}

// Returns the end of a problem's line, or none if the usage doesn't have that problem.
fn reason(problem: Str, usage: Usage, entry: Entry, is_familiar: Bool) -> Text? {
  if problem == "undefined" {
    if is_familiar or usage.given.size > 0 { return none }
    meaning = entry.meanings.first() else return ""
    "; another section defines it, at {meaning[0].place}"
  } else if problem == "used early" {
    given = try usage.given.first()
    if is_familiar or given.place == usage.first { return none }
    "; not defined until {given.place}"
  } else if problem == "conflicting" {
    if entry.meanings.size < 2 { return none }
    var numbers = List<Text>()
    for given in usage.given {
      number = entry.meanings.find_where(all => all.any(one => one.wording == given.wording))
      numbers.push_unique("{(try number) + 1}")
    }

    here = if numbers.is_empty() { "none" } else { "no. {numbers.join(" and ")}" }
    "; of its {entry.meanings.size} meanings, this section gives {here}"
  } else if problem == "off-list" {
    if not entry.is_listed { return none }
    given = try usage.given.first_where(given => given.line is none)
    "; the list doesn't have its definition at {given.place}"
  } else {
    if usage.count == 1 { "" } else { none }
  }
}

// The drafts are named 0.md, 1.md and so on, or .txt if their numbers are in `plain`.
pub fn of(
  drafts: [Text],
  familiar_list: Str,
  level: Int,
  plain: [Int] = [],
  terms_list: Str? = none,
  skip: [Text] = [],
) -> Text {
  list = plain_terms.parse(terms_list else "")
  var sections = List<Section>()
  for number, text in drafts {
    file = if plain.has(number) { "{number}.txt" } else { "{number}.md" }
    sections.append(sections_of(file, text, level, list, skip))
  }

  familiar = plain_scan.uses_in(familiar_list).map(use => unicode.nfc(use.name))
  found = entries_of(sections, list)
  entries = found.filter(
    (_, entry) => entry.usage.is_in_prose or entry.meanings.size > 0 or entry.is_listed
  )
  names = found.keys().sorted_by(name => (unicode.lower(name), name))

  var text = "GLOSSARY\n"
  for name in names {
    if entries.has(name) {
      text.add(glossary_lines(name, entries[name], familiar.has(unicode.nfc(name))))
    }
  }

  unchecked = names.filter(name => not entries.has(name)).join(", ")
  if unchecked != "" {
    text.add("\nNot checked, as they're only in titles of capitals: {unchecked}\n")
  }

  problems = ["undefined", "used early", "conflicting", "off-list", "single-use"].filter(
    problem => problem != "off-list" or terms_list is not none
  )
  var totals = List.filled(problems.size, 0)
  for section in sections {
    if section.is_skipped {
      text.add("\nSECTION {section.title}\n  skipped\n")
      continue
    }

    var lines = ""
    for kind, problem in problems {
      for name, usage in section.usages {
        entry = entries.get(name) else continue
        ending = reason(problem, usage, entry, familiar.has(unicode.nfc(name))) else continue
        lines.add("  {problem.pad_end(11)}  {summary(name, usage)}{ending}\n")
        totals[kind] += 1
      }
    }

    text.add("\nSECTION {section.title}\n{if lines == "" { "  no problems\n" } else { lines }}")
  }

  counts = List.filled_by(problems.size, kind => "{totals[kind]} {problems[kind]}").join(", ")
  text.add("\n{counted(entries.size, "acronym")} in {counted(sections.size, "section")}")
  if skip.size > 0 {
    text.add(" ({sections.count(section => section.is_skipped)} skipped)")
  }

  text + ": {counts}\n"
}
