// Writes the glossary, each section's problems and a summary. The sections are written a batch at a
// time, so that cores can share them and the whole report is never in memory.
import printf
import unicode
import ./batches { Batch, LaterDefinition, Packed, Usage }
import ./glossary { Entry, Glossary }
import ./index { Position, Span }
import ./listing { Listing }
import ./page { Page, Snippets }
import ./review { Familiar, Findings, Problem, Standing }
import ./tally { Share }
import ./vocabulary { Place }

pub type Report {
  drafts: read Listing,
  familiar: read Familiar,
  gathered: Glossary,
  snippets: Snippets,
  legends: List<Legend>,

  // Each batch, in order, and the number of its share.
  pub readonly parts: List<Part>,
}

pub type Part { batch: read Packed, share: Size }

// What to say of one share's acronyms, by their numbers.
data Legend { standings: List<Standing>, remarks: List<Remarks>, acronym_of: List<Size> }

// The snippets for one acronym. `elsewhere` follows an undefined use, and `conflict` a conflicting
// one.
data Remarks { name: Span, elsewhere: Span, conflict: Span }

pub fn Report.new(drafts: Listing, shares: [Share], familiar: Familiar) -> Report {
  gathered = glossary.of(shares)
  var numbered = List<(Size, Part)>()
  for share in 0..shares.size {
    for (number, batch) in shares[share].batches { numbered.push((number, Part { batch, share })) }
  }

  numbered.sort_by(((number, _)) => number)
  var snippets = Snippets()
  nothing = snippets.add("")
  remarks = gathered.entries.map((name, entry) => remarks_on(name, entry, drafts, edit snippets))
  legends = shares.map(share => {
    names = share.vocabulary.names.numbers
    Legend {
      standings: names.map((name, _) => review.standing_of(name, gathered, familiar)),
      remarks: names.map((name, _) => match gathered.entries.position(name) {
        some(number) => remarks[number]
        none => Remarks { name: nothing, elsewhere: nothing, conflict: nothing }
      }),
      acronym_of: batches.acronyms_of_terms(share.vocabulary),
    }
  })

  Report { drafts, familiar, gathered, snippets, legends, parts: numbered.map(((_, part)) => part) }
}

fn remarks_on(name: Str, entry: Entry, drafts: Listing, edit snippets: Snippets) -> Remarks {
  first = entry.meanings.first().map(meaning => place_text(drafts, meaning.quotes[0].place))
  count = entry.meanings.size
  Remarks {
    name: snippets.add("{name}: "),
    elsewhere: snippets.add(first.map(place => "; another section defines it, at {place}") else ""),
    conflict: snippets.add(
      if count > 1 { "; of its {count} meanings, this section gives " } else { "" }
    ),
  }
}

pub fn Report.glossary_text(self) -> Text {
  var text = "GLOSSARY\n"
  for name in alphabetical(@gathered.entries.keys()) {
    entry = @gathered.entries[name]
    first = place_text(@drafts, entry.first)
    text.add("  {name}: {counted(entry.count, "use")}, first at {first}")
    if @familiar.has(name) {
      text.add(", familiar")
    } else if not entry.is_defined() {
      text.add(", never defined")
    }

    is_conflicting = entry.meanings.size > 1
    text.add(if is_conflicting { ", {entry.meanings.size} conflicting meanings\n" } else { "\n" })
    for number, meaning in entry.meanings {
      label = if is_conflicting { "{number + 1}. " } else { "" }

      // A quote is printed byte for byte, even if it has a line break.
      for quote in meaning.quotes {
        text.add("      {label}\"{quote.text}\" at {place_text(@drafts, quote.place)}\n")
      }
    }
  }

  if not @gathered.title_words.is_empty() {
    text.add("\nNot checked, as they're only in titles of capitals: ")
    text.add("{alphabetical(@gathered.title_words).join(", ")}\n")
  }

  text
}

pub data Totals { sections: Int = 0, problems: [Int; Problem.all.size] = [0; Problem.all.size] }

pub fn Totals.add(edit self, more: Totals) {
  claim every kind, count in more.problems { @problems[kind] == (old @problems)[kind] + count }

  @sections += more.sections
  for kind, count in more.problems { @problems[kind] += count }
}

pub fn Totals.has_passed(self) -> Bool {
  claim result
    == (@problems[Int(Problem.undefined)] == 0
      and @problems[Int(Problem.used_early)] == 0
      and @problems[Int(Problem.conflicting)] == 0)

  Problem.all.all(problem => not problem.fails_check or @problems[Int(problem)] == 0)
}

pub fn Report.summary_text(self, totals: Totals) -> Text {
  acronyms = counted(@gathered.entries.size, "acronym")
  problems = Problem.all.map(problem => "{totals.problems[Int(problem)]} {problem.label}")
  "\n{acronyms} in {counted(totals.sections, "section")}: {problems.join(", ")}\n"
}

// Returns what the report says of a part's sections.
pub simd fn Report.sections_text(self, part: Part) -> (List<u8>, Totals) {
  legend = @legends[part.share]
  batch = part.batch.unpack(legend.acronym_of)
  findings = review.findings(batch.usages, legend.standings)
  flagged = Problem.all.map(problem => flagged_with(problem, findings))

  var totals = Totals { sections: batch.sections.size }, local = Snippets(), end: Size = 0
  var out = Page(usual_line_size * (batch.sections.size + flagged.sum(usages => usages.size)))
  headings =
    batch.headings.map((heading, _) => local.add(" {printf.replace_control_chars(heading)}"))
  var later_onward = batch.later[..]
  for section in batch.sections {
    file = local.add(file_name(@drafts, section.draft))
    out.add("\nSECTION ")
    out.add_snippet(local, file)
    out.add(":")
    out.add_number(section.line)
    if section.heading is some(number) { out.add_snippet(local, headings[number]) }
    out.add("\n")

    // Writing the report pushes these out of the cache, so they're fetched ahead of their use.
    for usage in batch.usages[end..][..section.usage_count] {
      @snippets.prefetch(legend.remarks[usage.acronym].name)
    }

    end += section.usage_count
    for usage in batch.usages[end..].first_items(section.usage_count) {
      legend.remarks.prefetch(usage.acronym)
    }

    later = later_onward[..later_onward.find_where(one => one.usage >= end) else later_onward.size]
    later_onward = later_onward[later.size..]
    context = Context { share: part.share, local, file, later }
    size_before = out.bytes.size
    for kind, usages in flagged {
      // So far, the total is also how many of this kind have been written.
      while usages.get(totals.problems[kind]) is some(at) and at < end {
        totals.problems[kind] += 1
        @add_finding(edit out, Problem.all[kind], batch.usages[at], at, context)
      }
    }

    if out.bytes.size == size_before { out.add("  no problems\n") }
  }

  (out.bytes, totals)
}

const usual_line_size = 120

// What a section's findings have in common. `file` is one of the `local` snippets.
data Context { share: Size, local: read Snippets, file: Span, later: [LaterDefinition] }

// `at` is the usage's position in its batch.
inline fn Report.add_finding(
  self,
  edit out: Page,
  problem: Problem,
  usage: Usage,
  at: Size,
  context: Context,
) {
  remarks = @legends[context.share].remarks[usage.acronym]
  out.add(labels[Int(problem)][..label_size])
  out.add_snippet(@snippets, remarks.name)
  out.add_number(usage.count)
  out.add_first(" uses", 4 + Int(usage.count != 1))
  out.add(", first at ")
  add_place(edit out, context, usage.first)
  match problem {
    :undefined => out.add_snippet(@snippets, remarks.elsewhere)
    :used_early => {
      out.add("; not defined until ")
      add_place(edit out, context, definitions_of(at, context.later)[0].position)
    }
    :conflicting => {
      out.add_snippet(@snippets, remarks.conflict)
      later = if usage.is_defined_later { definitions_of(at, context.later) } else { [] }
      add_meanings(edit out, usage, later, @gathered.meaning_of[context.share])
    }
    :single_use => {}
  }

  out.add("\n")
}

const label_size = 15
const labels: List<Text> = Problem.all.map(problem => "  {problem.label}".pad_end(label_size))

// Returns the positions of the usages that have a problem. It takes no branch for each.
inline fn flagged_with(problem: Problem, findings: [Findings]) -> List<Size> {
  var flagged = List<Size>.filled(findings.size, 0), count = 0
  for at, found in findings {
    flagged[count] = at
    count += Int(found[Int(problem)])
  }

  flagged.truncate(count)
  flagged
}

fn definitions_of(usage: Size, all: [LaterDefinition]) -> [LaterDefinition] {
  rest = all[all.partition_point(later => later.usage < usage)..]
  rest[..rest.partition_point(later => later.usage == usage)]
}

// Adds the numbers of the meanings that a section gives to an acronym.
inline fn add_meanings(edit out: Page, usage: Usage, later: [LaterDefinition], meaning_of: [Size]) {
  if later.is_empty() {
    if not usage.is_explained { return out.add("none") }
    out.add("no. ")
    return out.add_number(meaning_of[usage.wording] + 1)
  }

  var given = Set<Size>()
  if usage.is_explained { given.add(meaning_of[usage.wording]) }
  for definition in later { given.add(meaning_of[definition.wording]) }
  out.add("no. {given.map(number => "{number + 1}").join(" and ")}")
}

fn alphabetical(names: [Str]) -> List<Str> { names.sorted_by(name => (unicode.lower(name), name)) }

fn counted(count: Int, noun: Str) -> Text { "{count} {noun}{if count == 1 { "" } else { "s" }}" }

fn file_name(drafts: Listing, draft: listing.Draft) -> Text {
  printf.replace_control_chars(drafts.name_of(draft))
}

inline fn add_place(edit out: Page, context: Context, position: Position) {
  out.add_snippet(context.local, context.file)
  out.add(":")
  out.add_number(position.line)
  out.add(":")
  out.add_number(position.column)
}

fn place_text(drafts: Listing, place: Place) -> Text {
  "{file_name(drafts, place.draft)}:{place.position.line}:{place.position.column}"
}
