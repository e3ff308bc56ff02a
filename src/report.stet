// Writes the glossary, each section's problems and a summary. The sections are written a batch at a
// time, so that cores can share them and the whole report is never in memory.
import printf
import unicode
import ./batches { Batch, LaterDefinition, Packed, Usage }
import ./glossary { Glossary }
import ./index { Position }
import ./listing { Listing }
import ./review { Familiar, Problem, Standing }
import ./tally { Share }
import ./vocabulary { Place }

pub type Report {
  drafts: read Listing,
  familiar: read Familiar,
  gathered: Glossary,
  legends: List<Legend>,

  // Each batch, in order, and the number of its share.
  pub readonly parts: List<Part>,
}

pub type Part { batch: read Packed, share: Size }

// What to say of one share's acronyms, by their numbers.
data Legend {
  names: List<Str>,
  standings: List<Standing>,
  remarks: List<Remarks>,
  acronym_of: List<Size>,
}

// `elsewhere` follows an undefined use, and `conflict` a conflicting one.
data Remarks { elsewhere: Text = "", conflict: Text = "" }

pub fn Report.new(drafts: Listing, shares: [Share], familiar: Familiar) -> Report {
  gathered = glossary.of(shares)
  var numbered = List<(Size, Part)>()
  for share in 0..shares.size {
    for (number, batch) in shares[share].batches { numbered.push((number, Part { batch, share })) }
  }

  numbered.sort_by(((number, _)) => number)
  legends = shares.map(share => {
    names = share.vocabulary.names.numbers.map((name, _) => name[..])
    Legend {
      names,
      acronym_of: share.vocabulary.defined_acronyms(),
      standings: names.map(name => review.standing_of(name, gathered, familiar)),
      remarks: names.map(name => remarks_on(name, gathered, drafts)),
    }
  })

  Report { drafts, familiar, gathered, legends, parts: numbered.map(((_, part)) => part) }
}

fn remarks_on(name: Str, gathered: Glossary, drafts: Listing) -> Remarks {
  entry = gathered.entries.get(name) else return Remarks {}
  first = entry.meanings.first() else return Remarks {}
  count = entry.meanings.size
  Remarks {
    elsewhere: "; another section defines it, at {place_text(drafts, first.quotes[0].place)}",
    conflict: if count > 1 { "; of its {count} meanings, this section gives " } else { "" },
  }
}

pub fn Report.glossary_text(self) -> Text {
  var text = "GLOSSARY\n"
  for name in alphabetical(@gathered.entries.keys()) {
    entry = @gathered.entries[name]
    first = place_text(@drafts, entry.first)
    text.add("  {name}: {counted(entry.count, "use")}, first at {first}")
    if @familiar.has(name) {
      text.add(", familiar")
    } else if not entry.is_defined() {
      text.add(", never defined")
    }

    is_conflicting = entry.meanings.size > 1
    text.add(if is_conflicting { ", {entry.meanings.size} conflicting meanings\n" } else { "\n" })
    for number, meaning in entry.meanings {
      label = if is_conflicting { "{number + 1}. " } else { "" }

      // A quote is printed byte for byte, even if it has a line break.
      for quote in meaning.quotes {
        text.add("      {label}\"{quote.text}\" at {place_text(@drafts, quote.place)}\n")
      }
    }
  }

  if not @gathered.title_words.is_empty() {
    text.add("\nNot checked, as they're only in titles of capitals: ")
    text.add("{alphabetical(@gathered.title_words).join(", ")}\n")
  }

  text
}

pub data Totals { sections: Int = 0, problems: [Int; Problem.all.size] = [0; Problem.all.size] }

pub fn Totals.add(edit self, more: Totals) {
  @sections += more.sections
  for kind, count in more.problems { @problems[kind] += count }
}

pub fn Totals.has_passed(self) -> Bool {
  Problem.all.all(problem => not problem.fails_check or @problems[Int(problem)] == 0)
}

pub fn Report.summary_text(self, totals: Totals) -> Text {
  acronyms = counted(@gathered.entries.size, "acronym")
  problems = Problem.all.map(problem => "{totals.problems[Int(problem)]} {problem.label}")
  "\n{acronyms} in {counted(totals.sections, "section")}: {problems.join(", ")}\n"
}

const labels: List<Text> = Problem.all.map(problem => "  {problem.label.pad_end(11)}  ")

// Returns what the report says of a part's sections.
pub fn Report.sections_text(self, part: Part) -> (Text, Totals) {
  legend = @legends[part.share]
  batch = part.batch.unpack(legend.acronym_of)
  findings = review.findings(batch.usages, legend.standings)
  var text = "", totals = Totals { sections: batch.sections.size }, start: Size = 0
  for section in batch.sections {
    file = file_name(@drafts, section.draft)
    text.add("\nSECTION {file}:{section.line}")
    if section.heading is some(number) {
      text.add(" {printf.replace_control_chars(batch.headings.key_at(number))}")
    }

    text.push('\n')
    size_before = text.size
    for problem in Problem.all {
      for at in start..start + section.usage_count {
        if not findings[at][Int(problem)] { continue }
        usage = batch.usages[at]
        totals.problems[Int(problem)] += 1
        text.add("{labels[Int(problem)]}{legend.names[usage.acronym]}: {usage.count}")
        text.add(if usage.count == 1 { " use, first at " } else { " uses, first at " })
        add_place(edit text, file, usage.first)
        match problem {
          :undefined => text.add(legend.remarks[usage.acronym].elsewhere)
          :used_early => {
            text.add("; not defined until ")
            add_place(edit text, file, later_definitions(batch, at)[0].position)
          }
          :conflicting => {
            text.add(legend.remarks[usage.acronym].conflict)
            meaning_of = @gathered.meaning_of[part.share]
            add_meanings(edit text, usage, later_definitions(batch, at), meaning_of)
          }
          :single_use => {}
        }

        text.push('\n')
      }
    }

    if text.size == size_before { text.add("  no problems\n") }
    start += section.usage_count
  }

  (text, totals)
}

fn later_definitions(batch: Batch, usage: Size) -> [LaterDefinition] {
  if not batch.usages[usage].is_defined_later { return [] }
  rest = batch.later[batch.later.partition_point(later => later.usage < usage)..]
  rest[..rest.partition_point(later => later.usage == usage)]
}

// Adds the numbers of the meanings that a section gives to an acronym.
fn add_meanings(edit text: Text, usage: Usage, later: [LaterDefinition], meaning_of: [Size]) {
  if later.is_empty() {
    wording = usage.wording else return text.add("none")
    return text.add("no. {meaning_of[wording] + 1}")
  }

  var given = Set<Size>()
  if usage.wording is some(wording) { given.add(meaning_of[wording]) }
  for definition in later { given.add(meaning_of[definition.wording]) }
  text.add("no. {given.map(number => "{number + 1}").join(" and ")}")
}

fn alphabetical(names: [Str]) -> List<Str> { names.sorted_by(name => (unicode.lower(name), name)) }

fn counted(count: Int, noun: Str) -> Text { "{count} {noun}{if count == 1 { "" } else { "s" }}" }

fn file_name(drafts: Listing, draft: listing.Draft) -> Text {
  printf.replace_control_chars(drafts.name_of(draft))
}

fn add_place(edit text: Text, file: Str, position: Position) {
  text.add("{file}:{position.line}:{position.column}")
}

fn place_text(drafts: Listing, place: Place) -> Text {
  var text = ""
  add_place(edit text, file_name(drafts, place.draft), place.position)
  text
}
