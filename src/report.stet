// Writes the glossary, each section's problems and a summary.
import printf
import unicode
import ./glossary { Entry, Glossary, Place }
import ./review { Familiar, Finding, Problem }
import ./tally { Section, Usage }

pub data Report { text: Text, has_passed: Bool }

pub fn of(sections: [Section], familiar: Familiar) -> Report {
  gathered = glossary.of(sections)
  var text = "", totals = [0; Problem.all.size]
  add_glossary(edit text, gathered, familiar)
  for section in sections {
    findings = review.findings(section, gathered, familiar)
    add_section(edit text, section, findings, gathered)
    for finding in findings { totals[Int(finding.problem)] += 1 }
  }

  acronyms = counted(gathered.entries.size, "acronym")
  problems = Problem.all.map(problem => "{totals[Int(problem)]} {problem.label}").join(", ")
  text.add("\n{acronyms} in {counted(sections.size, "section")}: {problems}\n")
  has_passed = Problem.all.all(problem => not problem.fails_check or totals[Int(problem)] == 0)
  Report { text, has_passed }
}

fn add_glossary(edit text: Text, gathered: Glossary, familiar: Familiar) {
  text.add("GLOSSARY\n")
  for name in alphabetical(gathered.entries.keys()) {
    entry = gathered.entries[name]
    text.add("  {name}: {counted(entry.count, "use")}, first at {place_text(entry.first)}")
    if familiar.has(name) {
      text.add(", familiar")
    } else if not entry.is_defined() {
      text.add(", never defined")
    }

    is_conflicting = entry.meanings.size > 1
    text.add(if is_conflicting { ", {entry.meanings.size} conflicting meanings\n" } else { "\n" })
    for number, meaning in entry.meanings {
      label = if is_conflicting { "{number + 1}. " } else { "" }

      // A quote is printed byte for byte, even if it has a line break.
      for quote in meaning.quotes {
        text.add("      {label}\"{quote.text}\" at {place_text(quote.place)}\n")
      }
    }
  }

  if not gathered.title_words.is_empty() {
    text.add("\nNot checked, as they're only in titles of capitals: ")
    text.add("{alphabetical(gathered.title_words).join(", ")}\n")
  }
}

fn add_section(edit text: Text, section: Section, findings: [Finding], gathered: Glossary) {
  text.add("\nSECTION {section.file}:{section.line}")
  if section.heading is some(heading) { text.add(" {printf.replace_control_chars(heading)}") }
  text.add(if findings.is_empty() { "\n  no problems\n" } else { "\n" })
  for problem in Problem.all {
    label = problem.label.pad_end(11)
    for finding in findings {
      if finding.problem != problem { continue }
      usage = section.usages[finding.name]
      first = Place { file: section.file, position: usage.first }
      text.add(
        "  {label}  {finding.name}: {counted(usage.count, "use")}, first at {place_text(first)}"
      )
      add_reason(edit text, problem, section.file, usage, gathered.entries[finding.name])
      text.push('\n')
    }
  }
}

fn add_reason(edit text: Text, problem: Problem, file: Str, usage: Usage, entry: Entry) {
  match problem {
    :undefined => if entry.meanings.first() is some(meaning) {
      text.add("; another section defines it, at {place_text(meaning.quotes[0].place)}")
    }
    :used_early => {
      defined = Place { file, position: usage.definitions[0].position }
      text.add("; not defined until {place_text(defined)}")
    }
    :conflicting => {
      here = Set.of(usage.definitions.map(found => entry.meaning_by_wording[found.wording] + 1))
      numbers = here.map(number => "{number}").join(" and ")
      text.add("; of its {entry.meanings.size} meanings, this section gives ")
      text.add(if here.is_empty() { "none" } else { "no. {numbers}" })
    }
    :single_use => {}
  }
}

fn alphabetical(names: [Str]) -> List<Str> { names.sorted_by(name => (unicode.lower(name), name)) }

fn counted(count: Int, noun: Str) -> Text { "{count} {noun}{if count == 1 { "" } else { "s" }}" }

fn place_text(place: Place) -> Text { "{place.file}:{place.position.line}:{place.position.column}" }
