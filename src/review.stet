// Judges one section, as a reviewer who reads nothing else would.
import ./acronyms
import ./glossary { Entry, Glossary }
import ./index { Index, Span }
import ./tally { Section, Usage }

// A single use is only advice, so it doesn't fail the check.
pub table Problem | label: Str    | fails_check: Bool {
  undefined       | "undefined"   | true
  used_early      | "used early"  | true
  conflicting     | "conflicting" | true
  single_use      | "single-use"  | false
}

// The acronyms that the writers expect every reviewer to know.
pub type Familiar { names: Set<Text> = Set() }

// Takes every acronym in a list, apart from # comments. It finds them as it does in a draft, so
// that "PIs" or "HIV/AIDS" on the list covers what the same words are in a draft.
pub fn Familiar.parse(list: Str) -> Familiar {
  var names = Set<Text>()
  for line in list.lines() {
    (listed, _) = line.cut('#')
    whole = Span { start: 0, end: listed.size }
    acronyms.each_use(Index(listed), whole, (name, _) => { names.add(name) })
  }

  Familiar { names }
}

pub fn Familiar.has(self, name: Str) -> Bool { @names.has(name) }

pub data Finding { problem: Problem, name: Text }

// Returns a section's problems, in the order of their acronyms' first uses.
pub fn findings(section: Section, glossary: Glossary, familiar: Familiar) -> List<Finding> {
  // A familiar acronym is never flagged for a missing or late definition.
  claim every finding in result {
    if finding.problem is :undefined | :used_early { not familiar.names.has(finding.name) }
  }

  // Any other is flagged, unless the reviewer meets it first beside its definition.
  claim every name, usage in section.usages {
    if glossary.entries.has(name) and not familiar.names.has(name) {
      usage.definitions.any(definition => definition.position == usage.first)
        or result.has(Finding { problem: :undefined, name })
        or result.has(Finding { problem: :used_early, name })
    }
  }

  // A conflict is flagged in every section that uses the acronym, even if it's familiar.
  claim every name, _ in section.usages {
    if glossary.entries.get(name) is some(entry) and entry.meanings.size >= 2 {
      result.has(Finding { problem: :conflicting, name })
    }
  }

  // An acronym that's explained at its first use is never called undefined or early.
  claim every finding in result {
    if section.usages.get(finding.name) is some(usage)
        and finding.problem is :undefined | :used_early {
      usage.definitions.is_empty() or usage.definitions[0].position != usage.first
    }
  }

  var found = List<Finding>()
  for name, usage in section.usages {
    entry = glossary.entries.get(name) else continue  // It's a numeral or a word of a title.
    for problem in problems(usage, entry, familiar.has(name)) {
      found.push(Finding { problem, name })
    }
  }

  found
}

fn problems(usage: Usage, entry: Entry, is_familiar: Bool) -> List<Problem> {
  var found = List<Problem>()
  if not is_familiar {
    match usage.definitions.first() {
      none => found.push(:undefined)
      some(definition) => if definition.position != usage.first { found.push(:used_early) }
    }
  }

  if entry.meanings.size > 1 { found.push(:conflicting) }
  if usage.count == 1 { found.push(:single_use) }
  found
}
