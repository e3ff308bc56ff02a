// Judges each section, as a reviewer who reads nothing else would.
import unicode
import ./acronyms
import ./batches { LaterDefinition, Usage }
import ./glossary { Glossary }
import ./index { Index, Span }

// A single use is only advice, so it doesn't fail the check.
pub table Problem | label: Str    | fails_check: Bool {
  undefined       | "undefined"   | true
  used_early      | "used early"  | true
  conflicting     | "conflicting" | true
  off_list        | "off-list"    | true
  single_use      | "single-use"  | false
}

// The acronyms that the writers expect every reviewer to know. They're in NFC, since an accented
// letter may be stored as one character or as two.
pub type Familiar { names: Set<Text> = Set() }

// A lone CR ends a line too, or one comment would take the rest of such a list with it.
const line_ends = ascii_set("\r\n")

// Takes every acronym in a list, apart from # comments. It finds them as it does in a draft, so
// that "PIs" or "HIV/AIDS" on the list covers what the same words are in a draft.
pub fn Familiar.parse(list: Str) -> Familiar {
  var names = Set<Text>()
  for line in list.split_in(line_ends) {
    (listed, _) = line.cut('#')
    whole = Span { start: 0, end: listed.size }
    acronyms.each_use(Index(listed), whole, (name, _) => { names.add(unicode.nfc(name)) })
  }

  Familiar { names }
}

pub fn Familiar.has(self, name: Str) -> Bool { @names.has(unicode.nfc(name)) }

// What the whole folder says about an acronym. A numeral or a word of a title isn't checked.
pub data Standing { is_checked: Bool, needs_definition: Bool, is_conflicting: Bool }

// Every acronym in the glossary needs a definition, unless it's familiar. Two meanings are a
// conflict, even if the acronym is familiar, and nothing else is.
pub spec fn is_standing_of(
  standing: Standing,
  name: Str,
  glossary: Glossary,
  familiar: Familiar,
) -> Bool {
  standing.is_checked == glossary.entries.has(name)
    and standing.needs_definition
      == (glossary.entries.has(name) and not familiar.names.has(unicode.nfc(name)))
    and standing.is_conflicting
      == (glossary.entries.get(name) is some(entry) and entry.meanings.size >= 2)
}

pub fn standing_of(name: Str, glossary: Glossary, familiar: Familiar) -> Standing {
  claim is_standing_of(result, name, glossary, familiar)

  meanings = glossary.entries.get(name)?.meanings.size
  is_checked = meanings is not none
  Standing {
    is_checked,
    needs_definition: is_checked and not familiar.has(name),
    is_conflicting: (meanings else 0) > 1,
  }
}

// Whether a usage has each problem, in the order of `Problem.all`.
pub type Findings = [Bool; Problem.all.size]

pub spec fn is_unexplained(found: Findings) -> Bool {
  found[Int(Problem.undefined)] or found[Int(Problem.used_early)]
}

// Returns the findings of each usage. `standings` has those of the acronyms, by number, and
// `off_list` says of each wording whether the list of terms should have it but doesn't.
pub fn findings(
  usages: [Usage],
  later: [LaterDefinition],
  standings: [Standing],
  off_list: [Bool],
) -> List<Findings> {
  claim result.size == usages.size

  // An acronym that needs no definition is never flagged for a missing or late one.
  claim every at, usage in usages {
    if not standings[usage.acronym].needs_definition { not is_unexplained(result[at]) }
  }

  // Any other is flagged, unless the reviewer meets it first beside its definition.
  claim every at, usage in usages {
    if standings[usage.acronym].needs_definition and not usage.is_explained {
      is_unexplained(result[at])
    }
  }

  // It's used early if the section defines it later on, and undefined if not.
  claim every at, usage in usages {
    if is_unexplained(result[at]) {
      result[at][Int(Problem.used_early)] == usage.is_defined_later
        and result[at][Int(Problem.undefined)] != usage.is_defined_later
    }
  }

  // A conflict is flagged in every section that uses the acronym, and only a conflict is.
  claim every at, usage in usages {
    result[at][Int(Problem.conflicting)] == standings[usage.acronym].is_conflicting
  }

  claim every at, usage in usages {
    result[at][Int(Problem.single_use)]
      == (standings[usage.acronym].is_checked and usage.count == 1)
  }

  // An acronym that's explained at its first use is never called undefined or early.
  claim every at, usage in usages {
    if usage.is_explained { not is_unexplained(result[at]) }
  }

  // It's off-list just if any of the section's definitions is.
  claim every at, usage in usages {
    result[at][Int(Problem.off_list)]
      == ((usage.is_explained and off_list.get(usage.wording) == true)
        or later.any(one => one.usage == at and off_list.get(one.wording) == true))
  }

  var found = usages.map<Findings>(usage => {
    standing = standings[usage.acronym]
    is_surprise = standing.needs_definition & (not usage.is_explained)
    [
      is_surprise & (not usage.is_defined_later),
      is_surprise & usage.is_defined_later,
      standing.is_conflicting,
      usage.is_explained & (off_list.get(usage.wording) == true),
      standing.is_checked & (usage.count == 1),
    ]
  })

  for definition in later {
    if off_list[definition.wording] { found[definition.usage][Int(Problem.off_list)] = true }
  }

  found
}
