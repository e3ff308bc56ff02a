import sim
import ./folders { Outcome, expect_plain_report }
import ./samples

fn report_on(draft: Str, familiar_list: Str = "") -> Outcome {
  var folder = folders.read([draft])
  folder.drafts.names = "a.md\0"
  folder.check(familiar_list)
}

test "the report shows every kind of entry and problem" {
  draft = """
    # AIMS
    The PI studies avian influenza (AI) in DNA and mRNA.
    Both principal investigators (PIs) know AI.
    # Plan
    Our principal
    investigator (PI) uses artificial intelligence (AI).
    # Budget
    The PI pays for AI, and AI helps the PI.
    # Thanks
    """
  expect report_on(draft, "DNA").text == """
    GLOSSARY
      AI: 5 uses, first at a.md:2:33, 2 conflicting meanings
          1. "avian influenza" at a.md:2:33
          2. "artificial intelligence" at a.md:6:49
      DNA: 1 use, first at a.md:2:40, familiar
      mRNA: 1 use, first at a.md:2:48, never defined
      PI: 5 uses, first at a.md:2:5
          "principal investigators" at a.md:3:31
          "principal
    investigator" at a.md:6:15

    Not checked, as they're only in titles of capitals: AIMS

    SECTION a.md:1 AIMS
      undefined    mRNA: 1 use, first at a.md:2:48
      used early   PI: 2 uses, first at a.md:2:5; not defined until a.md:3:31
      conflicting  AI: 2 uses, first at a.md:2:33; of its 2 meanings, this section gives no. 1
      single-use   DNA: 1 use, first at a.md:2:40
      single-use   mRNA: 1 use, first at a.md:2:48

    SECTION a.md:4 Plan
      conflicting  AI: 1 use, first at a.md:6:49; of its 2 meanings, this section gives no. 2
      single-use   PI: 1 use, first at a.md:6:15
      single-use   AI: 1 use, first at a.md:6:49

    SECTION a.md:7 Budget
      undefined    PI: 2 uses, first at a.md:8:5; another section defines it, at a.md:3:31
      undefined    AI: 2 uses, first at a.md:8:17; another section defines it, at a.md:2:33
      conflicting  AI: 2 uses, first at a.md:8:17; of its 2 meanings, this section gives none

    SECTION a.md:9 Thanks
      no problems

    4 acronyms in 4 sections: 3 undefined, 1 used early, 3 conflicting, 4 single-use

    """
}

expect report_on("").has_passed
expect report_on("avian influenza (AI)").has_passed
expect not report_on("an AI").has_passed
expect not report_on("an AI or avian influenza (AI)").has_passed
expect not report_on("avian influenza (AI) or art institute (AI)").has_passed
expect not report_on("# a\u{1b}[2J").text.has('\u{1b}')

// Definitions of AI. Those with the same `sense` mean the same.
table Phrase   | text: Str               | sense: Int {
  flu          | "avian influenza"       | 1
  wrapped_flu  | "Avian\r\n  Influenza"  | 1
  school       | "art institute"         | 2
  schools      | "art institutes"        | 2
  other_school | "arts & industry"       | 3
  french       | "activité–industrielle" | 4
}

type Sentence = long_first(Phrase) | short_first(Phrase) | bare_use | heading

test "quotes are exact, meanings stay apart, and a familiar acronym is never undefined" (
  sentences: List<Sentence>,
  is_familiar: Bool,
) {
  var draft = "", senses = Set<Int>(), is_explained = false, has_surprise = false
  for sentence in sentences {
    draft.add(match sentence {
      :long_first(phrase) => "We like {phrase.text} (AI).\n"
      :short_first(phrase) => "We like AIs ({phrase.text}).\n"
      :bare_use => "We like AI.\n"
      :heading => "# Next\n"
    })

    match sentence {
      :long_first(phrase) | :short_first(phrase) => {
        senses.add(phrase.sense)
        is_explained = true
      }
      :bare_use => has_surprise = has_surprise or not is_explained
      :heading => is_explained = false
    }
  }

  report = report_on(draft, if is_familiar { "AI" } else { "" })
  var quoted_senses = Set<Int>()
  for number, quote in report.text.split('"').list() {
    if number % 2 == 0 { continue }
    expect draft.contains(quote)
    quoted_senses.add((try Phrase.all.first_where(phrase => phrase.text == quote)).sense)
  }

  expect quoted_senses == senses
  expect report.text.contains(", {senses.size} conflicting meanings") == (senses.size > 1)
  is_flagged = report.text.contains("  undefined") or report.text.contains("  used early")
  expect is_flagged == (has_surprise and not is_familiar)
  expect report.has_passed == (not is_flagged and senses.size <= 1)
}

const sample_drafts = embed "../sample/drafts/"

test "the sample proposal gets the plain version's report" {
  drafts = sample_drafts.map(((_, bytes)) => bytes.utf8_lossy())
  expect_plain_report(drafts, "DNA USDA", 1, [0, each(0, 1)])
}

test "generated drafts get the plain version's report" (size: u8, familiar: Bool) {
  drafts = List.filled_by(1 + Sim.below(6), _ => samples.any_draft(Sim.below(Int(size) / 2 + 1)))
  trace(drafts)
  core_of = drafts.map(_ => Sim.below(3))
  plain = List.filled_by(Sim.below(3), _ => Sim.below(6))
  expect_plain_report(drafts, if familiar { "AB ÉB" } else { "" }, Sim.below(3), core_of, plain)
}

test "an off-list line gives the section's first definition that isn't listed" {
  (draft, place) = each(
    ("art institute (AI), ant island (AI), avian influenza (AI)", "1:16"),
    ("avian influenza (AI), art institute (AI), ant island (AI)", "1:38"),
    ("AI, avian influenza (AI), art institute (AI)", "1:42"),
  )
  outcome = folders.read([draft], terms_list: "AI = avian influenza").check("")
  expect outcome.text.count("; the list doesn't have its definition at 0.md:{place}\n") == 1
  expect outcome.text.contains(" 1 conflicting, 1 off-list, 0 single-use")
}

test "with a list of terms, the last line counts off-list lines even if the list is empty" {
  outcome = folders.read(["avian influenza (AI)"], terms_list: "").check("")
  expect outcome.has_passed and outcome.text.ends_with(" 0 conflicting, 0 off-list, 1 single-use\n")
}

test "with a list of terms, generated drafts get the plain version's report" (
  size: u8,
  familiar: Bool,
) {
  drafts = List.filled_by(
    1 + Sim.below(4),
    _ => samples.any_draft_with_terms(Sim.below(Int(size) / 6 + 2)),
  )
  trace(drafts)
  core_of = drafts.map(_ => Sim.below(3))
  plain = List.filled_by(Sim.below(2), _ => Sim.below(4))
  list = samples.terms_list
  expect_plain_report(drafts, if familiar { "AB" } else { "" }, Sim.below(3), core_of, plain, list)
}

test "a wording that no draft has changes no definition, whatever the compounds" (size: u8) {
  drafts = [samples.any_draft(Sim.below(Int(size) / 2 + 1))]
  trace(drafts)
  expect_plain_report(drafts, "", Sim.below(3), [], [], "AB = never used\nII = never used")
}

// Returns the report without its last line.
fn report_skipping(name: Text, drafts: [Text], core_of: [Int] = [], terms: Str? = none) -> Text {
  text = folders.read(drafts, core_of: core_of, terms_list: terms, skip: [name]).check("").text
  text.trim_suffix("\n").cut_last('\n').0
}

test "a skipped section gets one word, and brings no acronym or title into the report" {
  draft = """
    # REFERENCES
    Smith JA. Body mass index (BMI) and IV fluids.

    BOOKS
    # BUDGET
    One FTE.
    # References
    """
  expect report_skipping("references", [draft], terms: each(none, some("IV = intravenous"))) == """
    GLOSSARY
      FTE: 1 use, first at 0.md:6:5, never defined

    Not checked, as they're only in titles of capitals: BUDGET

    SECTION 0.md:1 REFERENCES
      skipped

    SECTION 0.md:5 BUDGET
      undefined    FTE: 1 use, first at 0.md:6:5
      single-use   FTE: 1 use, first at 0.md:6:5

    SECTION 0.md:7 References
      skipped

    """
}

test "a skipped section gives no meaning, but counts and first positions are a plain scan's" {
  drafts: List<Text> = [
    "Chen AI. On avian influenza (AI), body mass (BM), intravenous (IV) fluids and AIMS.\n\nBM",
    "# AIMS\nOur artificial intelligence (AI) tracks BM in Phase IV.",
  ]
  expect report_skipping("0.md", drafts, [0, each(0, 1)]) == """
    GLOSSARY
      AI: 3 uses, first at 0.md:1:6
          "artificial intelligence" at 1.md:2:30
      BM: 3 uses, first at 0.md:1:46, never defined

    Not checked, as they're only in titles of capitals: AIMS

    SECTION 0.md:1
      skipped

    SECTION 1.md:1 AIMS
      undefined    BM: 1 use, first at 1.md:2:41
      single-use   AI: 1 use, first at 1.md:2:30
      single-use   BM: 1 use, first at 1.md:2:41

    """
}

const skip_names: List<Text> = ["", "aims", "AB", "ab ii", "refs", "0.md", "1.md", "1.txt", "2.MD"]

test "with names to skip, generated drafts get the plain version's report" (
  size: u8,
  has_terms: Bool,
) {
  drafts = List.filled_by(1 + Sim.below(4), _ => {
    var draft = ""
    for _ in 0..1 + Sim.below(4) {
      phrases = Sim.below(Int(size) / 24 + 2)
      draft.add(sim.one_of([
        "", "\n# Refs\n", "\n## AB II\n", "\nAB\n===\n", "\n#\n", "\n# Refs 2\n",
      ]))
      draft.add(
        if has_terms { samples.any_draft_with_terms(phrases) } else { samples.any_draft(phrases) }
      )
    }

    draft
  })

  skip = List.filled_by(1 + Sim.below(3), _ => sim.one_of(skip_names))
  trace((drafts, skip))
  core_of = drafts.map(_ => Sim.below(3))
  plain = List.filled_by(Sim.below(2), _ => Sim.below(4))
  list: Str? = if has_terms { samples.terms_list } else { none }
  expect_plain_report(drafts, "ÉB", Sim.below(3), core_of, plain, list, skip)
}
