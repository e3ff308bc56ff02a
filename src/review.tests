import ./folders

// Returns the findings for each section of a draft.
fn review_of(draft: Str, familiar_list: Str = "", terms_list: Str? = none) -> List<Text> {
  folder = folders.read([draft], terms_list: terms_list)
  shares = folder.shares
  batch = shares[0].batches[0].1.unpack(batches.acronyms_of_tags(shares[0].vocabulary))
  names = shares[0].vocabulary.names.numbers.keys()
  (gathered, familiar) = (glossary.of(shares, folder.agreed), Familiar.parse(familiar_list))
  standings = names.map(name => standing_of(name, gathered, familiar))
  off_list =
    shares[0].vocabulary.wordings.map((key, _) => folder.agreed.is_off_list(names[key.0], key.1))
  found = findings(batch.usages, batch.later, standings, off_list)
  var at = 0
  batch.sections.map(section => {
    var lines = List<Text>()
    for _ in 0..section.usage_count {
      for problem in Problem.all.filter(problem => found[at][Int(problem)]) {
        lines.push("{names[batch.usages[at].acronym]} {problem.label}")
      }

      at += 1
    }

    lines.join(", ")
  })
}

expect review_of("avian influenza (AI) and AI") == [""]
expect review_of("AI (avian influenza) and AIs") == [""]
expect review_of("AI and avian influenza (AI)") == ["AI used early"]
expect review_of("AI and AI") == ["AI undefined"]
expect review_of("avian influenza (AI)") == ["AI single-use"]
expect review_of("AIMS\n\nPhase II") == [""]

test "a definition doesn't reach another section" {
  expect review_of("avian influenza (AI), AI\n# Next\nAI") == ["", "AI undefined, AI single-use"]
}

test "a conflict is listed wherever the acronym is used, even if it's familiar" {
  draft = "avian influenza (AI), AI\n# B\nart institute (AI), AI\n# C\nAI, AI\n# D\nnothing"
  expect review_of(draft, "AI") == ["AI conflicting", "AI conflicting", "AI conflicting", ""]
}

test "the familiar list is read as a draft is" {
  list = "# not NSF\r\nHIV/AIDS, PIs\r\nCOVID-19  # nor NIH\nR&D"
  draft = "We use HIV AIDS PI COVID R&D NSF NIH ".repeat(2)
  expect review_of(draft, list) == ["NSF undefined, NIH undefined"]
  expect review_of("AI and avian influenza (AI)", "AI") == [""]
  expect review_of("We use NSF and NSF", "# funders\rNSF\r") == [""]
}

test "a remark in parentheses doesn't explain an acronym" {
  expect review_of("We run the statistical analysis (using SAS). SAS is fast.") == ["SAS undefined"]
  expect review_of("We use ML (for modeling). ML is fast.") == ["ML undefined"]
}

test "a heading starts a section after a list item's code, and in drafts that were joined" {
  between = each("1. ```sh\n   run\n   ```\n\n", "\u{feff}")
  expect review_of("avian influenza (AI), AI\n{between}# Next\nAI, AI") == ["", "AI undefined"]
}

test "an acronym in Chinese prose, or after a bullet and a tab, is checked" {
  expect review_of(each("我们使用PCR方法。", "-\tPCR")) == ["PCR undefined, PCR single-use"]
}

test "a definition doesn't start in the heading or the list item above" {
  above = each("## Personnel\n", "* Personnel\n*\t")
  expect review_of("{above}Ivanova (PI) leads. The PI signs.") == ["PI undefined"]
}

test "a familiar acronym is known however its accents are stored" {
  spellings = ["ÉTÉ", "E\u{301}TE\u{301}", "ÉTE\u{301}"]
  (listed, used) = (spellings[each(0..3)], spellings[each(0..3)])
  expect review_of("At {used} and {used}, not ETE or ETE", listed) == ["ETE undefined"]
}

test "a compound is defined even if its long form keeps one of its parts" {
  draft = "real-time PCR (RT-PCR), RT\n# Next\nreverse transcription PCR (RT-PCR), RT"
  expect review_of(draft, "PCR") == ["RT conflicting", "RT conflicting"]
  expect review_of("Co-PI (co-principal investigator), PI") == [""]
}

test "the list of terms neither explains an acronym nor makes it familiar" {
  list = "AI = avian influenza"
  expect review_of("Avian influenza spreads, and AI is AI.", "", list) == ["AI undefined"]
  expect review_of("We study AI and AI.", "AI", list) == [""]
}

test "a definition that isn't listed still explains, but is off-list even if it's familiar" {
  draft = "art institute (AI), AI\n# B\nArt institutes (AIs), AI\n# C\nbig data (BD), BD"
  expect review_of(draft, each("", "AI"), "AI = avian influenza")
    == ["AI off-list", "AI off-list", ""]
  expect review_of(draft, "", "AI = art institute") == ["", "", ""]
}
