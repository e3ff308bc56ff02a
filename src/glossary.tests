import ./folders

// Each draft is read by another core, and the last core has the first.
fn summary_of(drafts: [Text], terms_list: Str? = none) -> List<Text> {
  folder = folders.read(drafts, core_of: [2, 1, 0], terms_list: terms_list)
  glossary = of(folder.shares, folder.agreed)
  lines = glossary.entries.map((name, entry) => {
    quotes = entry.meanings.map(meaning => meaning.quotes.map(quote => quote.text).join(" = "))
    file = folder.drafts.name_of(entry.first.draft).trim_suffix(".md")
    "{name} {entry.count} {file}:{entry.first.position.line} [{quotes.join(" / ")}]"
  })

  lines + glossary.title_words.map(word => "title {word}")
}

expect summary_of(["no acronyms", "\nNSF\n# B\nNSF", "NSF"]) == ["NSF 3 1:2 []"]

test "conflicting meanings are kept apart, even in one section" {
  expect summary_of([
    "avian influenza (AI) or AI (artificial intelligence)",
    "Avian Influenza (AI)",
  ]) == ["AI 3 0:1 [avian influenza / artificial intelligence]"]
}

test "a plural shares its singular's meaning, and both are quoted" {
  expect summary_of(["principal investigators (PIs)", "Principal Investigator (PI)"])
    == ["PI 2 0:1 [principal investigators = Principal Investigator]"]
}

test "a word of a title is an acronym only if the drafts use or define it as one" {
  expect summary_of(["# NSF AIMS\n\nDATA PLAN (DP)", "The NSF agrees."])
    == ["NSF 2 0:1 []", "DP 1 0:3 [DATA PLAN]", "title AIMS", "title DATA", "title PLAN"]
}

expect summary_of(["Phase II uses intravenous (IV) doses."]) == ["IV 1 0:1 [intravenous]"]

test "of the words that look like numerals, only II to XII go unchecked" {
  expect summary_of(["Aims II III IV VI VII VIII IX XI XII"]) == []
  name = each("XIII", "XX", "MD", "CV", "DC", "MI", "LV", "CD")
  expect summary_of(["an {name}"]) == ["{name} 1 0:1 []"]
}

test "an acronym on the list of terms is checked wherever it's used, and only if it is" {
  list = "IV = intravenous\nCMS = Centers for Medicare\nNSF = National Science Foundation"
  expect summary_of(["# CMS PARTNERS\nAim II needs an IV line."], list)
    == ["CMS 1 0:1 []", "IV 1 0:2 []", "title PARTNERS"]
}
