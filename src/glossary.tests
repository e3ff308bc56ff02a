import ./folders

// Each draft is read by another core, and the last core has the first.
fn summary_of(drafts: [Text], terms_list: Str? = none) -> List<Text> {
  folder = folders.read(drafts, core_of: [2, 1, 0], terms_list: terms_list)
  glossary = of(folder.shares, folder.agreed)
  lines = glossary.entries.map((name, entry) => {
    quotes = entry.meanings.map(meaning => meaning.quotes.map(quote => quote.text).join(" = "))
    file = folder.drafts.name_of(entry.first.draft).trim_suffix(".md")
    "{name} {entry.count} {file}:{entry.first.position.line} [{quotes.join(" / ")}]"
  })

  lines + glossary.title_words.map(word => "title {word}")
}

expect summary_of(["no acronyms", "\nNSF\n# B\nNSF", "NSF"]) == ["NSF 3 1:2 []"]

test "conflicting meanings are kept apart, even in one section" {
  expect summary_of([
    "avian influenza (AI) or AI (artificial intelligence)",
    "Avian Influenza (AI)",
  ]) == ["AI 3 0:1 [avian influenza / artificial intelligence]"]
}

test "a plural shares its singular's meaning, and both are quoted" {
  expect summary_of(["principal investigators (PIs)", "Principal Investigator (PI)"])
    == ["PI 2 0:1 [principal investigators = Principal Investigator]"]
}

test "a word of a title is an acronym only if the drafts use or define it as one" {
  expect summary_of(["# NSF AIMS\n\nDATA PLAN (DP)", "The NSF agrees."])
    == ["NSF 2 0:1 []", "DP 1 0:3 [DATA PLAN]", "title AIMS", "title DATA", "title PLAN"]
}

expect summary_of(["Phase II uses intravenous (IV) doses."]) == ["IV 1 0:1 [intravenous]"]

test "of the words that look like numerals, only II to XII go unchecked" {
  expect summary_of(["Aims II III IV VI VII VIII IX XI XII"]) == []
  name = each("XIII", "XX", "MD", "CV", "DC", "MI", "LV", "CD")
  expect summary_of(["an {name}"]) == ["{name} 1 0:1 []"]
}

test "an acronym on the list of terms is checked wherever it's used, and only if it is" {
  list = "IV = intravenous\nCMS = Centers for Medicare\nNSF = National Science Foundation"
  expect summary_of(["# CMS PARTNERS\nAim II needs an IV line."], list)
    == ["CMS 1 0:1 []", "IV 1 0:2 []", "title PARTNERS"]
}

// Returns the meanings of AB, where each of the long forms defines it in turn.
fn meanings_given(long_forms: [Str], terms_list: Str) -> Text {
  drafts = long_forms.map(long => "Our {long} (AB).")
  summary_of(drafts, terms_list)[0].cut('[').1.map(rest => "{rest.trim_suffix("]")}") else ""
}

test "the wordings of one line are one meaning, and those of two lines are two" {
  list = "AB = alpha beta | amino bases\nAB = art book\nBA = alpha beta | art book"
  expect meanings_given(["Amino base", "alpha betas", "alpha-beta"], list)
    == "Amino base = alpha betas = alpha-beta"
  expect meanings_given(["art book", "amino base", "art books"], list)
    == "art book = art books / amino base"
  expect meanings_given(["ant bed", "alpha beta", "ant beds"], list)
    == "ant bed = ant beds / alpha beta"
}

test "words that agree with two lines have the earlier one's meaning" {
  expect meanings_given(["air base", "air basis", "air bases"], "AB = air basis\nAB = air base")
    == "air base / air basis = air bases"
}

test "a wording on the list doesn't tie two others together" {
  expect meanings_given(["air basis", "air base", "air bases"], "AB = air bases")
    == "air basis / air base = air bases"
  expect meanings_given(["air bu", "air buses", "air bus"], "AB = air bus")
    == "air bu / air buses = air bus"
}

// Words that are close in spelling. Those with the same `sense` are a singular and its plural.
table Noun | sense: Int {
  base     | 1
  basis    | 2
  book     | 3
  books    | 3
  body     | 4
  bodies   | 4
  bed      | 5
}

test "two meanings are joined just if one line of the list has both" (
  given: List<Noun>,
  lines: List<List<Noun>>,
) {
  // A line leaves out what an earlier one has, which would make it bad.
  var list = "", line_of = Map<Int, Int>()
  for number, line in lines {
    nouns = line.filter(noun => line_of.get_or_insert(noun.sense, number) == number)
    if nouns.size > 0 {
      list.add("AB = {nouns.map(noun => "air {noun.name}").join(" | ")}\n")
    }
  }

  drafts = given.map(noun => "Our air {noun.name} (AB).")
  folder = folders.read(drafts, core_of: [2, 1, 0], terms_list: list)
  found = of(folder.shares, folder.agreed).entries.get("AB")?.meanings else []
  numbers = given.map(noun => {
    found.find_where(meaning => meaning.quotes.any(quote => quote.text == "air {noun.name}"))
  })

  for a in 0..given.size {
    expect numbers[a] is not none
    for b in 0..a {
      (first, second) = (given[a].sense, given[b].sense)
      is_one_line = line_of.has(first) and line_of.get(first) == line_of.get(second)
      expect (numbers[a] == numbers[b]) == (first == second or is_one_line)
    }
  }
}
