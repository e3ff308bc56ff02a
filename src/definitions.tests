import ./plain_scan

fn find_all(index: Index, section: Span) -> List<Definition> {
  from index

  var found = List<Definition>()
  each_opening(index, section, index.parenthesis_list, (before, inside) => {
    found.append(around_parenthesis(index, before, inside))
  })

  found
}

fn defined_in(text: Str) -> Text {
  index = Index(text)
  found = find_all(index, Span { start: 0, end: text.size })
  found.map(each_one => "{each_one.name}={index.text_of(each_one.quote)}").join("|")
}

const nsf = "NSF=National Science Foundation"

test "the acronym may be in the parentheses" {
  inside =
    each("NSF", "NSFs", "NSF’s", "“NSF”", "**NSF**", "hereafter NSF", "NSF; Li (2020)", "NSF, 1")
  expect defined_in("We thank the new National Science Foundation ({inside}) for it.") == nsf
}

test "the long form may be in the parentheses" {
  inside = each("", "the ") + "National Science Foundation" + each("", "; see below")
  expect defined_in("We thank {each("NSF", "NSF's", "*NSF*", "non-NSF")} ({inside}).") == nsf
}

// What may come first in parentheses. Some words start a remark, and others say that a name
// follows.
const remark_leads = """
  using,See,not,without,including,mostly,e.g.,Contact,which is,see Aim 2 on,we use
  and,as,at,by,for,from,in,into,of,on,per,to,via,with,de,also in,or with,called by
  """

const naming_leads = """
  ,a,an,the,or,la,hereafter,Henceforth,also called,also known as,hereinafter referred to as
  abbreviated as,commonly termed,aka,i.e.,short for
  """

test "parentheses only define an acronym if all that comes first in them introduces a name" {
  (short, long) = each(("ML", "modeling"), ("ML", "machine learning"), ("anti-ML", "modeling"))
  (leads, expected) = each((remark_leads, ""), (naming_leads, "ML={long}"))
  for lead in leads.replace("\n", ",").split(',') {
    // With no words before it, a comma ends an empty clause.
    with_comma = if lead == "" { "" } else { "{lead}," }
    for start in ["{lead} ", "{lead} the ", "{lead} “", "{with_comma} ", "{with_comma} the "] {
      expect (start, defined_in("Our {long} ({start}{short}).")) == (start, expected)
      expect (start, defined_in("Our {short} ({start}{long}).")) == (start, expected)
    }
  }
}

test "the words that qualify an acronym are no remark" {
  agency = "Environmental Protection Agency"
  expect defined_in("the {agency} ({each("US", "U.S.", "the US")} EPA)") == "EPA={agency}"
  expect defined_in("Deep reinforcement learning (deep RL)") == "RL=reinforcement learning"
  expect defined_in("our reinforcement learning (deep RL)") == ""
  expect defined_in("avian influenza and machine learning (AI and ML)") == "ML=machine learning"
}

test "a percentage comes just before the acronym's compound, and after what else qualifies it" {
  before = each("exact", "exact 95%", "exact 97.5%")
  expect defined_in("{before} confidence interval (exact 95% CI)") == "CI=confidence interval"
  expect defined_in("{before} confidence interval (95% non-CI)") == "CI=confidence interval"
  expect defined_in("{before} confidence interval (mostly 95% CI)") == ""
}

test "an acronym before a comma is the one that's defined, though it looks like a lead-in" {
  (lead, rest) = (each("", "the ", "i.e., "), each("1.2", "95% CI", "CR"))
  expect defined_in("a crude odds ratio ({lead}OR, {rest})") == "OR=odds ratio"
  expect defined_in("above-knee amputation ({lead}AKA, {rest})") == "AKA=above-knee amputation"
}

test "what surrounds a long form isn't quoted" {
  expect defined_in("the National Science Foundation's (NSF) aims") == nsf
  expect defined_in("the **National Science Foundation**\n(NSF)") == nsf
  expect defined_in("(with the National Science Foundation (NSF))") == nsf
}

test "a long form is quoted as it's written" {
  long = each(
    "Women’s  Health\r\n  Initiative",
    "water, health, and income",
    "well-being health/illness",
    "W. H. Irwin",
  )
  name = if long.starts_with("well") { "WBHI" } else { "WHI" }
  expect defined_in("Our {long} ({name})") == "{name}={long}"
}

test "of several matches, the one with the most main words wins" {
  expect defined_in("for social services (SS)") == "SS=social services"
  expect defined_in("an amino acid (AA)") == "AA=amino acid"
  expect defined_in("an analysis (ANA)") == "ANA=analysis"
  expect defined_in("used in in vitro fertilization (IVF)") == "IVF=in vitro fertilization"
}

test "each acronym of a compound gets its own words" {
  expect defined_in("liquid chromatography with mass spectrometry (LC-MS)")
    == "LC=liquid chromatography|MS=mass spectrometry"
  expect defined_in("LC/MS (liquid chromatography–mass spectrometry)")
    == "LC=liquid chromatography|MS=mass spectrometry"
  expect defined_in("coronavirus disease 2019 (COVID-19)") == "COVID=coronavirus disease"
  expect defined_in("interleukin-6 (IL-6)") == "IL=interleukin"
  expect defined_in("single-cell RNA sequencing (scRNA-seq)") == "scRNA=single-cell RNA"
  expect defined_in("National Science Foundation (NSF-funded)") == nsf
  expect defined_in("a co-principal investigator (Co-PI)") == "PI=principal investigator"
}

// Words that spell an acronym, and whether they define it from before its parentheses, and from
// parentheses after it.
table Spelling | short: Str | long: Str                | as_leading: Bool | as_following: Bool {
  surname      | "PI"       | "Phillips"               | false            | false
  accented     | "PI"       | "Pépin"                  | false            | false
  capitals     | "PI"       | "PATIL"                  | false            | false
  lower_case   | "PI"       | "phosphatidylinositol"   | true             | true
  two_words    | "PI"       | "Principal Investigator" | true             | true
  hyphenated   | "PI"       | "Principal-Investigator" | true             | true
  disease      | "TB"       | "Tuberculosis"           | true             | true
  acronym      | "TB"       | "TUBERCULOSIS"           | false            | false
  with_acronym | "rRNA"     | "ribosomal RNA"          | true             | true
  longer_name  | "PIP"      | "Phillips"               | true             | true
  two          | "II"       | "Implementation"         | true             | false
  three        | "III"      | "impact in industry"     | true             | false
  four         | "IV"       | "intravenous"            | true             | false
  six          | "VI"       | "Validation"             | true             | false
  seven        | "VII"      | "Visiting"               | true             | false
  eight        | "VIII"     | "Visibility"             | true             | false
  nine         | "IX"       | "inbox"                  | true             | false
  eleven       | "XI"       | "Xenon imaging"          | true             | false
  twelve       | "XII"      | "Xenobiotics"            | true             | false
  thirteen     | "XIII"     | "Xenobiotic imaging"     | true             | true
}

test "an acronym, a name beside PI or what follows a numeral defines nothing, however it's written" {
  spelling = each(Spelling.all)
  for ending in ["", "s", "’s", "-led"] {
    for mark in ["", "**", "\""] {
      (short, long) = ("{mark}{spelling.short}{ending}{mark}", "{mark}{spelling.long}{mark}")
      (leading, following) = ("Dr. {long} ({short})", "Our {short} ({long})")
      expected = "{spelling.short}={spelling.long}"
      expect (leading, defined_in(leading))
        == (leading, if spelling.as_leading { expected } else { "" })
      expect (following, defined_in(following))
        == (following, if spelling.as_following { expected } else { "" })
    }
  }
}

test "the rest of a compound is defined without its PI or its numeral" {
  expect defined_in("Dr. Carlos Phillips’s (Co-PI)") == ""
  expect defined_in("PI-PK (Phosphatidylinositol protein kinase)") == "PK=protein kinase"
  expect defined_in("LC/IV (liquid crystal intravenous)") == "LC=liquid crystal"
}

test "a numeral is only a version if a hyphen joins it to the end of an acronym" {
  (draft, expected) = each(
    ("intramuscular intravenous (IM-IV)", ""),
    ("LC-IV (liquid crystal intravenous)", ""),
    ("intramuscular intravenous (IM/IV)", "IM=intramuscular|IV=intravenous"),
    ("intramuscular intravenous (IM IV)", "IV=intravenous"),
    ("intravenous immunoglobulin (IV-IG)", "IV=intravenous|IG=immunoglobulin"),
    ("non-intravenous (non-IV)", "IV=intravenous"),
    ("inner intravenous (II-IV)", "IV=intravenous"),
    ("Beck Depression Inventories (BDI-IIs)", "BDI=Beck Depression Inventories"),
    ("beck depression inventory ii (BDI-II)", "BDI=beck depression inventory"),
  )
  expect defined_in(draft) == expected
}

expect defined_in("MCMI-IV (MMI), MMI (MCMI-IV) and NIMH-II (NIH-II)") == ""

expect defined_in("whole-body MRSI (WB-MRI)") == "WB=whole-body"

// A part of a compound, what stands for it in the long form, and what that defines.
table Part    | short: Str | long: Str     | defines: Str? {
  spelled     | "RT"       | "real time"   | "RT=real time"
  one_word    | "IL"       | "interleukin" | "IL=interleukin"
  kept        | "PCR"      | "PCR"         | none
  kept_plural | "DNA"      | "DNAs"        | none
  prefix      | "Co"       | "co"          | none
  shortened   | "seq"      | "sequencing"  | none
}

test "a compound defines just the acronyms that are spelled out, in either form" {
  parts = [each(Part.all), each(Part.all), each(Part.all)].first_items(each(2, 3))
  short = parts.map(part => part.short).join("-")
  long = parts.map(part => part.long).join(each(" ", "-"))
  expected = parts.filter_map(part => part.defines).join("|")
  expect defined_in("Our {long} ({short}).") == expected
  expect defined_in("Our {short} ({long}).") == expected
}

test "a phrase ends at the end of a sentence, a paragraph or a list item" {
  gap = each(
    ". ",
    "? ",
    "! ",
    ": ",
    "; ",
    "—",
    "\n\n",
    "\r\n\r\n",
    "\n- ",
    "\n* ",
    " | ",
    ") ",
    "\r",
    "\u{1b}",
  )
  expect defined_in("National{gap}Science Foundation (NSF)") == ""
  expect defined_in("National Science Foundation{gap}(NSF)") == ""
}

expect defined_in("our funder (NSF)") == ""
expect defined_in("National Science Foundation (NSF") == ""
expect defined_in("the NSF (NSF) and HIV (HIV-1) and PIs (PI)") == ""
expect defined_in("AI (which is also important)") == ""
expect defined_in("Office of the Director (OD)") == "OD=Office of the Director"
expect defined_in("Grants to and from the Director (GD)") == "GD=Grants to and from the Director"
expect defined_in("Grants to, by and from the Director (GD)") == ""

table Token | text: Str {
  short     | "AB"
  compound  | "AB-BAs"
  alpha     | "alpha "
  beta      | "Béta "
  both      | "alpha beta "
  small     | "and "
  owner     | "'s "
  stop      | ". "
  newline   | "\n"
  open      | " ("
  close     | ") "
  explained | "(AB)"
}

test "each definition is of a real use, beside it, and in order" (tokens: List<Token>) {
  text = tokens.map(token => token.text).join("")
  uses = plain_scan.uses_in(text)
  var previous = -1
  for definition in find_all(Index(text), Span { start: 0, end: text.size }) {
    Span { start, end } = definition.quote
    expect definition.at > previous
    expect uses.any(use => use.name == definition.name and use.at == definition.at)
    expect text[start].lower_ascii() == definition.name[0].lower_ascii()
    between = text[min(start, definition.at)..max(end, definition.at)]
    expect between.count("(") == 1 and not between.has(')')
    previous = definition.at
  }
}
