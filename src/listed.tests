import sim
import ./folders { quoted_from }
import ./samples { Form }

const sodium = "NA = table salt"

test "listed words define their acronym whatever their spelling or length, and no others do" {
  form = each(Form.all)
  for (short, long) in [
    ("NA", "table salt"),
    ("NA", "a b c d e f g"),
    ("PI", "Phillips"),
    ("IV", "drip"),
  ] {
    draft = "We use: {form.of(short, long)}"
    expect quoted_from(draft, "{short} = {long}") == "{short}={long}"
    expect quoted_from(draft, "{short} = salt lick\nXY = {long}") == ""
  }
}

test "listed words are quoted as the draft has them" {
  long = each("Salt & Pepper", "salt-and-peppers", "salt, and\r\n  pepper", "SALT* and *pepper")
  mark = each("", "**", "_", "\"")
  draft = each(Form.all).of("{mark}NAs{mark}", "{mark}{long}{mark}")
  expect quoted_from("Our {draft}.", "NA = salt and pepper").cut('|').0 == "NA={long}"
}

test "listed words don't cross what ends a phrase" {
  gap = each(
    ". ",
    ": ",
    "; ",
    "? ",
    "—",
    "\n\n",
    "\n- ",
    "\n* ",
    " | ",
    ") ",
    "]",
    "<!-- -->",
    "\u{1b}",
  )
  expect quoted_from(each(Form.all).of("NA", "table{gap}salt"), sodium) == ""
}

test "listed words only cross a full stop or a colon where their wording has the same one" {
  (long, is_defined) = each(
    ("St. Jude: Main Campus", true),
    ("St Jude Main Campus", true),
    ("St.*\n*Jude* Main Campuses", true),
    ("St: Jude Main Campus", false),
    ("St Jude. Main Campus", false),
    ("St. Jude Main. Campus", false),
    ("St... Jude Main Campus", false),
    ("St.\n\nJude Main Campus", false),
  )
  list = "XY = Saint Jude Main. Campus | St Jude Main Campus | St. Jude: Main Campus"
  expect quoted_from(each(Form.all).of("XY", long), list)
    == if is_defined { "XY={long}" } else { "" }
}

test "a wording may end with a full stop or a possessive, but doesn't start with one" {
  form = each(Form.all)
  expect quoted_from(form.of("XY", "Acme Inc."), "XY = Acme Inc.") == "XY=Acme Inc"
  expect quoted_from(form.of("XY", "Boston Children’s"), "XY = Boston Children's")
    == "XY=Boston Children’s"
  expect quoted_from(form.of("XY", "a cell's phase"), "XY = S phase") == ""
}

expect quoted_from("Acme Inc. (XY)", "XY = Acme Inc") == ""
expect quoted_from("table salt's (NA) taste", sodium) == "NA=table salt"
expect quoted_from("stable salt (NA), table salty (NA), table salt, (NA)", sodium) == ""

test "words that contain their acronym don't define it" {
  expect quoted_from(each(Form.all).of("AIDS", "hearing AIDS"), "AIDS = hearing aids") == ""
}

test "listed words define nothing in a comment, or across the edge of a heading or a section" {
  form = each(Form.all)
  (phrase, wrapped) = (form.of("NA", "table salt"), form.of("NA", "table\nsalt"))
  for draft in ["<!-- {phrase} -->", "## {wrapped}", "{wrapped}\n---", "{wrapped}\n==="] {
    expect (draft, quoted_from(draft, sodium)) == (draft, "")
  }
}

test "a remark in parentheses defines nothing, though its words are listed" {
  (lead, is_defined) = each(("also called the", true), ("using", false), ("for", false))
  draft = each("table salt ({lead} NA, 2020)", "NA ({lead} table salt; see below)")
  expect quoted_from(draft, sodium) == if is_defined { "NA=table salt" } else { "" }
}

test "the long form with the most words is taken, if the listed ones don't spell the acronym" {
  list = "AD = dementia | mild senile dementia | senile dementia"
  for long in ["dementia", "alcoholic dementia", "senile dementia", "mild senile dementia"] {
    expect quoted_from("Our {long} (AD) and AD ({long}).", list) == "AD={long}"
  }

  // The longer ones aren't possible here.
  expect quoted_from("mild senile dementia (mild AD)", list) == "AD=senile dementia"
  expect quoted_from("senile\ndementia (AD)\n---", list) == "AD=dementia"
}

// Listed words that spell their acronym, and what a draft may have after them.
table SelfSpelled | short: Str | long: Str            | rest: Str {
  one_word        | "TTX"      | "tetrodotoxin"       | ""
  capitals        | "TTX"      | "TETRODOTOXIN"       | ""
  two_words       | "MMR"      | "mismatch repair"    | ""
  possessive      | "MMS"      | "Mommsen's syndrome" | ""
  with_number     | "CCK-8"    | "cholecystokinin-8"  | ""
  before_number   | "CCK-8"    | "cholecystokinin"    | "-8"
}

test "no words before them lengthen listed words that spell their acronym" (term: SelfSpelled) {
  initial = term.short[..1]
  words = ["{initial}ell", "{initial.lower_ascii()}ells,", "with", "the", "other"]
  before = List.filled_by(1 + Sim.below(3), _ => sim.one_of(words)).join(" ")
  draft = "{before} {term.long}{term.rest} ({sim.one_of(["", "or "])}{term.short})"
  expect (draft, quoted_from(draft, "{term.short} = {term.long}"))
    == (draft, "{term.short.cut('-').0}={term.long}")
}

test "listed words that spell their acronym still win if a longer wording takes them in" {
  list = "CCK = cholecystokinin | of cholecystokinin-8"
  expect quoted_from("cuts of cholecystokinin-8 (CCK-8)", list) == "CCK=of cholecystokinin-8"
}

// Spelling gives CCS the words of both, and so gives CCK the two before those.
expect quoted_from(
  "cold cakes, cholecystokinin and coccidiosis (CCK/CCS)",
  "CCK = cholecystokinin\nCCS = coccidiosis",
) == "CCK=cholecystokinin|CCS=coccidiosis"

test "only an unlisted run before the parentheses gives way to listed words that spell" {
  list = "CCA = carcinoma | colon carcinoma | of carcinoma | bile duct cancer"
  (draft, expected) = each(
    ("colon carcinoma (CCA)", "CCA=colon carcinoma"),
    ("cases of carcinoma (CCA)", "CCA=of carcinoma"),
    ("common bile duct cancer (CCA)", "CCA=bile duct cancer"),
    ("cases with carcinoma (CCA, bile duct cancer)", "CCA=bile duct cancer"),
    ("cervical cancer (CCA, carcinoma)", "CCA=cervical cancer"),
    ("CCA (commonly carcinoma)", "CCA=commonly carcinoma"),
    ("rare cervical carcinoma (rare CCA)", "CCA=cervical carcinoma"),
    ("low-grade cervical carcinoma (LG-CCA)", "LG=low-grade|CCA=carcinoma"),
  )
  expect quoted_from(draft, list) == expected
}

test "listed words may take in a compound's ordinary parts, or leave them unexplained" {
  (short, long) = each(
    ("COVID-19", "coronavirus disease 2019"),
    ("SF-36", "36-item short form survey"),
    ("EQ-5D-5L", "EuroQol five-level scale"),
    ("5-FU", "5-fluorouracil"),
  )
  expect quoted_from("Our {each(Form.all).of(short, long)}", "{short} = {long}")
    .ends_with("={long}")
}

test "each acronym of a compound gets its own words, listed or spelled" {
  (draft, expected) = each(
    ("table salt and black pepper (NA/BP)", "NA=table salt|BP=black pepper"),
    ("BP/NA (black pepper and table salt)", "BP=black pepper|NA=table salt"),
    ("NA-PCR (table salt PCR)", "NA=table salt"),
    ("table salt-9 (NA-9)", "NA=table salt"),
    ("table salt (NA/BP)", ""),
  )
  expect quoted_from(draft, sodium) == expected
}

test "a definition by spelling still counts, whether or not its section uses a listed acronym" {
  expect quoted_from("nitric acid (NA), BP (black pepper)\n# B\nbig data (BD)", sodium)
    == "NA=nitric acid|BP=black pepper|BD=big data"
}

test "square brackets are read as parentheses are, but only for listed words" {
  (draft, expected) = each(
    ("(table salt [NA] and black pepper [BP])", "NA=table salt"),
    ("table salt [the NA, 2020]", "NA=table salt"),
    ("NA [the table salt; (see below)]", "NA=table salt"),
    ("table salt and black pepper [NA/BP]", "NA=table salt"),
    ("natural table salt [NA]", "NA=table salt"),
    ("nitric acid [NA], NA [nitric acid]", ""),
    ("table salt [using NA], NA [for table salt]", ""),
    ("table salt [NA), table salt (NA]", ""),
    ("table salt [NA\n# Next\n]", ""),
  )
  expect quoted_from(draft, sodium) == expected
}

test "only a comma and \"or\" may join a long form to the acronym after it" {
  (joint, is_defined) = each(
    (",\nor ", true),
    (", or\r\n", true),
    (",” or “", true),
    (", OR ", true),
    (" or ", false),
    (", ", false),
    (", nor ", false),
    (", or the ", false),
    (", or, ", false),
    (",, or ", false),
    ("., or ", false),
    (", or\n\n", false),
    (",\n* or ", false),
    (", or BP/", false),
  )
  expect quoted_from("table salt{joint}NA", sodium) == if is_defined { "NA=table salt" } else { "" }
}

expect quoted_from("nitric acid, or NA; black pepper, or BP", sodium) == ""
expect quoted_from("## table salt,\nor NA\n\n## table salt, or\nNA", sodium) == ""

test "a legend's long form has to be followed by the line's end or by punctuation" {
  (ending, is_defined) = each(
    ("", true),
    ("** \r\nis white", true),
    (";", true),
    (", which", true),
    ("”.", true),
    (")", true),
    ("]", true),
    (" | x", true),
    (" mines", false),
    ("-based.", false),
    ("’s.", false),
    (": x", false),
    ("?", false),
    (" (x)", false),
    (" <!-- -->", false),
  )
  expect quoted_from("NA{each("=", ": ", ", ", " | ")}table salt{ending}", sodium)
    == if is_defined { "NA=table salt" } else { "" }
}

test "only one mark may join a legend's acronym to its long form" {
  (joint, is_defined) = each(
    (":** ", true),
    (" =\n  ", true),
    ("\n: ", true),
    (" ", false),
    ("; ", false),
    (" - ", false),
    (" == ", false),
    (" | | ", false),
    (" |\n| ", false),
    (", the ", false),
    (":\n\n", false),
    (":\n* ", false),
    ("/BP = ", false),
  )
  expect quoted_from("NA{joint}table salt", sodium) == if is_defined { "NA=table salt" } else { "" }
}

expect quoted_from("NA = nitric acid; BP = black pepper", sodium) == ""
expect quoted_from("## NA:\ntable salt\n\n## NA\n= table salt", sodium) == ""

test "one use takes the long form with the most words in any form, and on a tie the earliest" {
  list = "NA = salt | table salt | sea salt | salt, fine grain"
  (draft, expected) = each(
    ("NA = salt, fine grain.", "NA=salt, fine grain"),
    ("NA = salt, fine grain size.", "NA=salt"),
    ("salt, or NA (sea salt)", "NA=sea salt"),
    ("salt, or NA (nitric acid)", "NA=nitric acid"),
    ("table salt, or NA [sea salt]", "NA=table salt"),
    ("nitric acid (NA, sea salt)", "NA=nitric acid"),
    ("nitric acid (NA, salt, fine grain)", "NA=salt, fine grain"),
  )
  expect quoted_from(draft, list) == expected
}
