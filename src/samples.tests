// Builds texts for the generated tests, out of pieces that sit on the edges of the scanner's rules.
import sim

pub table Piece  | text: Str {
  capital        | "A"
  capitals       | "AZ"
  lower          | "az"
  plural         | "s"
  digits         | "09"
  ampersand      | "&"
  space          | " "
  newline        | "\n"
  open           | "("
  close          | ")"
  near_misses    | "@[`\{/:'*"
  wide_capital   | "É"
  wide_lower     | "é"
  accent         | "\u{301}"
  curly_quote    | "’"
  emoji          | "\u{26a0}\u{fe0f}"
  no_case        | "中"
  widest_capital | "\u{10400}"
  long_word      | "ABCDEFGHIJKLMNOPQRSTUVWXYZABCD"
  long_gap       | "                                                                      "
}

// Moves the pieces to any place in a block.
pub type Indent = Int where 0 <= it <= 64

pub fn text_of(indent: Indent, pieces: [Piece]) -> Text {
  " ".repeat(indent) + pieces.map(piece => piece.text).join("")
}

const short_forms: [Str] = [
  "AB", "AB", "AB", "ABs", "AA", "SB", "AB's", "AB-BA", "AB-x", "x/AB", "ÉB", "II", "ABCDEFGH",
  "ABCDEFGHs", "ABCDEFGHI", "McBride", "AB-II", "95% AB", "i.e., AB", "see AB", "AB, 2020",
  "Li, 2020",
]

const long_forms: [Str] = [
  "alpha beta",
  "alpha beta",
  "alpha beta",
  "Alpha\nBeta",
  "alpha betas",
  "art of bees",
  "alphabet",
  "an apple",
  "amino acid",
  "s beta",
  "école belge",
  "alpha beta, beta alpha",
  "the alpha beta",
  "inner island",
  "a bb c d e f g h",
  "a bb c d e f g h i",
  "alpha beta; see AB",
  "alpha beta BA",
  "alpha beta-II",
]

const joints: [Str] = [
  " ",
  " ",
  " ",
  ". ",
  ", ",
  "",
  "-",
  "’",
  "x",
  "é",
  " an ",
  " all ",
  "“",
  "(",
  ")",
  "\n",
  "\n\n",
  "\r\n",
  "\n# ",
  "\n# AIMS\n",
  "\n  ## ",
  "<!--",
  "-->",
  " --> ",
  "\n===\n",
  "\n --- \r\n",
  "\nAIMS\n---\n",
  "\n```\n",
  "\n\n- ",
  "\n\n*\t",
  "\n\n1. ",
  "\n\n12)\t",
  "\n\n中",
  "\n\u{feff}# ",
  "\n1. ```\n",
]

// Prose in which a few acronyms are defined again and again, with all sorts of text around them.
pub fn any_draft(phrases: Int) -> Text {
  var draft = ""
  for _ in 0..phrases {
    (short, long) = (sim.one_of(short_forms), sim.one_of(long_forms))
    gap = sim.one_of([" ", " ", " ", " ", "", "\n", "** "])
    draft.add(match Sim.below(5) {
      0 | 1 => "{long}{gap}({short})"
      2 => "{short}{gap}({long})"
      3 => "{short}"
      else => "{long}"
    })

    draft.add(sim.one_of(joints))
  }

  draft
}

// A list of terms for `any_draft_with_terms`, which has some of its long forms.
pub const terms_list = """
  AB = alpha beta | table salt | beta | St. Ann: alpha beta
  AB = salts & pepper | salt, coarse
  AA = amana | of amana
  II = inner island | islands
  PI = Phillips
  XY = never used
  """

const listed_short_forms: [Str] = [
  "AB", "AB", "AB", "ABs", "AA", "AA", "II", "PI", "CD", "the AB", "see AB", "95% AB", "i.e., AB",
]

const listed_long_forms: [Str] = [
  "alpha beta",
  "Alpha\nBetas",
  "amino beta",
  "table salt",
  "table. salt",
  "St. Ann: alpha beta",
  "St Ann. alpha beta",
  "salts and pepper",
  "salt, coarse",
  "inner island",
  "island",
  "Phillips",
  "compact disc",
  "the table salt",
  "all amana",
  "art of amana",
]

// The marks that come between the halves of a definition, and after them.
const forms: [(Str, Str)] = [
  (" (", ")"),
  (" (", "; x)"),
  (" [", "]"),
  ("\n[", ", x]"),
  (", or ", ""),
  (",\nor ", ""),
  (" = ", ""),
  (":** ", ""),
  (", ", ""),
  (" | ", " |"),
  (" ", ""),
  (":\n", ""),
]

// Prose with halves of definitions in every form and either order. It has no compounds.
pub fn any_draft_with_terms(phrases: Int) -> Text {
  var draft = ""
  for _ in 0..phrases {
    (short, long) = (sim.one_of(listed_short_forms), sim.one_of(listed_long_forms))
    (between, after) = sim.one_of(forms)
    draft.add(match Sim.below(5) {
      0 | 1 => "{long}{between}{short}{after}"
      2 | 3 => "{short}{between}{long}{after}"
      else => "{long}"
    })

    draft.add(
      if Sim.below(3) == 0 {
        sim.one_of(forms).0
      } else {
        sim.one_of(joints.filter(joint => joint is not "-" | "’" | "“"))
      }
    )
  }

  draft
}

// The ways to put an acronym beside its long form.
pub table Form     | text: Str {
  leading          | "$long ($short)"
  following        | "$short ($long)"
  square_leading   | "$long [$short]"
  square_following | "$short [$long]"
  with_or          | "$long, or $short"
  equals           | "$short = $long"
  colon            | "$short: $long;"
  comma            | "$short, $long."
  row              | "| $short | $long |"
}

pub fn Form.of(self, short: Str, long: Str) -> Text {
  @text.replace("$short", short).replace("$long", long)
}
