import sim
import ./folders { expect_plain_report }
import ./plain_scan

test "a long form that was seen before is matched afresh if what's before it matters" {
  known = each("alpha beta (AB)", "an apple (AA)", "ant (AA)", "amana (AA)", "s beta (SB)")
  before = each("", "x", "é", "all ", "an ", "Sam’", "(", "\n# ")
  expect_plain_report(["{known}.\n# Next\n{before}{known}."])
}

test "what's in the parentheses is matched afresh if what's before them matters" {
  inside = each("alpha beta", "the alpha beta", "x-ray alpha beta", "alpha BA", "alpha beta; see")
  before = each("AB", "ABs", "XR-AB", "AB-x", "AB's", "BA", "big apple AB", "bad AB")
  (plain, other) = ("AB ({inside}).", "{before} ({inside}{each(")", "(", "s)")}.")
  expect_plain_report(["{plain}\n# Next\n{other}"])
  expect_plain_report(["{other}\n# Next\n{plain}"])
}

test "phrases that are too long or too many to remember are still found" {
  long = "alpha b{"e".repeat(each(246..250))}"
  many = List.filled_by(100, k => "alpha{k} beta (AB), AB (alpha{k} beta). ").join("")
  expect_plain_report(["{long} (AB), AB ({long}). {many}".repeat(2)])
}

test "a remembered long form doesn't define an acronym across punctuation" {
  gap = each(".", ",", ";", ":", "-", "/", "\n", "\t", "", "x")
  expect_plain_report(["AB (alpha beta).\n# Next\nAB{gap}(alpha beta), alpha beta{gap}(AB)."])
}

test "a long form that's remembered before a numeral doesn't define it from after it" {
  expect_plain_report(["intravenous (IV).\n# Next\nIV (intravenous), IV (intravenous)."])
}

table Scrap | text: Str             | defines: Bool {
  open      | "<!--"                | false
  close     | ".-->"                | false
  near_miss | "<!- -- > ->"         | false
  heading   | "\n# Next\n"          | false
  fence     | "\n```\n"             | false
  blank     | "\n\n"                | false
  use       | " an AB."             | false
  leading   | " alpha beta (AB)."   | true
  following | " AB (alpha beta)."   | true
  other     | " amino base (AB; x)" | true
}

test "a section is only explained by what a reviewer can see, and comments change no count" (
  scraps: List<Scrap>,
  is_markdown: Bool,
) {
  // The same draft, with each hidden definition's parentheses changed so that it defines nothing.
  var draft = "", seen = "", is_hidden = false
  for scrap in scraps {
    is_hidden = is_markdown and (scrap is :open or (is_hidden and scrap is not :close))
    draft.add(scrap.text)
    seen.add(if is_hidden and scrap.defines { scrap.text.replace("(", "[") } else { scrap.text })
  }

  plain: List<Int> = if is_markdown { [] } else { [0] }
  expect folders.read([draft], plain: plain).check("")
    == folders.read([seen.replace("<!--", "<?--")], plain: plain).check("")
}

test "a definition doesn't count if either half is in a comment, even if it was seen before" {
  (phrase, is_defined) = each(
    ("<!-- alpha beta ( --> AB)", false),
    ("<!-- AB ( --> alpha beta)", false),
    ("alpha beta (<!-- AB; -->)", false),
    ("AB (<!-- alpha beta; -->)", false),
    ("<!--> alpha beta (AB) -->", false),
    ("<!---> alpha beta (AB) -->", false),
    ("<!---->alpha beta (AB)<!--", true),
    ("<!-- <!-- -->AB (alpha beta)-->", true),
    ("alpha beta (AB; <!-- (see) --> below)", true),
    ("AB (alpha beta; <!-- see --> below)", true),
  )
  earlier = each("", "Our alpha beta (AB), or AB (alpha beta).")
  text = folders.read([earlier, "Our {phrase}"]).check("").text
  expect text.contains(" 0 undefined") == is_defined
}

// Returns a word that has all of an acronym's letters, in either case, and a few more.
fn any_word_spelling(name: Str) -> Text {
  var word = ""
  for char in name.chars {
    word.add(sim.one_of(["{char}", "{char}".lower_ascii(), "{char}".upper_ascii()]))
    for _ in 0..Sim.below(3) { word.add(sim.one_of(["M", "É", "x", "é", "2"])) }
  }

  word + sim.one_of(["", "s"])
}

test "one word that spells an acronym explains it just if it's no acronym, or is listed" (
  is_listed: Bool,
  is_compound: Bool,
) {
  name = sim.one_of(["TB", "NIH", "rRNA", "CD4"])
  word = any_word_spelling(name)
  uses = plain_scan.uses_in(word)
  if uses.any(use => use.name == name) { return }

  mark = sim.one_of(["", "**", "\""])
  (part, part_words) = if is_compound { ("QZ-", "quiet zone ") } else { ("", "") }
  short = "{mark}{part}{name}{sim.one_of(["", "s", "’s"])}{mark}"
  long = "{mark}{part_words}{word}{sim.one_of(["", "’s"])}{mark}"
  list = "{name} = {if is_listed { word } else { "never used" }}"
  for draft in ["Our {long} ({short}).", "Our {short} ({long}).", "Our {short} (the {long}; x)."] {
    for terms_list in [none, some(list)] {
      text = folders.read([draft], terms_list: terms_list).check("").text
      is_explained = uses.is_empty() or (is_listed and terms_list is not none)
      expect (draft, text.contains("undefined    {name}:")) == (draft, not is_explained)
      expect (draft, text.contains("undefined    QZ:")) == (draft, false)
    }
  }
}
