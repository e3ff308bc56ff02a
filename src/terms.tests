// Returns the lines that have a wording for an acronym.
fn lines_with(list: Str, name: Str, wording: Str) -> List<Size> {
  terms = Terms.parse(list)
  term = terms.get(name) else return []
  Set.of(term.agreeing(wording).map(listed => listed.line)).keys().sorted()
}

fn bad_line_of(list: Str) -> BadLine? {
  _ = Terms.parse(list) catch bad { return bad }
  none
}

test "a list has comments, blank lines and any kind of line ending" {
  lines = ["\u{feff}# AB = art base", " \t", "AB = Alpha-Beta | amino base  # AB | art base", ""]
  list = lines.join(each("\n", "\r\n", "\r"))
  expect lines_with(list, "AB", each("alpha beta", "amino base", "amino bases")) == [3]
  expect lines_with(list, "AB", each("art base", "alpha", "alphas beta")) == []
}

test "the acronym on the left is found as in a draft" {
  (left, name) =
    each(("SF-36", "SF"), ("POCTs", "POCT"), ("- **R&D**", "R&D"), ("IV", "IV"), ("Co-PI", "PI"))
  expect lines_with("{left}=some = words", name, "some words") == [1]
}

test "a version on the left isn't put on the list, but its acronym is" {
  terms = Terms.parse("DSM-IV = some words")
  expect terms.has("DSM") and not terms.has("IV")
}

test "an acronym is on the list however its accents are stored" {
  spellings = ["ÉTÉ", "E\u{301}TE\u{301}", "ÉTE\u{301}"]
  (listed, used) = (spellings[each(0..3)], spellings[each(0..3)])
  expect lines_with("{listed} = summer", used, "summer") == [1]
  expect Terms.parse("{listed} = in {used}") fails BadLine { line: 1, mistake: :has_acronym }
  expect Terms.parse("{listed} = x\n{used} = x") fails BadLine { line: 2, mistake: :repeated }
}

test "the first bad line is the one that's named" {
  (line, mistake): (Str, Mistake) = each(
    ("CD", :wrong_form),
    ("CD # = compact disc", :wrong_form),
    ("---", :wrong_form),
    ("= compact disc", :wrong_form),
    ("Cd = cadmium", :wrong_form),
    ("HIV/AIDS = human immunodeficiency virus", :wrong_form),
    ("CD/II = compact disc", :wrong_form),
    ("CD II = compact disc", :wrong_form),
    ("CD CD = compact disc", :wrong_form),
    ("CD =", :no_words),
    ("CD = compact disc |", :no_words),
    ("CD = compact disc | - | disc", :no_words),
    ("CD = audio CDs", :has_acronym),
    ("CDs = compact disc|CD-ROM", :has_acronym),
    ("AB = Arts & Bases", :repeated),
    ("ABs = other | arts-and-base", :repeated),
    ("AB = amino bodies", :repeated),
  )
  ending = each("\n", "\r\n", "\r")
  list = ["AB = arts and bases | amino body", "", line, "also bad"].join(ending)
  expect bad_line_of(list) == BadLine { line: 3, mistake }
}

test "wordings may agree on one line, or for different acronyms" {
  list = "AB = air base | air bases\nBA = air base\nAB = AC base"
  expect lines_with(list, "AB", "air base") == [1] and lines_with(list, "BA", "air base") == [2]
}

test "two wordings don't agree just because both agree with a third" {
  expect lines_with("AB = air base\nAB = air basis", "AB", "air bases") == [1, 2]
  expect lines_with("AB = air boxes\nAB = air boxs", "AB", "air boxes") == [1]
  expect lines_with("AC = army corp", "AC", "army corpses") == []
}
