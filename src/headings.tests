// No definition crosses the end of a heading, whether it's spelled, listed or remembered.
import ./folders { quoted_from }
import ./samples { Form }

test "wherever its line is broken, no definition runs out of a heading, even if it was seen before" {
  form = each(Form.all)
  list: Str? = if form is :leading | :following {
    each(none, some("NA = nitric acid"))
  } else {
    "NA = nitric acid"
  }

  (level, plain): (Int, List<Int>) = each((0, []), (6, []), (1, [2]))
  phrase = form.of("NA", "nitric acid")
  (short, long) = (try phrase.find_bytes("NA"), try phrase.find_bytes("nitric"))
  for at in min(short, long) + 1..=max(short, long + "nitric ".size) {
    if phrase[at - 1].is_letter() and phrase[at].is_letter() { continue }
    for line_end in ["\n", "\r\n"] {
      wrapped = "Our {phrase[..at]}{line_end}{phrase[at..]}"
      for start in ["# ", "  ###### ", "\u{feff}##\t", "```\n# "] {
        drafts: List<Text> = ["Our {phrase}", wrapped, "{start}{wrapped}"]
        text = folders.read(drafts, level, plain: plain, terms_list: list).check("").text
        expect (drafts[2], text.contains("undefined    NA: 1 use, first at 2."))
          == (drafts[2], true)
      }
    }
  }
}

// How two lines start, and whether the second goes on from the first.
table Lines    | first: Str     | second: Str | is_wrapped: Bool {
  prose        | "Our "         | ""          | true
  indented     | "Our "         | "\t"        | true
  emphasis     | "Our "         | "*"         | true
  in_item      | "* "           | "  "        | true
  hash_in_text | "#1 "          | ""          | true
  heading      | "## "          | ""          | false
  long_heading | "###### Our "  | "  "        | false
  joined       | "\u{feff}##\t" | "*"         | false
  to_heading   | "Our "         | "## "       | false
  star_item    | "* "           | "* "        | false
  tab_item     | "*\t"          | "*\t"       | false
  inner_item   | "- "           | "  *\t"     | false
  dash_item    | "-\t"          | "-\t"       | false
  number_item  | "1. "          | "2. "       | false
}

test "a long form only wraps within its paragraph, even if it was seen before" {
  lines = each(Lines.all)
  long = "alpha{each("\n", "\r\n")}{lines.second}beta"
  phrase = each("{long} (AB)", "AB ({long})")
  earlier = each("", "Our {phrase}.\n")
  text = folders.read(["{earlier}# Next\n\n{lines.first}{phrase}."]).check("").text
  expect text.contains(" 0 undefined") == lines.is_wrapped
}

test "no definition runs into or out of an underlined heading, even if it was seen before" {
  (first, second) = each(
    ("alpha", "beta (AB)"),
    ("alpha beta", "(AB)"),
    ("alpha beta (", "AB)"),
    ("AB", "(alpha beta)"),
    ("AB (alpha", "beta)"),
  )

  // Either keeps AB from being only a word of a title.
  earlier = each("Our amino base (AB).\n", "Our {first}\n{second}.\n")
  (lines, is_defined) = each(
    ("{first}\n{second}\n---", false),
    ("{first}\n---\n{second}", false),
    ("{first}\n{second}\nText\n---", true),
    ("Text\n---\n{first}\n{second}", true),
    ("Text\n{first} {second}\n---", true),
    ("```\n{first}\n{second}\n---", true),
  )
  text = folders.read(["{earlier}# Next\n\n{lines}"], each(1, 2)).check("").text
  expect text.contains(" 0 undefined") == is_defined
}

test "a search for spelled words stops at a # heading, but a run into an underlined one is lost" {
  expect quoted_from("Treated\ntetrodotoxin (TTX)", "") == "TTX=Treated\ntetrodotoxin"
  expect quoted_from("## Treated\ntetrodotoxin (TTX)", "") == "TTX=tetrodotoxin"
  expect quoted_from("Treated\ntetrodotoxin (TTX)\n---", "") == ""
}
