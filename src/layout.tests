fn headings_in(text: Str, level: HeadingLevel = 1) -> Text {
  Layout(Index(text), :markdown(level)).sections
    .map(section => section.heading else "(none)")
    .join("|")
}

fn titles_in(text: Str, format: Format = :markdown(1)) -> Text {
  index = Index(text)
  Layout(index, format).capital_titles.map(span => index.text_of(span)).join("|")
}

const outline = "Intro\n# Aims\r\n## First\ntext\n# Budget"

expect headings_in(outline, 0) == "(none)"
expect headings_in(outline, 1) == "(none)|Aims|Budget"
expect headings_in(outline, 2) == "(none)|Aims|First|Budget"
expect headings_in("") == "(none)"
expect headings_in("\n \n# Aims\n") == "Aims"
expect headings_in("\u{a0}\u{200b}\n# Aims\n") == "Aims"
expect headings_in("#1 priority\n####### Deep", 6) == "(none)"
expect headings_in("# A\n# \n#\n# B") == "A|||B"
expect headings_in("# A\n````sh\n# no\n```\n# no\n````\n~~~\n# no\n~~~\n# B") == "A|B"
expect headings_in("# A\n```code``` in a line\n# B") == "A|B"

expect titles_in("SPECIFIC AIMS\nWe use\nPCR.\n## BUDGET\n\n**2. APPROACH**")
  == "SPECIFIC AIMS|## BUDGET|**2. APPROACH**"

expect titles_in("# NSF budget\n\n- PCR\n\n| NIH | 5 |\n\n2020") == ""
expect titles_in("* PCR\n\n+ PCR\n\n• PCR") == ""
expect headings_in("#\tAims") == "Aims"

test "a line is only a title if all its letters are capitals, in any script" {
  start = each("", "# ", "2.1 ")
  for word in ["use", "é", "метод", "方法", "を使う", "방법", "طريقة", "שיטה", "विधि", "วิธี", "ǅ"] {
    expect titles_in("{start}{word} PCR\n\n{start}PCR{word}") == ""
  }

  for word in ["USE", "É", "E\u{301}", "МЕТОД", "2", "—", "。", "\u{26a0}\u{fe0f}"] {
    expect titles_in("{start}{word} PCR") == "{start}{word} PCR"
  }
}

test "no list item is a title" {
  marker = each("-", "*", "+", "•", "1.", "0)", "12)", "007.", "{"9".repeat(30)}.")
  above = each("", "We use:\n\n", "1. DNA\r\n \r\n")
  expect titles_in("{above}{each("", "  ")}{marker}{each(" ", "\t", "   ")}PCR") == ""
}

test "a title may have a number that doesn't make it a list item" {
  line =
    "{each("## 2. ", "# 2) ", "**2. ", "2 ", "2.1 ", "2.", "2: ", "(2) ", "A. ", ". ")}APPROACH"
  expect titles_in(line) == line
}

table Line | text: Str {
  top      | "# Top"
  below    | "## Below"
  blank    | ""
  fence    | "```"
  prose    | "Some NSF text"
}

test "every word is in exactly one section" (lines: List<Line>, level: HeadingLevel) {
  text = lines.map(line => line.text).join("\n")
  index = Index(text)
  sections = Layout(index, :markdown(level)).sections
  expect sections.map(section => index.text_of(section.span)).join("").trim() == text.trim()
}

// What a draft is built from, so that its headings are known without reading it.
type Block = heading(Unseen) | code(Marker, has_tildes: Bool) | item(Marker) | paragraph

table Unseen      | text: Str {
  nothing         | ""
  spaces          | "  "
  page_break      | "\u{c}"
  byte_order_mark | "\u{feff}"
  zero_width      | "\u{200b}\u{2060}"
  no_break_space  | "\u{a0} "
}

table Marker | text: Str {
  nothing    | ""
  dash       | "- "
  star       | "*\t"
  plus       | "  +   "
  number     | "1. "
  bracket    | "12) "
  nested     | "1. - "
}

test "each heading outside code starts a section, and nothing else does" (blocks: List<Block>) {
  var text = "# Top\n", expected = "Top"
  for number, block in blocks {
    match block {
      :heading(unseen) => {
        text.add("{unseen.text}# Part {number}\n")
        expected.add("|Part {number}")
      }
      :code(marker, has_tildes) => {
        (indent, fence) = (" ".repeat(marker.text.size), if has_tildes { "~~~" } else { "```" })
        text.add("{marker.text}{fence}sh\n{indent}# no\n{indent}- {fence}\n{indent}{fence}\n")
      }
      :item(marker) => text.add("{marker.text}```code``` and # of items\n")
      :paragraph => text.add("\n“Aim” # 2\n1.5 ``` -\n\n")
    }
  }

  expect headings_in(text) == expected
}

// What stands over an underline, and the heading that it then is.
table Above  | text: Str              | heading: Str? {
  prose      | "Plan"                 | "Plan"
  lower_case | "the plan"             | "the plan"
  one_letter | "A"                    | "A"
  padded     | "  Our plan \t"        | "Our plan"
  wide       | "计划"                 | "计划"
  emphasis   | "**2. Plan**"          | "**2. Plan**"
  number     | "2.1 Plan"             | "2.1 Plan"
  hash       | "#1 priority"          | "#1 priority"
  second     | "We study soil.\nPlan" | "Plan"
  after_code | "```\n```\nPlan"       | "Plan"
  blank      | "Plan\n "              | none
  unseen     | "Plan\n\u{a0}"         | none
  bullet     | "- Plan"               | none
  dot        | "•Plan"                | none
  numbered   | " 2)\tPlan"            | none
  empty_item | "2. "                  | none
  row        | "| Plan |"             | none
  rule       | "\n---"                | none
  opening    | "```"                  | none
  in_code    | "~~~\nPlan"            | none
  closing    | "```\n```"             | none
}

table Below  | text: Str      | level: Int? {
  equals     | "==="          | 1
  dashes     | "---"          | 2
  padded     | "     ====== " | 1
  tabs       | "\t-----\t"    | 2
  two_equals | "=="           | none
  two_dashes | "--"           | none
  mixed      | "===-"         | none
  spaced     | "--- ---"      | none
  with_text  | "=== x"        | none
  stars      | "***"          | none
  apart      | "\n==="        | none
}

test "just a line of text with an underline is a heading, and its section starts there" {
  (above, below) = (each(Above.all), each(Below.all))
  for line_end in ["\n", "\r\n"] {
    start = "Intro\n\n{above.text}".replace("\n", line_end)
    for rest in ["", "\nText"] {
      index = Index(start + "\n{below.text}{rest}".replace("\n", line_end))
      for level in 0..=3 {
        sections = Layout(index, :markdown(level)).sections[1..]
        is_heading = above.heading is not none and below.level is some(own) and own <= level
        expect sections.map(section => (section.heading, section.span.start))
          == if is_heading { [(above.heading, (try start.find_last('\n')) + 1)] } else { [] }
      }
    }
  }
}

expect headings_in("Aims\n===\n---\n===\nPlan\n---\nText", 2) == "Aims|Plan"
expect headings_in("# Aims\n---\n## First\n===") == "Aims"

test "an underlined heading in capitals is one title, at any level, and only in Markdown" {
  (line, level) = ("AIMS\n{each("===", "---")}", each(0..=2))
  expect titles_in("{each("", "Text\n", "Text\n\n")}{line}", :markdown(level)) == "AIMS"
  expect titles_in("2. {line}", :markdown(level)) == ""
  expect titles_in("Text\n{line}", :plain_text) == ""
}

table Markup | text: Str {
  tildes     | "~~~~~~~"
  backticks  | "```"
  named_code | "```sh"
  in_item    | "- ~~~"
  equals     | "==="
  dashes     | "---"
  heading    | "# Aims"
  comment    | "<!--"
  prose      | "Summary"
  blank      | ""
}

test "plain text is one section, and no line of it hides a title" (stretches: List<List<Markup>>) {
  text = stretches.map(lines => lines.map(line => "{line.text}\n").join("") + "\nAIMS\n").join("")
  expect Layout(Index(text), :plain_text).sections.size == 1
  expect titles_in(text, :plain_text) == stretches.map(_ => "AIMS").join("|")
}
