// What may come before an acronym in its brackets, for spelled words and listed ones alike.
import ./folders { quoted_from }

// What may come first in an acronym's brackets, and whether it's still defined after that.
table Lead     | text: Str             | defines: Bool {
  nothing      | ""                    | true
  article      | "the "                | true
  that_is      | "i.e., "              | true
  wrapped      | "Hereafter,\r\n"      | true
  emphasis     | "*i.e.*, "            | true
  unspaced     | "aka,"                | true
  two_commas   | "or, hereafter, "     | true
  comma_inside | "also known as, the " | true
  example      | "e.g., "              | false
  late_example | "or, e.g., "          | false
  citation     | "Li, "                | false
  acronym      | "OR, "                | false
  bare_comma   | ", "                  | false
  doubled      | "i.e.,, "             | false
  semicolon    | "hereafter; "         | false
  paragraph    | "i.e.,\n\n"           | false
}

table Percentage  | text: Str    | defines: Bool {
  nothing         | ""           | true
  whole           | "95% "       | true
  fraction        | "97.5% "     | true
  unspaced        | "95%"        | true
  spaced          | "95\u{a0}% " | true
  emphasis        | "**95%** "   | true
  no_number       | "x95% "      | false
  two             | "95% 99% "   | false
  not_just_before | "95% of "    | false
  before_article  | "95% the "   | false
  before_capitals | "95% US "    | false
  with_comma      | "95%, "      | false
}

test "what leads up to an acronym in its brackets decides just whether it's defined" {
  (lead, percentage) = (each(Lead.all), each(Percentage.all))
  for (open, long, close, list) in [
    ("(", "confidence interval", ")", ""),
    ("(", "error bar", ")", "CI = error bar"),
    ("[", "error bar", "]", "CI = error bar"),
  ] {
    expected = if lead.defines and percentage.defines { "CI={long}" } else { "" }
    for (before, after) in [("", ""), ("95% ", "s"), ("", ", 1.2"), ("90% ", "-based; x")] {
      draft = "Our {before}{long} {open}{lead.text}{percentage.text}CI{after}{close}."
      expect (draft, quoted_from(draft, list)) == (draft, expected)
    }
  }
}
