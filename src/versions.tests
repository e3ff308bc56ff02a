// A numeral that a hyphen joins to an acronym is its version, as in BDI-II.
import sim
import ./folders { quoted_from }
import ./samples { Form }

// A name and a long form, with $ for their version.
table Versioned         | short: Str  | long: Str {
  left_out              | "BDI$"      | "Beck Depression Inventory"
  in_both               | "BDI$"      | "Beck Depression Inventory$"
  spelled_by_last_word  | "MCMI$"     | "Millon Clinical Multiaxial Inventory"
  spelled_by_extra_word | "BD$"       | "big data invasive"
  with_v_or_x           | "BDV$"      | "big data vortex"
  possessive            | "BDI$’s"    | "Beck Depression Inventory"
  before_acronym        | "BD$-TR"    | "big data$, text revision"
  before_word           | "BD$-based" | "big data$"
  after_compound        | "RT-BD$"    | "real-time big data"
  not_spelled           | "BD$"       | "table salt"
  not_spelled_in_both   | "BD$"       | "table salt$"
}

const numerals: [Str] = ["II", "III", "IV", "V", "VI", "VII", "VIII", "IX", "X", "XI", "XII"]

test "in every form, and on the list, a version's numeral works as a number does" (
  name: Versioned,
  form: Form,
) {
  (hyphen, numeral) = (sim.one_of(["-", "‐", "‑", "–"]), sim.one_of(numerals))
  draft = "Our {form.of(name.short, name.long)}"
  left = sim.one_of(["BD", "BD$", "BDI$", "MCMI$", "BDV$"])
  right = sim.one_of([name.long, name.long.replace("$", ""), "never used"])
  list = sim.one_of(["", "{left} = {right}", "{left} = {right}\nIV = invasive | Inventory"])
  with_number = quoted_from(draft.replace("$", "{hyphen}7"), list.replace("$", "-7"))
  expect quoted_from(draft.replace("$", "{hyphen}{numeral}"), list.replace("$", "-{numeral}"))
    == with_number.replace("7", numeral)
}

test "a version stands only for the same numeral" {
  (own, other) = (numerals[each(0..numerals.size)], numerals[each(0..numerals.size)])
  expect quoted_from("big data {other} (BD-{own})", "")
    == if own == other { "BD=big data" } else { "" }
}

test "a version is in capitals, but its long form may have it in any case, and either may be plural" {
  (own, other) = (each("II", "IIs"), each("II", "IIs", "ii", "iis", "Ii"))
  expect quoted_from("big data {other} (BD-{own})", "") == "BD=big data"
  expect quoted_from("big data IIS (BD-{own})", "") == ""
  expect quoted_from("big data invasive (BD-{each("Iv", "iv")})", "") == "BD=big data"
}

test "after a long form and \"or\", or in a legend, only the acronym that's nearest is defined" {
  (version, list) = (each("II", "V"), "BD = table salt\nTR = table salt")
  expect quoted_from("table salt, or BD-{version}-TR", list) == "BD=table salt"
  expect quoted_from("BD-{version}-TR = table salt", list) == "TR=table salt"
}
