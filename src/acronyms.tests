import ./plain_scan
import ./samples { Indent, Piece }

fn found_in(text: Str) -> List<(Text, Int)> {
  var found = List<(Text, Int)>()
  each_use(Index(text), Span { start: 0, end: text.size }, (name, at) => found.push((name, at)))
  found
}

fn names_in(text: Str) -> Text { found_in(text).map(((name, _)) => name).join(" ") }

expect names_in("") == ""
expect names_in("NIH") == "NIH"
expect names_in("mRNA, PhD, lncRNA, CO2, 3GPP and R&D") == "mRNA PhD lncRNA CO2 3GPP R&D"
expect names_in("I met McDonald at PubMed about an R01 in the U.S.") == ""
expect names_in("PIs, PhDs, CD4s and AIDS") == "PI PhD CD4 AIDS"
expect names_in("NSF's, NSF’s, “NSF”, NSF-funded, NSF—NIH") == "NSF NSF NSF NSF NSF NIH"
expect names_in("ÉTS, МГУ, TNFα and 国家NIH项目") == "ÉTS МГУ TNFα NIH"
expect names_in("A".repeat(32) + "s " + "C".repeat(33)) == "A".repeat(32)

test "uses match a plain scan" (indent: Indent, pieces: List<Piece>) {
  text = samples.text_of(indent, pieces)
  expect found_in(text) == plain_scan.uses_in(text).map(use => (use.name, use.at))
}

test "an acronym is found wherever it falls in a block" {
  indent = each(0..=130)
  expect found_in(" ".repeat(indent) + each("mRNA", "mRNAs")) == [("mRNA", indent)]
}
