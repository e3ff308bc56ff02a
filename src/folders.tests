// Checks drafts that are in memory, as main does those on disk.
import ./index { Index }
import ./layout { Format }
import ./listing { Listing }
import ./plain_report
import ./report { Report, Totals }
import ./review { Familiar }
import ./skips { Skips }
import ./tally { Share, Tally }
import ./terms { Terms }

pub data Folder { drafts: Listing, shares: List<Share>, agreed: Terms, skips: Skips }

// The drafts are named 0.md, 1.md and so on, or .txt if their numbers are in `plain`. `core_of`
// says which of three cores reads each one, and a core's batch goes on until another core's turn.
pub fn read(
  texts: [Text],
  level: Int = 1,
  core_of: [Int] = [],
  plain: [Int] = [],
  terms_list: Str? = none,
  skip: [Text] = [],
) -> Folder {
  agreed = terms_list.map(list => Terms.parse(list)) else Terms()
  skips = Skips(skip)
  var drafts = Listing { top: "." }, tallies = List.filled(3, Tally(agreed, skips))
  for number, text in texts {
    core = core_of.get(number) else 0
    format: Format = if plain.has(number) { :plain_text } else { :markdown(level) }
    name = "{number}.{if plain.has(number) { "txt" } else { "md" }}"
    tallies[core].add_draft(drafts.names.size, name, Index(text), format)
    drafts.names.add("{name}\0")
    if number == texts.size - 1 or (core_of.get(number + 1) else 0) != core {
      tallies[core].end_batch(number)
    }
  }

  Folder { drafts, shares: tallies.map(tally => tally.into_share()), agreed, skips }
}

pub data Outcome { text: Text, has_passed: Bool }

pub fn Folder.check(self, familiar_list: Str) -> Outcome {
  familiar = Familiar.parse(familiar_list)
  report = Report(@drafts, @shares, familiar, @agreed, @skips)
  var text = report.glossary_text(), totals = Totals {}
  for batch in report.batch_numbers() {
    (more, counts) = report.sections_text(batch)
    text.add(more.utf8() else panic("the report isn't UTF-8"))
    totals.add(counts)
  }

  Outcome { text: text + report.summary_text(totals), has_passed: totals.has_passed() }
}

// Returns the first definition of each wording in a draft, as the glossary would quote it.
pub fn quoted_from(draft: Str, list: Str) -> Text {
  known = read([draft], terms_list: list).shares[0].vocabulary
  known.wordings.map((key, quote) => "{known.name_of(key.0)}={quote.text}").join("|")
}

pub fn expect_plain_report(
  drafts: [Text],
  familiar_list: Str = "",
  level: Int = 1,
  core_of: [Int] = [],
  plain: [Int] = [],
  terms_list: Str? = none,
  skip: [Text] = [],
) {
  expect read(drafts, level, core_of, plain, terms_list, skip).check(familiar_list).text
    == plain_report.of(drafts, familiar_list, level, plain, terms_list, skip)
}
