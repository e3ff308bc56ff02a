import ./folders
import ./index { Position }
import ./plain_scan
import ./samples { Indent, Piece }

// Returns a draft's record, and the vocabulary that it refers to.
fn tally_of(text: Str, level: layout.HeadingLevel) -> (Batch, Vocabulary) {
  share = folders.read([text], level).shares[0]
  (share.batches[0].1.unpack(batches.acronyms_of_tags(share.vocabulary)), share.vocabulary)
}

test "counts and first positions match a plain scan" (indent: Indent, bodies: List<List<Piece>>) {
  texts = bodies.map(pieces => "# {samples.text_of(indent, pieces)}.\n")
  text = texts.join("")
  uses = plain_scan.uses_in(text)
  (batch, known) = tally_of(text, 1)
  sections = batch.sections
  expect sections.size == max(texts.size, 1)

  var start = 0, rest = batch.usages[..]
  for number, body in texts {
    var expected = Map<Text, (Position, Size)>()
    for use in uses.filter(use => start <= use.at < start + body.size) {
      expected.get_or_insert(use.name, (Position { line: use.line, column: use.column }, 0)).1 += 1
    }

    usages = rest[..sections[number].usage_count]
    rest = rest[usages.size..]
    expect usages.map(usage => ("{known.name_of(usage.acronym)}", (usage.first, usage.count)))
      == expected.into_list()
    expect sections[number].line == text[..start].count("\n") + 1
    start += body.size
  }
}

test "a definition is kept with its position" {
  (batch, known) = tally_of("PIs lead.\n“Our” principal\ninvestigator (PI)", 0)
  (first, position) = (Position { line: 1, column: 1 }, Position { line: 3, column: 15 })
  expect batch.sections.size == 1
  expect batch.usages == [Usage { acronym: 0, first, count: 2, is_defined_later: true }]
  expect batch.later == [LaterDefinition { usage: 0, wording: 0, position }]
  expect known.name_of(0) == "PI"
  expect known.acronyms == [Acronym { first: Place { draft: 0, position: first }, count: 2 }]

  expect known.wordings.keys() == [(0, "principal investigator")]
  quote = known.wordings.value_at(0)
  expect quote.text == "principal\ninvestigator" and quote.place == Place { draft: 0, position }
}

test "a use in a title of capitals is counted, but isn't prose" {
  (_, known) = tally_of("NSF AIMS\nThe NSF agrees.\n\nBUDGET", 0)
  expect known.names.numbers.keys() == ["NSF", "AIMS", "BUDGET"]
  expect known.acronyms.map(acronym => (acronym.count, acronym.count_in_titles))
    == [(2, 1), (1, 1), (1, 1)]
}
