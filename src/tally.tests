import ./plain_scan
import ./samples { Indent, Piece }

test "counts and first positions match a plain scan" (indent: Indent, parts: List<List<Piece>>) {
  texts = parts.map(pieces => "# {samples.text_of(indent, pieces)}.\n")
  text = texts.join("")
  uses = plain_scan.uses_in(text)
  sections = sections_of("a.md", text, 1)
  expect sections.size == max(texts.size, 1)

  var start = 0
  for number, part in texts {
    var expected = Map<Text, (Position, Int)>()
    for use in uses.filter(use => start <= use.at < start + part.size) {
      expected.get_or_insert(use.name, (Position { line: use.line, column: use.column }, 0)).1 += 1
    }

    expect sections[number].usages.map((name, usage) => (name, (usage.first, usage.count)))
      == expected.into_list()
    expect sections[number].line == text[..start].count("\n") + 1
    start += part.size
  }
}

test "a definition is kept with its position" {
  [section] =
    sections_of("a.txt", "PIs lead.\n“Our” principal\ninvestigator (PI)", 0) else panic("one")
  expect section.usages["PI"] == Usage {
    first: Position { line: 1, column: 1 },
    count: 2,
    definitions: [
      Definition {
        quote: "principal\ninvestigator",
        wording: "principal investigator",
        position: Position { line: 3, column: 15 },
      },
    ],
    is_in_prose: true,
  }
}

test "a use in a title of capitals is counted, but isn't prose" {
  usages = sections_of("a.txt", "NSF AIMS\nThe NSF agrees.\n\nBUDGET", 0)[0].usages
  expect usages.map((name, usage) => "{name} {usage.count} {usage.is_in_prose}")
    == ["NSF 2 true", "AIMS 1 false", "BUDGET 1 false"]
}
