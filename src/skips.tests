test "a title is matched whole, apart from case and how its accents are stored" {
  (name, title) = each(
    ("References", "References"),
    ("references", "REFERENCES"),
    ("Références", "RÉFÉRENCES"),
    ("Références", "RE\u{301}FE\u{301}RENCES"),
    ("Re\u{301}fe\u{301}rences", "Références"),
    ("Πηγές", "ΠΗΓΈΣ"),
    ("Fußnoten", "FUSSNOTEN"),
  )
  expect Skips(["Budget", name]).has("a.md", title)
}

test "no other title is matched" {
  (name, title) = each(
    ("References", "References and Notes"),
    ("References and Notes", "References"),
    ("References", "7. References"),
    ("References", "**References**"),
    ("References", "Références"),
    ("References ", "References"),
    ("", ""),
    (" ", ""),
  )
  expect not Skips([name]).has("a.md", title)
}

test "a path is matched exactly, whatever the title" {
  title: Str? = each(none, some(""), some("Aims"))
  expect Skips(["back/réfs.md"]).has("back/réfs.md", title)

  name =
    each("réfs.md", "back", "back/réfs", "./back/réfs.md", "back/RÉFS.md", "back/re\u{301}fs.md")
  expect not Skips([name]).has("back/réfs.md", title)
}

test "a control character is matched as the report shows it" {
  expect Skips(["7.\u{fffd}notes"]).has("a.md", "7.\tNotes")
  expect Skips(["a\u{fffd}.md"]).has("a\n.md", none)
  expect not Skips(["7.\tNotes", "a\n.md"]).has("a\n.md", "7.\tNotes")
}

expect not Skips().has("a.md", "References")
expect not Skips().is_given and Skips([""]).is_given
