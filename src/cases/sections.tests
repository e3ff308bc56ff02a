// How drafts are cut into sections, and which of their lines are titles.
import server/scenarios { CommandResult }
import /src/main { File, clean_draft, run, sections_in }

test "sections come from files and Markdown headings" with scenarios {
  files = [
    clean_draft,
    File("drafts/b/plan.MD", "\u{feff}# Plan\n## Year 1\n"),
    File("drafts/c.txt", "Table\n# of participants\n"),
  ]
  expect sections_in(run("drafts", files)) == ["aims.md:1", "b/plan.MD:1 Plan", "c.txt:1"]
  expect sections_in(run("drafts/b --heading-level 2", files))
    == ["plan.MD:1 Plan", "plan.MD:2 Year 1"]
  expect sections_in(run("drafts/b/plan.MD --heading-level 0", files)) == ["drafts/b/plan.MD:1"]
  expect run("drafts --heading-level 7", files).exit_code == 2
}

test "at heading level 0 a draft is one section, and a familiar acronym is never early"
    with scenarios {
  draft = """
    # Aims
    The PI uses machine learning (ML).
    # Plan
    Our principal investigator (PI) applies ML to HIV at the NIH.

    """
  stdout = """
    GLOSSARY
      HIV: 1 use, first at a.md:4:47, familiar
      ML: 2 uses, first at a.md:2:31
          "machine learning" at a.md:2:31
      NIH: 1 use, first at a.md:4:58, never defined
      PI: 2 uses, first at a.md:2:5, familiar
          "principal investigator" at a.md:4:29

    SECTION a.md:1
      undefined    NIH: 1 use, first at a.md:4:58
      single-use   HIV: 1 use, first at a.md:4:47
      single-use   NIH: 1 use, first at a.md:4:58

    4 acronyms in 1 section: 1 undefined, 0 used early, 0 conflicting, 2 single-use

    """
  files = [File("drafts/a.md", draft), File("known.txt", "PIs  # but not NIH\nHIV/AIDS\n")]
  expect run("drafts -f known.txt --heading-level 0", files)
    == CommandResult { exit_code: 1, stdout }
}

test "an underlined heading starts a section" with scenarios {
  draft = """
    Summary
    =======
    We use polymerase chain reaction (PCR).

    Detail
    ------
    PCR is fast.

    Plan
    ====
    We run PCR, and then PCR again.

    """
  stdout = """
    GLOSSARY
      PCR: 4 uses, first at all.md:3:35
          "polymerase chain reaction" at all.md:3:35

    SECTION all.md:1 Summary
      no problems

    SECTION all.md:9 Plan
      undefined    PCR: 2 uses, first at all.md:11:8; another section defines it, at all.md:3:35

    1 acronym in 2 sections: 1 undefined, 0 used early, 0 conflicting, 0 single-use

    """
  expect run("drafts", [File("drafts/all.md", draft)]) == CommandResult { exit_code: 1, stdout }
}

test "a byte-order mark and CR LF hide no heading, and code has none" with scenarios {
  draft = "\u{feff}# Équipe\r\nÀ l’ÉTS (École de technologie supérieure), we code.\r\n"
    + "```\r\n# not a heading\r\n```\r\nThe ÉTS hosts us.\r\n"
  stdout = """
    GLOSSARY
      ÉTS: 2 uses, first at a.md:2:5
          "École de technologie supérieure" at a.md:2:5

    SECTION a.md:1 Équipe
      no problems

    1 acronym in 1 section: 0 undefined, 0 used early, 0 conflicting, 0 single-use

    """
  files = [File("drafts/a.md", draft)]
  expect run("drafts", files) == CommandResult { stdout }
}

test "a numbered item is checked, but a numbered heading is a title" with scenarios {
  draft = """
    ## 2. APPROACH

    We use these methods:

    1. PCR

    12) ELISA

    """
  stdout = """
    GLOSSARY
      ELISA: 1 use, first at plan.md:7:5, never defined
      PCR: 1 use, first at plan.md:5:4, never defined

    Not checked, as they're only in titles of capitals: APPROACH

    SECTION plan.md:1
      undefined    PCR: 1 use, first at plan.md:5:4
      undefined    ELISA: 1 use, first at plan.md:7:5
      single-use   PCR: 1 use, first at plan.md:5:4
      single-use   ELISA: 1 use, first at plan.md:7:5

    2 acronyms in 1 section: 2 undefined, 0 used early, 0 conflicting, 2 single-use

    """
  expect run("drafts", [File("drafts/plan.md", draft)]) == CommandResult { exit_code: 1, stdout }
}

test "tildes in plain text hide no title, and an exported document is skipped" with scenarios {
  draft = "Summary\n~~~~~~~\nWe study soil.\n\nSPECIFIC AIMS\n=============\nWe study more soil.\n"
  stdout = """
    GLOSSARY

    Not checked, as they're only in titles of capitals: AIMS, SPECIFIC

    SECTION aims.txt:1
      no problems

    0 acronyms in 1 section: 0 undefined, 0 used early, 0 conflicting, 0 single-use

    """
  shown = ["aims.DOCX", "figure.pdf", "\"~$aims.docx\""]
  stderr = shown.map(name => "acronyms: skipped {name}, which isn't .md or .txt\n").join("")
  others = ["aims.DOCX", "~$aims.docx", "figure.pdf"].map(name => File("drafts/{name}", "PK"))
  expect run("drafts", others + [File("drafts/aims.txt", draft)])
    == CommandResult { stdout, stderr }
}
