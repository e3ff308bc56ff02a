// What --skip changes.
import server/scenarios { CommandResult }
import /src/main { File, clean_draft, run }

test "a skipped reference list lets the check pass" with scenarios {
  plan = """
    # Research Plan
    Community health workers (CHWs) visit each home. Each CHW keeps a log.

    # References
    1. Smith JA, Chen KL. Home visits and body mass index (BMI). JAMA. 2021. PMID: 33333333.

    """
  stdout = """
    GLOSSARY
      CHW: 2 uses, first at plan.md:2:27
          "Community health workers" at plan.md:2:27

    SECTION plan.md:1 Research Plan
      no problems

    SECTION plan.md:4 References
      skipped

    1 acronym in 2 sections (1 skipped): 0 undefined, 0 used early, 0 conflicting, 0 single-use

    """
  files = [File("drafts/plan.md", plan)]
  expect run("drafts --skip References", files) == CommandResult { stdout }
}

test "a skipped section ends where the next one starts" with scenarios {
  plan = """
    # Plan
    We measure blood pressure (BP), and log BP daily.
    ## References
    Smith JA. 2021.
    ## Appendix
    Each site has an IRB.

    """
  stdout = """
    GLOSSARY
      BP: 2 uses, first at plan.md:2:28
          "blood pressure" at plan.md:2:28
      IRB: 1 use, first at plan.md:6:18, never defined

    SECTION plan.md:1 Plan
      no problems

    SECTION plan.md:3 References
      skipped

    SECTION plan.md:5 Appendix
      undefined    IRB: 1 use, first at plan.md:6:18
      single-use   IRB: 1 use, first at plan.md:6:18

    2 acronyms in 3 sections (1 skipped): 1 undefined, 0 used early, 0 conflicting, 1 single-use

    """
  files = [File("drafts/plan.md", plan)]
  expect run("drafts --skip References --heading-level 2", files)
    == CommandResult { exit_code: 1, stdout }
}

test "a skipped section gives no meaning, but its uses are counted" with scenarios {
  stdout = """
    GLOSSARY
      AI: 4 uses, first at a.md:2:6
          "artificial intelligence" at b.md:2:35

    SECTION a.md:1 References
      skipped

    SECTION b.md:1 Aims
      no problems

    1 acronym in 2 sections (1 skipped): 0 undefined, 0 used early, 0 conflicting, 0 single-use

    """
  files = [
    File("drafts/a.md", "# References\nChen AI. On avian influenza (AI). 2020.\n"),
    File("drafts/b.md", "# Aims\nWe build artificial intelligence (AI), and test the AI.\n"),
  ]
  expect run("drafts --skip References", files) == CommandResult { stdout }
}

test "a skipped section adds no listed or familiar acronym" with scenarios {
  aims = """
    # Aims
    We track glycated hemoglobin (HbA1c), and report HbA1c each year.

    # Literature Cited
    1. Centers for Disease Control (CDC). Giving IV fluids in the US. 1991.

    """
  list = """
    CDC = Centers for Disease Control and Prevention
    HbA1c = glycated hemoglobin
    IV = intravenous

    """
  stdout = """
    GLOSSARY
      HbA1c: 2 uses, first at aims.md:2:31
          "glycated hemoglobin" at aims.md:2:31

    SECTION aims.md:1 Aims
      no problems

    SECTION aims.md:4 Literature Cited
      skipped

    1 acronym in 2 sections (1 skipped): 0 undefined, 0 used early, 0 conflicting, 0 off-list, 0 single-use

    """
  files = [File("drafts/aims.md", aims), File("terms.txt", list), File("familiar.txt", "US\n")]
  expect run("drafts --terms terms.txt --familiar familiar.txt --skip 'Literature Cited'", files)
    == CommandResult { stdout }
}

test "a proposal whose only section is skipped passes" with scenarios {
  stdout = """
    GLOSSARY

    SECTION refs.md:1 References
      skipped

    0 acronyms in 1 section (1 skipped): 0 undefined, 0 used early, 0 conflicting, 0 single-use

    """
  files = [File("drafts/refs.md", "# References\nSmith JA, Chen KL. 2021.\n")]
  expect run("drafts --skip References --skip refs.md", files) == CommandResult { stdout }
}

test "a name skips a whole title, apart from case" with scenarios {
  a = """
    # REFERENCES
    Patel RS, Vogt TM. 1999.

    # References and Notes
    Data come from the EHR.

    """
  b = """
    RÉFÉRENCES
    ==========
    Dupont JP. 2020.

    # BUDGET
    We ask for two FTEs, and each FTE is a nurse.

    """
  stdout = """
    GLOSSARY
      EHR: 1 use, first at a.md:5:20, never defined
      FTE: 2 uses, first at b.md:6:16, never defined

    Not checked, as they're only in titles of capitals: BUDGET

    SECTION a.md:1 REFERENCES
      skipped

    SECTION a.md:4 References and Notes
      undefined    EHR: 1 use, first at a.md:5:20
      single-use   EHR: 1 use, first at a.md:5:20

    SECTION b.md:1 RÉFÉRENCES
      skipped

    SECTION b.md:5 BUDGET
      undefined    FTE: 2 uses, first at b.md:6:16

    2 acronyms in 4 sections (2 skipped): 2 undefined, 0 used early, 0 conflicting, 1 single-use

    """
  files = [File("drafts/a.md", a), File("drafts/b.md", b)]
  expect run("drafts --skip references --skip Références --skip Bibliography", files)
    == CommandResult { exit_code: 1, stdout }
}

test "a name skips all of the draft that has exactly that path" with scenarios {
  stdout = """
    GLOSSARY
      IRB: 1 use, first at back/refs.txt:1:23, never defined

    SECTION back/cited.md:1
      skipped

    SECTION back/cited.md:2 Articles
      skipped

    SECTION back/cited.md:4 Books
      skipped

    SECTION back/refs.txt:1
      undefined    IRB: 1 use, first at back/refs.txt:1:23
      single-use   IRB: 1 use, first at back/refs.txt:1:23

    SECTION refs.txt:1
      skipped

    1 acronym in 5 sections (4 skipped): 1 undefined, 0 used early, 0 conflicting, 1 single-use

    """
  files = [
    File(
      "drafts/back/cited.md",
      "Exported by Boles SM.\n# Articles\nSmith JA. 2021.\n# Books\nChen KL. 2019.\n",
    ),
    File("drafts/back/refs.txt", "Our referees chair an IRB.\n"),
    File("drafts/refs.txt", "References\nPatel RS. PMID: 1234.\n"),
  ]
  expect run("drafts --skip refs.txt --skip back/cited.md --skip back/REFS.txt", files)
    == CommandResult { exit_code: 1, stdout }
}

test "a draft that's named by itself is skipped by the path that the report shows" with scenarios {
  (name, count) = each(("drafts/aims.md", 1), ("aims.md", 0))
  result = run("drafts/aims.md --skip {name}", [clean_draft])
  expect result.stdout.contains(" ({count} skipped): ")
}

test "a name that's empty or starts no section is ignored" with scenarios {
  plan = """
    # Plan
    We measure blood pressure (BP), and log BP daily.
    ## References
    Smith JA. 2021.
    ## Appendix
    Each site has an IRB.

    """
  stdout = """
    GLOSSARY
      BP: 2 uses, first at plan.md:2:28
          "blood pressure" at plan.md:2:28
      IRB: 1 use, first at plan.md:6:18, never defined
      JA: 1 use, first at plan.md:4:7, never defined

    SECTION plan.md:1 Plan
      undefined    JA: 1 use, first at plan.md:4:7
      undefined    IRB: 1 use, first at plan.md:6:18
      single-use   JA: 1 use, first at plan.md:4:7
      single-use   IRB: 1 use, first at plan.md:6:18

    SECTION title.txt:1
      no problems

    3 acronyms in 2 sections (0 skipped): 2 undefined, 0 used early, 0 conflicting, 2 single-use

    """
  files = [File("drafts/plan.md", plan), File("drafts/title.txt", "A trial of home visits\n")]
  expect run("drafts --skip References --skip ''", files) == CommandResult { exit_code: 1, stdout }
}

test "an empty name skips no untitled heading, but the last line still counts" with scenarios {
  result = run("drafts --skip ''", [clean_draft, File("drafts/plan.md", "#\nAn XY.")])
  expect result.exit_code == 1 and result.stdout.contains(" in 2 sections (0 skipped): ")
}
