// Definitions that spell their acronym, with no list of terms.
import server/scenarios { CommandResult }
import /src/main { File, run }

test "a surname doesn't define PI, nor an aim's name its numeral" with scenarios {
  draft = """
    Dr. Phillips (PI) leads Aim II (Implementation). The PI reports.
    Tuberculosis (TB) needs intravenous (IV) drugs. TB patients get IV care.

    """
  stdout = """
    GLOSSARY
      IV: 2 uses, first at team.md:2:38
          "intravenous" at team.md:2:38
      PI: 2 uses, first at team.md:1:15, never defined
      TB: 2 uses, first at team.md:2:15
          "Tuberculosis" at team.md:2:15

    SECTION team.md:1
      undefined    PI: 2 uses, first at team.md:1:15

    3 acronyms in 1 section: 1 undefined, 0 used early, 0 conflicting, 0 single-use

    """
  expect run("drafts", [File("drafts/team.md", draft)]) == CommandResult { exit_code: 1, stdout }
}

test "another acronym is no explanation, but several words are" with scenarios {
  draft = """
    The National Institute of Mental Health (NIMH) funds us.
    We thank NIMH (NIH), and follow NIH policy.
    We read ribosomal RNA (rRNA), and count RNA (rRNA).

    """
  stdout = """
    GLOSSARY
      NIH: 2 uses, first at a.md:2:16, never defined
      NIMH: 2 uses, first at a.md:1:42
          "National Institute of Mental Health" at a.md:1:42
      RNA: 2 uses, first at a.md:3:19, never defined
      rRNA: 2 uses, first at a.md:3:24
          "ribosomal RNA" at a.md:3:24

    SECTION a.md:1
      undefined    NIH: 2 uses, first at a.md:2:16
      undefined    RNA: 2 uses, first at a.md:3:19

    4 acronyms in 1 section: 2 undefined, 0 used early, 0 conflicting, 0 single-use

    """
  expect run("drafts", [File("drafts/a.md", draft)]) == CommandResult { exit_code: 1, stdout }
}

test "a percentage, or introducing words and a comma, may come before the acronym" with scenarios {
  draft = """
    # Results
    We give the odds ratio (OR, 1.2) and its 95% confidence interval (95% CI).
    Each OR has a CI.
    # Methods
    We give a confidence interval (97.5% CI), and the CI is exact.
    We use machine learning (i.e., ML) and deep learning (hereafter, DL).
    Both ML and DL need a random forest (e.g., RF).

    """
  stdout = """
    GLOSSARY
      CI: 4 uses, first at a.md:2:71
          "confidence interval" at a.md:2:71
      DL: 2 uses, first at a.md:6:66
          "deep learning" at a.md:6:66
      ML: 2 uses, first at a.md:6:32
          "machine learning" at a.md:6:32
      OR: 2 uses, first at a.md:2:25
          "odds ratio" at a.md:2:25
      RF: 1 use, first at a.md:7:44, never defined

    SECTION a.md:1 Results
      no problems

    SECTION a.md:4 Methods
      undefined    RF: 1 use, first at a.md:7:44
      single-use   RF: 1 use, first at a.md:7:44

    5 acronyms in 2 sections: 1 undefined, 0 used early, 0 conflicting, 1 single-use

    """
  expect run("drafts", [File("drafts/a.md", draft)]) == CommandResult { exit_code: 1, stdout }
}

test "each acronym of a compound gets its own words, and a remark gets none" with scenarios {
  draft = """
    We use liquid chromatography with mass spectrometry (LC-MS) and real-time PCR (RT-PCR).
    The Environmental Protection Agency (US EPA) asks for a statistical analysis (using SAS).
    So the EPA gets our LC, MS and RT results.

    """
  stdout = """
    GLOSSARY
      EPA: 2 uses, first at a.md:2:41
          "Environmental Protection Agency" at a.md:2:41
      LC: 2 uses, first at a.md:1:54
          "liquid chromatography" at a.md:1:54
      MS: 2 uses, first at a.md:1:57
          "mass spectrometry" at a.md:1:57
      PCR: 2 uses, first at a.md:1:75, never defined
      RT: 2 uses, first at a.md:1:80
          "real-time" at a.md:1:80
      SAS: 1 use, first at a.md:2:85, never defined
      US: 1 use, first at a.md:2:38, never defined

    SECTION a.md:1
      undefined    PCR: 2 uses, first at a.md:1:75
      undefined    US: 1 use, first at a.md:2:38
      undefined    SAS: 1 use, first at a.md:2:85
      single-use   US: 1 use, first at a.md:2:38
      single-use   SAS: 1 use, first at a.md:2:85

    7 acronyms in 1 section: 3 undefined, 0 used early, 0 conflicting, 2 single-use

    """
  files = [File("drafts/a.md", draft)]
  expect run("drafts", files) == CommandResult { exit_code: 1, stdout }
}

test "a numeral after a hyphen is a version, but not after a slash" with scenarios {
  draft = """
    Drugs are intramuscular/intravenous (IM/IV), mostly IM.
    We use the Beck Depression Inventory (BDI-II). The BDI-II is short.
    The Millon Clinical Multiaxial Inventory (MCMI-IV) is long, so the MCMI comes last.

    """
  stdout = """
    GLOSSARY
      BDI: 2 uses, first at a.md:2:39
          "Beck Depression Inventory" at a.md:2:39
      IM: 2 uses, first at a.md:1:38
          "intramuscular" at a.md:1:38
      IV: 2 uses, first at a.md:1:41
          "intravenous" at a.md:1:41
      MCMI: 2 uses, first at a.md:3:43
          "Millon Clinical Multiaxial Inventory" at a.md:3:43

    SECTION a.md:1
      no problems

    4 acronyms in 1 section: 0 undefined, 0 used early, 0 conflicting, 0 single-use

    """
  expect run("drafts", [File("drafts/a.md", draft)]) == CommandResult { stdout }
}

test "V is a version, and an acronym with a small word is several words" with scenarios {
  draft = """
    We give the Wechsler Intelligence Scale for Children (WISC-V), and the WISC is timed.
    We use computed tomography venography (CT-V), and CT is quick.
    We extract the RNA (tRNA), since tRNA is a short RNA.

    """
  stdout = """
    GLOSSARY
      CT: 2 uses, first at a.md:2:40, never defined
      RNA: 2 uses, first at a.md:3:16, never defined
      tRNA: 2 uses, first at a.md:3:21
          "the RNA" at a.md:3:21
      WISC: 2 uses, first at a.md:1:55
          "Wechsler Intelligence Scale for Children" at a.md:1:55

    SECTION a.md:1
      undefined    CT: 2 uses, first at a.md:2:40
      undefined    RNA: 2 uses, first at a.md:3:16

    4 acronyms in 1 section: 2 undefined, 0 used early, 0 conflicting, 0 single-use

    """
  files = [File("drafts/a.md", draft)]
  expect run("drafts", files) == CommandResult { exit_code: 1, stdout }
}

test "a definition wraps in a paragraph, but not out of a heading" with scenarios {
  draft = """
    # Uses of AI
    (Additional information)

    We use AI.
    ## Machine Learning
    (ML) is used, and ML is fast.
    We also try deep learning
    (DL), and DL is slow.

    """
  stdout = """
    GLOSSARY
      AI: 2 uses, first at a.md:1:11, never defined
      DL: 2 uses, first at a.md:8:2
          "deep learning" at a.md:8:2
      ML: 2 uses, first at a.md:6:2, never defined

    SECTION a.md:1 Uses of AI
      undefined    AI: 2 uses, first at a.md:1:11
      undefined    ML: 2 uses, first at a.md:6:2

    3 acronyms in 1 section: 2 undefined, 0 used early, 0 conflicting, 0 single-use

    """
  expect run("drafts", [File("drafts/a.md", draft)]) == CommandResult { exit_code: 1, stdout }
}

test "a heading's last word doesn't lengthen the long form below it" with scenarios {
  draft = """
    ## Treatment
    Tetrodotoxin (TTX) blocks spikes.

    Tests
    -----
    Tetrodotoxin (TTX) acts fast.

    """
  stdout = """
    GLOSSARY
      TTX: 2 uses, first at a.md:2:15
          "Tetrodotoxin" at a.md:2:15

    SECTION a.md:1
      no problems

    1 acronym in 1 section: 0 undefined, 0 used early, 0 conflicting, 0 single-use

    """
  files = [File("drafts/a.md", draft)]
  expect run("drafts", files) == CommandResult { stdout }
}

test "a definition in a comment doesn't count, but its use does" with scenarios {
  draft = """
    <!-- Old text:

    polymerase chain reaction (PCR) -->
    We use PCR on avian influenza (AI). AI spreads.
    <!-- artificial intelligence (AI)

    """
  stdout = """
    GLOSSARY
      AI: 3 uses, first at aims.md:4:32
          "avian influenza" at aims.md:4:32
      PCR: 2 uses, first at aims.md:3:28, never defined

    SECTION aims.md:1
      undefined    PCR: 2 uses, first at aims.md:3:28

    2 acronyms in 1 section: 1 undefined, 0 used early, 0 conflicting, 0 single-use

    """
  expect run("drafts", [File("drafts/aims.md", draft)]) == CommandResult { exit_code: 1, stdout }
}

test "a news agency isn't a new agency, but regions of interest are a region's plural"
    with scenarios {
  draft = """
    A news agency (NA) and a new agency (NA).
    One region of interest (ROI), two regions of interest (ROIs).
    One odds ratio (OR), two odds ratios (OR).

    """
  stdout = """
    GLOSSARY
      NA: 2 uses, first at aims.md:1:16, 2 conflicting meanings
          1. "news agency" at aims.md:1:16
          2. "new agency" at aims.md:1:38
      OR: 2 uses, first at aims.md:3:17
          "odds ratio" at aims.md:3:17
          "odds ratios" at aims.md:3:39
      ROI: 2 uses, first at aims.md:2:25
          "region of interest" at aims.md:2:25
          "regions of interest" at aims.md:2:56

    SECTION aims.md:1
      conflicting  NA: 2 uses, first at aims.md:1:16; of its 2 meanings, this section gives no. 1 and 2

    3 acronyms in 1 section: 0 undefined, 0 used early, 1 conflicting, 0 single-use

    """
  expect run("drafts", [File("drafts/aims.md", draft)]) == CommandResult { exit_code: 1, stdout }
}
