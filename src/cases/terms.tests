// What a list of terms changes.
import server/scenarios { CommandResult }
import /src/main { File, run }

test "the first bad line of the list of terms stops the check" with scenarios {
  list = """
    # Agreed terms
    EHR = electronic health record

    EHRs = electronic medical record | Electronic Health Records
    HIV/AIDS = human immunodeficiency virus

    """
  stderr = "acronyms: terms.txt, line 4: a wording agrees with one on an earlier line\n"
  files = [File("drafts/a.md", "Nothing to explain.\n"), File("terms.txt", list)]
  expect run("drafts --terms terms.txt", files) == CommandResult { exit_code: 2, stderr }
}

test "the list alone explains nothing, nor does a legend in a comment" with scenarios {
  a = """
    # Aims
    Glycated hemoglobin is our outcome, and HbA1c is drawn twice.
    <!-- HbA1c = glycated hemoglobin; -->
    # Plan
    We give the DDS and draw HbA1c.

    DDS = Diabetes Distress Scale
    # Budget
    The DDS is free.

    """
  list = """
    HbA1c = glycated hemoglobin
    DDS = Diabetes Distress Scale

    """
  stdout = """
    GLOSSARY
      DDS: 3 uses, first at a.md:5:13
          "Diabetes Distress Scale" at a.md:7:1
      HbA1c: 3 uses, first at a.md:2:41, never defined

    SECTION a.md:1 Aims
      undefined    HbA1c: 2 uses, first at a.md:2:41

    SECTION a.md:4 Plan
      undefined    HbA1c: 1 use, first at a.md:5:26
      used early   DDS: 2 uses, first at a.md:5:13; not defined until a.md:7:1
      single-use   HbA1c: 1 use, first at a.md:5:26

    SECTION a.md:8 Budget
      undefined    DDS: 1 use, first at a.md:9:5; another section defines it, at a.md:7:1
      single-use   DDS: 1 use, first at a.md:9:5

    2 acronyms in 3 sections: 3 undefined, 1 used early, 0 conflicting, 0 off-list, 2 single-use

    """
  files = [File("drafts/a.md", a), File("terms.txt", list)]
  expect run("drafts --terms terms.txt", files) == CommandResult { exit_code: 1, stdout }
}

test "listed words define an acronym that they don't spell" with scenarios {
  aims = """
    # Aims
    The Centers for Disease Control & Prevention (the CDC) tracks glycated
    hemoglobin (HbA1c). CDC data link HbA1c to the 36-Item Short Form Survey (SF-36).
    The Special Supplemental Nutrition Program for Women, Infants, and Children (WIC)
    refers to SJCRH (St. Jude Children's Research Hospital). WIC and SJCRH use the SF-36.

    """
  list = """
    # Agreed with the NIH liaison
    CDC = Centers for Disease Control and Prevention
    HbA1c = Glycated Hemoglobin  # not the older name

    SF-36 = 36-item short form survey
    WIC = Special Supplemental Nutrition Program for Women, Infants, and Children
    SJCRH = St. Jude Children's Research Hospital
    CMS = Centers for Medicare and Medicaid Services

    """
  stdout = """
    GLOSSARY
      CDC: 2 uses, first at aims.md:2:51
          "Centers for Disease Control & Prevention" at aims.md:2:51
      HbA1c: 2 uses, first at aims.md:3:13
          "glycated
    hemoglobin" at aims.md:3:13
      SF: 2 uses, first at aims.md:3:75
          "36-Item Short Form Survey" at aims.md:3:75
      SJCRH: 2 uses, first at aims.md:5:11
          "St. Jude Children's Research Hospital" at aims.md:5:11
      WIC: 2 uses, first at aims.md:4:78
          "Special Supplemental Nutrition Program for Women, Infants, and Children" at aims.md:4:78

    SECTION aims.md:1 Aims
      no problems

    5 acronyms in 1 section: 0 undefined, 0 used early, 0 conflicting, 0 off-list, 0 single-use

    """
  files = [File("drafts/aims.md", aims), File("drafts/terms.txt", list)]
  expect run("drafts --terms drafts/terms.txt", files) == CommandResult { stdout }
}

test "listed words define an acronym in brackets, after a comma and in legends" with scenarios {
  plan = """
    We test lipids (high-density lipoprotein [HDL] and low-density lipoprotein [LDL]).
    Time in range, or TIR, is our outcome.

    | DDS | Diabetes Distress Scale |

    SD = standard deviation; CIs, confidence intervals. **BP**: blood pressure
    Unlike BMI, body mass index charts are free.
    We report HDL, LDL, TIR, DDS, SD, CI, BP and BMI.

    """
  list = """
    HDL = high-density lipoprotein
    TIR = time in range
    DDS = Diabetes Distress Scale
    SD = standard deviation
    CI = confidence interval
    BP = blood pressure
    BMI = body mass index

    """
  stdout = """
    GLOSSARY
      BMI: 2 uses, first at plan.md:7:8, never defined
      BP: 2 uses, first at plan.md:6:55
          "blood pressure" at plan.md:6:55
      CI: 2 uses, first at plan.md:6:26
          "confidence intervals" at plan.md:6:26
      DDS: 2 uses, first at plan.md:4:3
          "Diabetes Distress Scale" at plan.md:4:3
      HDL: 2 uses, first at plan.md:1:43
          "high-density lipoprotein" at plan.md:1:43
      LDL: 2 uses, first at plan.md:1:77, never defined
      SD: 2 uses, first at plan.md:6:1
          "standard deviation" at plan.md:6:1
      TIR: 2 uses, first at plan.md:2:19
          "Time in range" at plan.md:2:19

    SECTION plan.md:1
      undefined    LDL: 2 uses, first at plan.md:1:77
      undefined    BMI: 2 uses, first at plan.md:7:8

    8 acronyms in 1 section: 2 undefined, 0 used early, 0 conflicting, 0 off-list, 0 single-use

    """
  files = [File("drafts/plan.md", plan), File("terms.txt", list)]
  expect run("drafts --terms terms.txt", files) == CommandResult { exit_code: 1, stdout }
}

test "a compound mixes listed and spelled words, but not in square brackets" with scenarios {
  draft = """
    We give the EuroQol five-level scale (EQ-5D-5L), and score the EQ twice.
    We track glycated hemoglobin and blood pressure (HbA1c/BP), so HbA1c and BP are logged.
    Drugs are intramuscular/intravenous [IM/IV], and IM comes before IV.

    """
  list = """
    EQ-5D-5L = EuroQol five-level scale
    HbA1c = glycated hemoglobin
    IV = intravenous

    """
  stdout = """
    GLOSSARY
      BP: 2 uses, first at a.md:2:56
          "blood pressure" at a.md:2:56
      EQ: 2 uses, first at a.md:1:39
          "EuroQol five-level scale" at a.md:1:39
      HbA1c: 2 uses, first at a.md:2:50
          "glycated hemoglobin" at a.md:2:50
      IM: 2 uses, first at a.md:3:38, never defined
      IV: 2 uses, first at a.md:3:41
          "intravenous" at a.md:3:41

    SECTION a.md:1
      undefined    IM: 2 uses, first at a.md:3:38

    5 acronyms in 1 section: 1 undefined, 0 used early, 0 conflicting, 0 off-list, 0 single-use

    """
  files = [File("drafts/a.md", draft), File("terms.txt", list)]
  expect run("drafts --terms terms.txt", files) == CommandResult { exit_code: 1, stdout }
}

test "listed words define PI and a numeral, and a listed acronym is always checked" with scenarios {
  a = """
    # CMS PARTNERS
    Phosphatidylinositol (PI) is given by IV (intravenous) drip.
    In Aim II, PI goes into the VI by IV line.

    """
  list = """
    PI = phosphatidylinositol
    IV = intravenous
    VI = ventral intermediate nucleus
    CMS = Centers for Medicare and Medicaid Services

    """
  stdout = """
    GLOSSARY
      CMS: 1 use, first at a.md:1:3, never defined
      IV: 2 uses, first at a.md:2:39
          "intravenous" at a.md:2:39
      PI: 2 uses, first at a.md:2:23
          "Phosphatidylinositol" at a.md:2:23
      VI: 1 use, first at a.md:3:29, never defined

    Not checked, as they're only in titles of capitals: PARTNERS

    SECTION a.md:1 CMS PARTNERS
      undefined    CMS: 1 use, first at a.md:1:3
      undefined    VI: 1 use, first at a.md:3:29
      single-use   CMS: 1 use, first at a.md:1:3
      single-use   VI: 1 use, first at a.md:3:29

    4 acronyms in 1 section: 2 undefined, 0 used early, 0 conflicting, 0 off-list, 2 single-use

    """
  files = [File("drafts/a.md", a), File("terms.txt", list)]
  expect run("drafts --terms terms.txt", files) == CommandResult { exit_code: 1, stdout }
}

test "one word in capitals only defines an acronym if it's listed" with scenarios {
  draft = """
    ## NATIONAL INSTITUTES OF HEALTH (NIH)
    We thank the NIH (NIMH).
    ## TUBERCULOSIS (TB)
    We treat TB.
    ## INTRAVENOUS (IV)
    We give IV drugs.

    """
  list = """
    IV = intravenous

    """
  stdout = """
    GLOSSARY
      IV: 2 uses, first at a.md:5:17
          "INTRAVENOUS" at a.md:5:17
      NIH: 2 uses, first at a.md:1:35
          "NATIONAL INSTITUTES OF HEALTH" at a.md:1:35
      NIMH: 1 use, first at a.md:2:19, never defined
      TB: 2 uses, first at a.md:3:18, never defined

    Not checked, as they're only in titles of capitals: HEALTH, INSTITUTES, INTRAVENOUS, NATIONAL, OF, TUBERCULOSIS

    SECTION a.md:1
      undefined    NIMH: 1 use, first at a.md:2:19
      undefined    TB: 2 uses, first at a.md:3:18
      single-use   NIMH: 1 use, first at a.md:2:19

    4 acronyms in 1 section: 2 undefined, 0 used early, 0 conflicting, 0 off-list, 1 single-use

    """
  files = [File("drafts/a.md", draft), File("terms.txt", list)]
  expect run("drafts --terms terms.txt", files) == CommandResult { exit_code: 1, stdout }
}

test "a version may be in the long form, in a legend and on the list" with scenarios {
  draft = """
    We use the Beck Depression Inventory-II (BDI-II). The BDI-II is short.

    DSM-IV = Diagnostic and Statistical Manual of Mental Disorders.

    We follow the DSM-IV.

    """
  list = """
    BDI = Beck Depression Inventory-II
    DSM-IV = Diagnostic and Statistical Manual of Mental Disorders

    """
  stdout = """
    GLOSSARY
      BDI: 2 uses, first at a.md:1:42
          "Beck Depression Inventory-II" at a.md:1:42
      DSM: 2 uses, first at a.md:3:1
          "Diagnostic and Statistical Manual of Mental Disorders" at a.md:3:1

    SECTION a.md:1
      no problems

    2 acronyms in 1 section: 0 undefined, 0 used early, 0 conflicting, 0 off-list, 0 single-use

    """
  files = [File("drafts/a.md", draft), File("terms.txt", list)]
  expect run("drafts --terms terms.txt", files) == CommandResult { stdout }
}

test "listed words that spell their acronym win over a longer run" with scenarios {
  draft = """
    We employ electroencephalography (EEG). We use electroencephalography (EEG).
    Cells are treated with tetrodotoxin (TTX). We add tetrodotoxin (TTX).

    """
  list = """
    EEG = electroencephalography
    TTX = tetrodotoxin

    """
  stdout = """
    GLOSSARY
      EEG: 2 uses, first at a.md:1:35
          "electroencephalography" at a.md:1:35
      TTX: 2 uses, first at a.md:2:38
          "tetrodotoxin" at a.md:2:38

    SECTION a.md:1
      no problems

    2 acronyms in 1 section: 0 undefined, 0 used early, 0 conflicting, 0 off-list, 0 single-use

    """
  files = [File("drafts/a.md", draft), File("terms.txt", list)]
  expect run("drafts --terms terms.txt", files) == CommandResult { stdout }
}

test "the most words still win over listed ones that don't spell, or with none listed"
    with scenarios {
  draft = """
    We study cervical carcinoma (CCA), and then colon carcinoma (CCA).
    Many have type 2 diabetes (T2D), and T2D is costly.

    """
  list = """
    T2D = diabetes

    """
  stdout = """
    GLOSSARY
      CCA: 2 uses, first at a.md:1:30, 2 conflicting meanings
          1. "cervical carcinoma" at a.md:1:30
          2. "colon carcinoma" at a.md:1:62
      T2D: 2 uses, first at a.md:2:28
          "type 2 diabetes" at a.md:2:28

    SECTION a.md:1
      conflicting  CCA: 2 uses, first at a.md:1:30; of its 2 meanings, this section gives no. 1 and 2
      off-list     T2D: 2 uses, first at a.md:2:28; the list doesn't have its definition at a.md:2:28

    2 acronyms in 1 section: 0 undefined, 0 used early, 1 conflicting, 1 off-list, 0 single-use

    """
  files = [File("drafts/a.md", draft), File("terms.txt", list)]
  expect run("drafts --terms terms.txt", files) == CommandResult { exit_code: 1, stdout }
}

test "listed words and spelled ones conflict, and the one with more words is taken" with scenarios {
  a = """
    The Centers for Disease Control and Prevention (CDC) counts dementia (AD).
    The CDC has no figure for alcoholic dementia (AD).

    """
  b = """
    Our Community Development Corporation (CDC) and the
    Communicable Disease Center (CDC) share no staff.

    """
  list = """
    CDC = Centers for Disease Control and Prevention
    CDC = Community Development Corporation
    AD = Alzheimer's disease | dementia

    """
  stdout = """
    GLOSSARY
      AD: 2 uses, first at a.md:1:71, 2 conflicting meanings
          1. "dementia" at a.md:1:71
          2. "alcoholic dementia" at a.md:2:47
      CDC: 5 uses, first at a.md:1:49, familiar, 3 conflicting meanings
          1. "Centers for Disease Control and Prevention" at a.md:1:49
          2. "Community Development Corporation" at b.md:1:40
          3. "Communicable Disease Center" at b.md:2:30

    SECTION a.md:1
      conflicting  CDC: 2 uses, first at a.md:1:49; of its 3 meanings, this section gives no. 1
      conflicting  AD: 2 uses, first at a.md:1:71; of its 2 meanings, this section gives no. 1 and 2
      off-list     AD: 2 uses, first at a.md:1:71; the list doesn't have its definition at a.md:2:47

    SECTION b.md:1
      conflicting  CDC: 2 uses, first at b.md:1:40; of its 3 meanings, this section gives no. 2 and 3
      off-list     CDC: 2 uses, first at b.md:1:40; the list doesn't have its definition at b.md:2:30

    SECTION c.md:1
      conflicting  CDC: 1 use, first at c.md:1:5; of its 3 meanings, this section gives none
      single-use   CDC: 1 use, first at c.md:1:5

    2 acronyms in 3 sections: 0 undefined, 0 used early, 4 conflicting, 2 off-list, 1 single-use

    """
  files = [
    File("drafts/a.md", a),
    File("drafts/b.md", b),
    File("drafts/c.md", "The CDC agrees.\n"),
    File("familiar.txt", "CDC\n"),
    File("terms.txt", list),
  ]
  expect run("drafts --familiar familiar.txt --terms terms.txt", files)
    == CommandResult { exit_code: 1, stdout }
}

test "wordings on one line are one meaning, and an unused line is no conflict" with scenarios {
  a = """
    A randomized controlled trial (RCT) of a point-of-care test (POCT) for
    avian influenza (AI). The RCT compares one POCT for AI with usual care.

    """
  list = """
    RCT = randomized controlled trial | randomised controlled trial
    POCTs = point-of-care test | point-of-care tests
    AI = artificial intelligence
    AI = avian influenza

    """
  stdout = """
    GLOSSARY
      AI: 2 uses, first at a.md:2:18
          "avian influenza" at a.md:2:18
      POCT: 3 uses, first at a.md:1:62
          "point-of-care test" at a.md:1:62
          "point-of-care tests" at b.txt:1:65
      RCT: 3 uses, first at a.md:1:32
          "randomized controlled trial" at a.md:1:32
          "randomised controlled trials" at b.txt:1:35

    SECTION a.md:1
      no problems

    SECTION b.txt:1
      single-use   RCT: 1 use, first at b.txt:1:35
      single-use   POCT: 1 use, first at b.txt:1:65

    3 acronyms in 2 sections: 0 undefined, 0 used early, 0 conflicting, 0 off-list, 2 single-use

    """
  files = [
    File("drafts/a.md", a),
    File(
      "drafts/b.txt",
      "Two randomised controlled trials (RCTs) of point-of-care tests (POCTs) failed.\n",
    ),
    File("terms.txt", list),
  ]
  expect run("drafts --terms terms.txt", files) == CommandResult { stdout }
}

test "a name that spells PI is off-list" with scenarios {
  stdout = """
    GLOSSARY
      PI: 2 uses, first at a.md:1:16
          "Paula Ivanova" at a.md:1:16

    SECTION a.md:1
      off-list     PI: 2 uses, first at a.md:1:16; the list doesn't have its definition at a.md:1:16

    1 acronym in 1 section: 0 undefined, 0 used early, 0 conflicting, 1 off-list, 0 single-use

    """
  files = [
    File("drafts/a.md", "Paula Ivanova (PI) leads, and the PI signs.\n"),
    File("terms.txt", "PI = principal investigator\n"),
  ]
  expect run("drafts --terms terms.txt", files) == CommandResult { exit_code: 1, stdout }
}
