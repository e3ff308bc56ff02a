# Reviews

## 2027-01-09, at 387b839

Read the code, and tried the built program on:
- about 40 definitions of the kind that proposals have, and remarks and headings that resemble them;
- `--skip` with comments, fences, decorated titles, links, and empty or odd names;
- odd file names, other formats, pipes, a full disk, repeated options, and a report saved in the folder;
- 21,000 generated folders, with and without `--terms` and `--skip`. Counts and first positions
  matched a separate plain scan, every quote was in its draft, just the named sections were skipped,
  and nothing panicked;
- 20 large, awkward drafts, such as one with 300,000 sections. None took a second.

### Bugs
**1. The word before a long form can be taken as part of it, which invents a conflict.** With a.md:

    # Aim 1
    Cells are treated with tetrodotoxin (TTX). TTX acts fast.
    # Aim 2
    We add tetrodotoxin (TTX). TTX blocks spikes.

- Right: one meaning, "tetrodotoxin", no problems, and exit 0. Both sections give the same definition.
- Got: `2 conflicting meanings`, which are "treated with tetrodotoxin" and "tetrodotoxin", a
  `conflicting` line in each section, and exit 1.
- The glossary likewise gives "employ electroencephalography" for EEG, "Concentrations of
  cholecystokinin" for CCK, and "tests, tetrodotoxin" for "In these tests, tetrodotoxin (TTX) works".
- The list of terms is no way out. With `EEG = electroencephalography` on it, "We employ
  electroencephalography (EEG)" still conflicts with "We use electroencephalography (EEG)", and is
  also `off-list`. That follows the owner's rule that the long form with the most words is taken, so
  a cure there may need the owner's word.

**2. A definition crosses the end of a `#` heading, so an undefined acronym passes.** With a.md:

    # Uses of AI
    (Additional information)

    We use AI.

- Right: AI is undefined, and exit 1. NOTES.md says that a definition doesn't cross "the end of a line
  that starts as a Markdown heading does". That's the answer if the heading is underlined instead.
- Got: AI is defined as "Additional information", the section has `no problems`, and exit 0.
- The other form crosses too: "## Machine Learning" over "(ML) is used." defines ML.

### For the owner to decide
Each of these follows README.md or NOTES.md, or is left open by them, but could hurt a writer.

These exit 0, though a reviewer would meet an unexplained acronym:
- **A commented-out heading can make `--skip` hide live text.** Put `<!--`, `# References` and `-->`
  on three lines in the middle of a plan. With `--skip References`, the rest of the plan is shown as
  a skipped "References", and "The XYZ assay follows" there isn't flagged.
- **A fence that's never closed hides every later heading,** with no warning. After `~~~~~~~~` as a
  divider under "# References", "# Budget" is skipped with the references and has no SECTION line.
  Three backticks on a line inside a comment also hide the headings after it, so those sections
  borrow the definitions above them.
- **Some drafts go unread.** A plan.tex, plan.Rmd, plan.docm or plan.pages beside a clean draft is
  only named on standard error. A plan.txt that's years older than plan.docx is taken for its export.
  An empty draft has "no problems".
- **Markup hides uses, or supplies a definition.** "The `NSF&nbsp;award` funds `R\&D`" has no acronyms.
  A struck-out `~~We use machine learning (ML).~~` explains ML.
- **Subscripts aren't part of a word.** So "project manager (PM)" explains PM₂.₅, and CO₂ counts as CO.
- **Spelling by chance.** The cross-reference in "We use MS (Methods)" defines MS, as "Paula Ivanova
  (PI)" does PI.
- **Numerals and titles.** "We give IV fluids" passes unmentioned. CRISPR, used only in "## CRISPR",
  is just named as not checked.

These give a puzzling report:
- **Only the last `--familiar` or `--terms` counts,** with no warning, though `--skip` can be repeated.
  With `-f a -f b`, an acronym on list a is flagged as undefined.
- **A hyphen makes a conflict,** as between "non-governmental organization" and "nongovernmental
  organization".
- **The glossary's counts include skipped sections,** though the ticket says that those add nothing
  to it. This is the open question in NOTES.md.

## 2027-01-09, second review, at 62a76a1

The program is the same as above, so those findings stand. This time I read the code, and tried:
- about 90 definitions with compounds, numerals, symbols or another acronym beside them, some also
  with the list of terms; hidden Markdown text; and drafts named on the command line;
- 5,000 generated folders. Each gave the same report with CR LF, with byte-order marks, on one core
  and through the slower listing, and the same quotes with no definition remembered;
- a 4.4 GB draft on one line, which got the right column in 9 s; and 200,000 meanings of one acronym,
  400,000 acronyms, 100,000 terms and compounds of 100,000 parts, each in under a second.

### Bugs
Each input is a.md, alone in its folder.

**1. Another acronym is taken for a long form, so an undefined acronym passes.**

    The National Institute of Mental Health (NIMH) funds us.
    We thank NIMH (NIH), and follow NIH policy.

- Right: NIH is undefined, and exit 1. Nothing spells it out, and NOTES.md's rule 5 says that I'm told.
- Got: the glossary defines NIH as "NIMH", the section has `no problems`, and exit 0.
- It also invents conflicts. "The National Institutes of Health (NIH) funds us. We thank the NIH
  (NIMH)." gives NIH `2 conflicting meanings`, of which the second is "NIMH".
- Likewise "RNA (rRNA)", "DNA (dsDNA)", "MRI (mpMRI)" and "CT (CBCT)" define RNA, DNA, MRI and CT.

**2. A Roman numeral after an acronym loses its definition, or takes part of it.**

    We use the Beck Depression Inventory (BDI-II). The BDI-II is short.

- Right: BDI is defined, and exit 0, as with "(BDI-2)". NOTES.md says that II to XII aren't acronyms
  unless a draft defines them.
- Got: BDI is `never defined` and `undefined`, and exit 1. So is WAIS in "Wechsler Adult Intelligence
  Scale (WAIS-IV)". `BDI = Beck Depression Inventory` on the list of terms doesn't help, and
  `BDI-II = Beck Depression Inventory` is refused as a bad line.
- "We use the Millon Clinical Multiaxial Inventory (MCMI-IV). Drugs are intravenous (IV)." should
  pass. It defines MCMI as "Millon Clinical Multiaxial", and IV as "Inventory", which conflicts with
  "intravenous".
- With `BDI = Beck Depression Inventory-II` on the list, "Beck Depression Inventory-II (BDI-II)" is
  `off-list`, though those are the listed words.

**3. A listed wording with parentheses or a symbol in it defines nothing, even if it's copied exactly.**
With `PEG = poly(ethylene glycol)` on the list of terms:

    We use poly(ethylene glycol) (PEG). PEG is inert.

- Right: PEG is defined, and exit 0. NOTES.md says that listed words define their acronym "whatever
  their spelling or length". Of punctuation, it only limits full stops and colons.
- Got: the list is accepted, but PEG is `never defined` and `undefined`, and exit 1. The forms with
  `=`, `, or` and square brackets fail too, so only the familiar list gets this draft to pass.
- Likewise "50% inhibitory concentration (IC50)", "4′,6-diamidino-2-phenylindole (DAPI)",
  "Ca2+/calmodulin-dependent protein kinase II (CaMKII)", "University of Wisconsin—Madison (UW)" and
  "Hawaiʻi Institute of Marine Biology (HIMB)", each with just those words on the list.

**4. Two usual ways to lead up to an acronym in its parentheses aren't recognized.**

    We give the 95% confidence interval (95% CI). Each CI is exact.
    We use machine learning (i.e., ML). ML is fast.

- Right: both are defined, and exit 0. NOTES.md lets an acronym follow "the words that its long form
  follows", or the words listed in src/definitions.stet, which has "i.e." and "hereafter".
- Got: each is `never defined` and `undefined`, and exit 1, even with its long form on the list of
  terms. "(hereafter, ML)" fails too, though "(i.e. ML)" and "ML (i.e., machine learning)" work.

### For the owner to decide
Each of these follows README.md or NOTES.md, or is left open by them, but could hurt a writer.

These exit 0, though a reviewer would meet an unexplained acronym:
- **A file that's named on the command line is plain text unless it ends in .md or .markdown,** with no
  warning. A plan.md that fails, since one section borrows another's definition, passes as plan.Rmd
  or through /dev/stdin.
- **Other hidden text still explains.** "polymerase chain reaction (PCR)" counts in YAML front matter,
  and in a `[//]: # (…)` comment.
- **Some items and rows are taken for titles.** After a blank line, the acronyms in "(1) PCR",
  "◦ ELISA", "> PCR", and a row of "NIH", a tab and "$50,000", are just named as not checked.

These fail a sound draft:
- **A few small differences make a conflict:** "Alzheimer's disease" and "Alzheimer disease",
  "mosquito" and "mosquitoes", and "artificial" with and without the ligature ﬁ, as pasted from a PDF.
- **A mark before the parenthesis loses the definition,** as in "Research Electronic Data Capture®
  (REDCap)". So does a footnote's `[^1]`, or a thin space.
- **A compound's last letter can lose it.** "Clinical Global Impression (CGI-I)" and "tumor necrosis
  factor-alpha (TNF-α)" define nothing, unless their words are on the list.
- **Two versions on two lines of the list conflict,** as `PHQ-9 = Patient Health Questionnaire-9` and
  `PHQ-2 = Patient Health Questionnaire-2` do in a draft that gives both.
