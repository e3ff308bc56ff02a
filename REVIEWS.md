# Reviews

## 2027-01-09, at 387b839

Read the code, and tried the built program on:
- about 40 definitions of the kind that proposals have, and remarks and headings that resemble them;
- `--skip` with comments, fences, decorated titles, links, and empty or odd names;
- odd file names, other formats, pipes, a full disk, repeated options, and a report saved in the folder;
- 21,000 generated folders, with and without `--terms` and `--skip`. Counts and first positions
  matched a separate plain scan, every quote was in its draft, just the named sections were skipped,
  and nothing panicked;
- 20 large, awkward drafts, such as one with 300,000 sections. None took a second.

### Bugs
**1. The word before a long form can be taken as part of it, which invents a conflict.** With a.md:

    # Aim 1
    Cells are treated with tetrodotoxin (TTX). TTX acts fast.
    # Aim 2
    We add tetrodotoxin (TTX). TTX blocks spikes.

- Right: one meaning, "tetrodotoxin", no problems, and exit 0. Both sections give the same definition.
- Got: `2 conflicting meanings`, which are "treated with tetrodotoxin" and "tetrodotoxin", a
  `conflicting` line in each section, and exit 1.
- The glossary likewise gives "employ electroencephalography" for EEG, "Concentrations of
  cholecystokinin" for CCK, and "tests, tetrodotoxin" for "In these tests, tetrodotoxin (TTX) works".
- The list of terms is no way out. With `EEG = electroencephalography` on it, "We employ
  electroencephalography (EEG)" still conflicts with "We use electroencephalography (EEG)", and is
  also `off-list`. That follows the owner's rule that the long form with the most words is taken, so
  a cure there may need the owner's word.

**2. A definition crosses the end of a `#` heading, so an undefined acronym passes.** With a.md:

    # Uses of AI
    (Additional information)

    We use AI.

- Right: AI is undefined, and exit 1. NOTES.md says that a definition doesn't cross "the end of a line
  that starts as a Markdown heading does". That's the answer if the heading is underlined instead.
- Got: AI is defined as "Additional information", the section has `no problems`, and exit 0.
- The other form crosses too: "## Machine Learning" over "(ML) is used." defines ML.

### For the owner to decide
Each of these follows README.md or NOTES.md, or is left open by them, but could hurt a writer.

These exit 0, though a reviewer would meet an unexplained acronym:
- **A commented-out heading can make `--skip` hide live text.** Put `<!--`, `# References` and `-->`
  on three lines in the middle of a plan. With `--skip References`, the rest of the plan is shown as
  a skipped "References", and "The XYZ assay follows" there isn't flagged.
- **A fence that's never closed hides every later heading,** with no warning. After `~~~~~~~~` as a
  divider under "# References", "# Budget" is skipped with the references and has no SECTION line.
  Three backticks on a line inside a comment also hide the headings after it, so those sections
  borrow the definitions above them.
- **Some drafts go unread.** A plan.tex, plan.Rmd, plan.docm or plan.pages beside a clean draft is
  only named on standard error. A plan.txt that's years older than plan.docx is taken for its export.
  An empty draft has "no problems".
- **Markup hides uses, or supplies a definition.** "The `NSF&nbsp;award` funds `R\&D`" has no acronyms.
  A struck-out `~~We use machine learning (ML).~~` explains ML.
- **Subscripts aren't part of a word.** So "project manager (PM)" explains PM₂.₅, and CO₂ counts as CO.
- **Spelling by chance.** The cross-reference in "We use MS (Methods)" defines MS, as "Paula Ivanova
  (PI)" does PI.
- **Numerals and titles.** "We give IV fluids" passes unmentioned. CRISPR, used only in "## CRISPR",
  is just named as not checked.

These give a puzzling report:
- **Only the last `--familiar` or `--terms` counts,** with no warning, though `--skip` can be repeated.
  With `-f a -f b`, an acronym on list a is flagged as undefined.
- **A hyphen makes a conflict,** as between "non-governmental organization" and "nongovernmental
  organization".
- **The glossary's counts include skipped sections,** though the ticket says that those add nothing
  to it. This is the open question in NOTES.md.
