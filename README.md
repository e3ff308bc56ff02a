# Proposal Acronym Checker

Grant proposals are often assembled from old material, so an acronym may come before its
explanation, or have two meanings. This command finds those problems before a reviewer does. It
reads a folder of drafts and prints a glossary. Then it lists the problems in each section, since a
reviewer may read only one.

## Checking a proposal
Run `stet build` once in this folder, which writes the program to tmp/main. Then give it a folder of
drafts. Here it checks the sample proposal, with a list of the acronyms that every reviewer knows:

    tmp/main sample/drafts --familiar sample/familiar.txt

That prints:

    GLOSSARY
      AI: 3 uses, first at 1-summary.md:2:18, 2 conflicting meanings
          1. "Avian influenza" at 1-summary.md:2:18
          2. "artificial intelligence" at 2-plan.md:3:41
      CDC: 2 uses, first at 2-plan.md:4:63, never defined
      DNA: 1 use, first at 1-summary.md:3:48, familiar
      PCR: 4 uses, first at 1-summary.md:3:28
          "polymerase chain reaction" at 1-summary.md:3:28
      PI: 2 uses, first at 2-plan.md:2:5
          "principal investigators" at 2-plan.md:2:65
      RG: 1 use, first at 2-plan.md:7:12, never defined
      USDA: 1 use, first at 1-summary.md:3:81, familiar

    SECTION 1-summary.md:1 Project Summary
      conflicting  AI: 2 uses, first at 1-summary.md:2:18; of its 2 meanings, this section gives no. 1
      single-use   DNA: 1 use, first at 1-summary.md:3:48
      single-use   USDA: 1 use, first at 1-summary.md:3:81

    SECTION 2-plan.md:1 Research Plan
      undefined    PCR: 2 uses, first at 2-plan.md:2:83; another section defines it, at 1-summary.md:3:28
      undefined    CDC: 2 uses, first at 2-plan.md:4:63
      used early   PI: 2 uses, first at 2-plan.md:2:5; not defined until 2-plan.md:2:65
      conflicting  AI: 1 use, first at 2-plan.md:3:41; of its 2 meanings, this section gives no. 2
      single-use   AI: 1 use, first at 2-plan.md:3:41

    SECTION 2-plan.md:6 References
      undefined    RG: 1 use, first at 2-plan.md:7:12
      single-use   RG: 1 use, first at 2-plan.md:7:12

    7 acronyms in 3 sections: 3 undefined, 1 used early, 2 conflicting, 4 single-use

Each place is given as file:line:column, and is where the acronym stands. An acronym can have these
problems in a section:
- It's **undefined** if the section never explains it.
- It's **used early** if the section uses it before explaining it.
- It's **conflicting** if it has two meanings anywhere in the proposal.
- It's **off-list** if the section explains it in words that aren't on your list of terms.
- It's **single-use** if the section uses it just once. That's only advice.

The program exits with 0 if the worst problem is a single use, and with 1 if there's any other. It
exits with 2 for a wrong option, input that it can't read or a bad line in the list of terms, and
with 3 if the report couldn't be written.

That report has two false alarms. The long form of CDC isn't recognized, since "Prevention" gives it
no letter, and RG is only an author's initials. A list of terms cures the first, and skipping the
references cures the second:

    tmp/main sample/drafts --familiar sample/familiar.txt --terms sample/terms.txt --skip References

That prints:

    GLOSSARY
      AI: 3 uses, first at 1-summary.md:2:18, 2 conflicting meanings
          1. "Avian influenza" at 1-summary.md:2:18
          2. "artificial intelligence" at 2-plan.md:3:41
      CDC: 2 uses, first at 2-plan.md:4:63
          "Centers for Disease Control and Prevention" at 2-plan.md:4:63
      DNA: 1 use, first at 1-summary.md:3:48, familiar
      PCR: 4 uses, first at 1-summary.md:3:28
          "polymerase chain reaction" at 1-summary.md:3:28
      PI: 2 uses, first at 2-plan.md:2:5
          "principal investigators" at 2-plan.md:2:65
      USDA: 1 use, first at 1-summary.md:3:81, familiar

    SECTION 1-summary.md:1 Project Summary
      conflicting  AI: 2 uses, first at 1-summary.md:2:18; of its 2 meanings, this section gives no. 1
      single-use   DNA: 1 use, first at 1-summary.md:3:48
      single-use   USDA: 1 use, first at 1-summary.md:3:81

    SECTION 2-plan.md:1 Research Plan
      undefined    PCR: 2 uses, first at 2-plan.md:2:83; another section defines it, at 1-summary.md:3:28
      used early   PI: 2 uses, first at 2-plan.md:2:5; not defined until 2-plan.md:2:65
      conflicting  AI: 1 use, first at 2-plan.md:3:41; of its 2 meanings, this section gives no. 2
      off-list     AI: 1 use, first at 2-plan.md:3:41; the list doesn't have its definition at 2-plan.md:3:41
      single-use   AI: 1 use, first at 2-plan.md:3:41

    SECTION 2-plan.md:6 References
      skipped

    6 acronyms in 3 sections (1 skipped): 1 undefined, 1 used early, 2 conflicting, 1 off-list, 3 single-use

## What it reads
- **Drafts** are the UTF-8 `.md`, `.markdown` and `.txt` files in the folder and below it, or one
  file that you name. Their lines have to end in LF or CR LF. Other files are named on standard
  error and aren't read, so export them to text first. A `.doc`, `.docx`, `.odt` or `.rtf` file
  stops the check until a draft of the same name is beside it, as plan.txt would be for plan.docx. A
  link that leads out of the folder stops it too, so copy what the link leads to in its place.
- **A section** starts with each draft, and at each Markdown heading that has one `#` or is
  underlined with `===`. With `--heading-level 2`, one also starts at `##` and at a line that's
  underlined with `---`. With `--heading-level 0`, each draft is one section.
- **An acronym** is a word with at least two capitals, and no more lower-case letters than capitals,
  such as NSF, mRNA, PhD or R&D. A plural, such as PIs, is a use of its singular.
- **A definition** is written as "National Institutes of Health (NIH)" or "NIH (National Institutes
  of Health)". It's quoted byte for byte, with any line break, and the acronym beside it counts as a
  use. Words such as "hereafter" or "i.e.," may lead up to the acronym, and so may a percentage, as
  in "(95% CI)". A definition in a Markdown `<!-- comment -->` explains nothing, but the acronyms
  there are still counted.
- **A version** may be a number or a numeral from II to XII, after a hyphen. So "Beck Depression
  Inventory (BDI-II)" defines BDI, and `BDI-II` on the list of terms stands for BDI.
- **The familiar list** is a text file of acronyms that need no definition. A `#` starts a comment.

### The list of terms
`--terms FILE` gives the writers' agreed long forms, which needn't spell their acronyms. Each line
is one meaning, in one or more wordings, and `#` starts a comment:

    CDC = Centers for Disease Control and Prevention
    RCT = randomized controlled trial | randomised controlled trial
    AI = artificial intelligence
    AI = avian influenza

- **The list explains nothing by itself.** A draft has to put listed words beside their acronym, as
  "long form (LF)" or "LF (long form)", either of those with square brackets, "long form, or LF", or
  "LF = long form". For that `=`, a legend or a table may have `:`, `,` or `|`, and the long form
  has to be followed by the line's end or one of `; , . ) ] |`. Case, punctuation, `&` and one
  word's plural may differ from the list. Definitions by spelling still count.
- **One line's wordings don't conflict.** Two lines do, if the drafts give both.
- **An acronym on the list is always checked,** even if it's a numeral or only in titles. A section
  that defines it by other words, such as an outdated name, gets an off-list line.

### Skipping sections
`--skip NAME` is for a section such as the references, whose initials and labels need no
explanation. You may give it several times.

- **NAME is a section's whole title,** apart from case, **or a draft's exact path,** which skips all
  its sections. Give either as the SECTION line shows it. A heading that starts no section matches
  nothing, and a NAME that's empty or matches nothing is ignored.
- **A skipped section keeps its SECTION line,** with `skipped` under it, and the last line counts
  those, as in "3 sections (1 skipped)". It gets no problem lines, and brings no
  acronym or definition into the glossary or the "Not checked" line.
- **Counts and first positions are still a plain scan's.** So if an acronym is in the glossary for
  another section's sake, its entry includes the uses in skipped sections.

NOTES.md has the finer rules.

## Limits
### An unexplained acronym can still exit with 0
- **A code fence that's never closed hides every later heading,** with no warning. A divider such as
  `~~~~~~~~` opens one, and so do three backticks inside a comment. The hidden sections then borrow
  the definitions above them, or are skipped along with the section above.
- **A commented-out heading still starts a section.** With `--skip References`, a `# References`
  line inside a comment skips the live text after it.
- **Some drafts go unread.** A plan.tex, plan.Rmd, plan.docm or plan.pages in the folder is only
  named on standard error, and an outdated plan.txt passes for the export of plan.docx. An empty
  draft has "no problems". A file that you name by itself is one section, unless it ends in .md or
  .markdown.
- **Words can spell an acronym by chance,** so read the glossary. "Paula Ivanova (PI)" passes for a
  definition of PI, and "MS (Methods)" for one of MS. If the acronym is on the list of terms, such a
  definition is off-list.
- **Some text that a reviewer won't read still explains.** A definition counts if it's
  `~~struck out~~`, in YAML front matter or in a `[//]: # (…)` comment.
- **Markup can hide a use.** There's no acronym in `NSF&nbsp;award` or `R\&D`. A subscript isn't
  part of its word, so "project manager (PM)" explains PM₂.₅.
- **An undefined numeral from II to XII isn't checked,** unless it's on the list of terms. So "We
  give IV fluids" passes, and the report doesn't mention IV.
- **An acronym that's only in titles of capitals is just named as not checked,** as in "## CRISPR".
  After a blank line, "(1) PCR", "◦ ELISA", "> PCR" and a row of capitals and figures with tabs
  between them are taken for titles too.

### A sound draft can still fail
- **Only the last `--familiar` or `--terms` counts,** with no warning, so keep each list in one
  file.
- **A listed wording with parentheses or a symbol in it defines nothing,** as with "poly(ethylene
  glycol) (PEG)" or "50% inhibitory concentration (IC50)". Put such an acronym on the familiar list.
- **A mark before the parenthesis loses the definition,** as in "Research Electronic Data Capture®
  (REDCap)". So does a footnote's `[^1]`, or a thin space.
- **Some long forms have to be on the list of terms.** Spelling finds nothing in "Clinical Global
  Impression (CGI-I)" or "tumor necrosis factor-alpha (TNF-α)". It never takes one word in capitals
  for a long form either, in "TUBERCULOSIS (TB)" any more than in "NIMH (NIH)".
- **The word before a long form can be taken into it.** Spelling takes the longest run of words,
  since it can't tell "treated with tetrodotoxin (TTX)" from "cervical carcinoma (CCA)", where the
  first word matters. So "treated with" is quoted, and can make a conflict. The cure is to list
  `TTX = tetrodotoxin`. List a whole term, since `CCA = carcinoma` would hide "cervical" as well.
- **Small differences make a conflict,** unless both wordings are on one line of the list. That goes
  for "non-governmental" and "nongovernmental", "Alzheimer's" and "Alzheimer", "mosquito" and
  "mosquitoes", and a word with and without the ligature ﬁ. It also goes for two versions, such as
  "Patient Health Questionnaire-9" and "Patient Health Questionnaire-2".
- **A report that's saved in the folder** as `.txt` or `.md` is read as a draft, so save it
  elsewhere.

### A conflict can be missed
Case and plurals are ignored, so "hearing aid" and "hearing AIDS" pass for one meaning, though both
are quoted.

## Speed
On four cores, 100,000 drafts (1.7 GB, already in the system's cache) take about 0.6 s and 41 MB,
which includes writing a 331 MB report. bench/make_load.py writes that folder. A list of terms that
has all its acronyms makes it about five times slower, since each definition is then matched afresh.

Each core holds one draft at a time, with an index of it. That's two to three times the size of
ordinary prose, but ten to twenty times for a draft of nothing but line breaks, parentheses or
acronyms. After that, about five bytes are kept for each acronym in each section, and the report is
written in pieces.

## What's proved and what's only tested
A proof holds for every input, unless the program panics, while a test only tries some. `stet prove`
checks the proofs, and `stet test --scripts` runs the tests.

No rule below is proved all the way from your files to the printed report. Two things are only
tested, and every rule depends on them:
- **Finding things in a draft.** The proofs start from the acronyms, sections, titles, comments and
  definitions that were found there.
- **How the proved pieces fit together.** That's mostly only tested, including that your options
  reach them, and that every draft is read just once.

### You're told if a section uses an acronym before explaining it
It's proved that an acronym in the glossary, unless it's familiar, is flagged in a checked section
just if no definition was found at its first use there. It's "used early" if one was found later in
that section, and otherwise "undefined".

It's also proved that the glossary has every acronym that's defined, and each that a checked section
uses, if that's on the list of terms, or is outside a title and isn't a numeral. It has none that's
neither defined nor used in a checked section.

What counts as an acronym, a numeral, a title or a definition is only tested. So it's only tested
that a remark, a comment, another acronym alone or the list of terms alone explains nothing, and
that no definition crosses the end of a heading.

### A familiar acronym is never flagged as undefined or used early
This is proved for each acronym that was read from the familiar list. Finding the acronyms in that
list is only tested.

### Every definition is quoted exactly
It's proved that each quote is a byte-for-byte copy of the text that was matched, stays with its own
acronym, and is printed unchanged. Where a quote starts and ends is only tested.

### Different meanings are never merged
It's proved that every wording that was found is put under a meaning. Two only share one if they're
the same apart from one word's plural ending, or if each agrees in that way with a wording on the
same line of the list of terms. An acronym is flagged as conflicting just if it has two or more
meanings.

Dropping case and punctuation to get a wording is only tested, as is the list of plural endings. So
is the opposite rule, that two wordings of one meaning aren't called a conflict.

### A definition that isn't on your list of terms is flagged
It's proved that an acronym on the list is off-list in a checked section that was found to define it
by unlisted words, and that one which isn't on the list never is. Reading the list's lines is only
tested, and so is the opposite rule, that listed words are never called off-list.

### Counts and first positions are those of a plain scan
It's proved that each word that's taken for an acronym is counted under its own name, without a
plural's s. In a checked section, each acronym gets the count and the first use that a plain count
of those words gives. One in the glossary is flagged as single-use just if that count is 1.

The glossary's totals over the whole proposal, skipped sections included, are only tested, apart
from the last step of adding them up. So are line and column numbers.

### Only the sections that you name are skipped
It's proved that a section is skipped just if a NAME that isn't empty is its draft's path, or its
title apart from case, and that every other is checked. A skipped section leaves nothing to flag or
quote. The line "skipped" is written for it, and for no other section.

How case is ignored is only tested, and so is that nothing else is written under a skipped section.

### A draft that can't be read never passes for a clean one
It's proved that no report is printed if reading a draft failed, or if the list of terms that the
check was given wasn't read and parsed. No draft or list with a zero byte, as UTF-16 has, is
accepted, and no draft with a CR that no LF follows.

Finding the drafts is mostly only tested. That includes links, subfolders that can't be listed, and
documents with no export. It's also only tested that a draft which isn't UTF-8 is refused.

### The report and the exit code show every problem
It's proved that the glossary is printed, that every problem is counted, and that a line is written
for it which starts with the problem and its acronym. After a report, the exit code is 0 if nothing
was counted as undefined, used early, conflicting or off-list, and otherwise 1. It's at least 2 if
an error stopped the check.

That the printed text keeps all those lines is only tested. So is the rest of that text: its
numbers, places, headings and order, and which section a line is under.

### How the rest is tested
Besides examples, the tests compare the whole report with that of a plain, slow version of the
checker, on generated drafts, with and without `--terms` and `--skip`. The two share the rules that
match a definition by spelling and that compare meanings, so those have tests of their own. Listed
words in a compound, and listed wordings that end with a full stop or a possessive, aren't in that
comparison.

One test fails each call to the disk in turn, and expects the whole report or none. The built
program has to match a plain scan of a 14 MB folder, and give the same report for 3,000 drafts on
one, two, four and seven cores.
