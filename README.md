# Proposal Acronym Checker

Finds the acronyms in a folder of grant drafts, pairs them with their definitions, and checks that
each is explained before it's used. It prints a glossary, and then the problems in each section that
reviewers will read separately.

    stet build
    tmp/main sample/drafts --familiar sample/familiar.txt

That prints:

    GLOSSARY
      AI: 3 uses, first at 1-summary.md:2:18, 2 conflicting meanings
          1. "Avian influenza" at 1-summary.md:2:18
          2. "artificial intelligence" at 2-plan.md:3:41
      DNA: 1 use, first at 1-summary.md:3:48, familiar
      PCR: 4 uses, first at 1-summary.md:3:28
          "polymerase chain reaction" at 1-summary.md:3:28
      PI: 2 uses, first at 2-plan.md:2:5
          "principal investigators" at 2-plan.md:2:65
      USDA: 1 use, first at 1-summary.md:3:81, familiar

    SECTION 1-summary.md:1 Project Summary
      conflicting  AI: 2 uses, first at 1-summary.md:2:18; of its 2 meanings, this section gives no. 1
      single-use   DNA: 1 use, first at 1-summary.md:3:48
      single-use   USDA: 1 use, first at 1-summary.md:3:81

    SECTION 2-plan.md:1 Research Plan
      undefined    PCR: 2 uses, first at 2-plan.md:2:83; another section defines it, at 1-summary.md:3:28
      used early   PI: 2 uses, first at 2-plan.md:2:5; not defined until 2-plan.md:2:65
      conflicting  AI: 1 use, first at 2-plan.md:3:41; of its 2 meanings, this section gives no. 2
      single-use   AI: 1 use, first at 2-plan.md:3:41

    5 acronyms in 2 sections: 1 undefined, 1 used early, 2 conflicting, 3 single-use

## Using it
- **Drafts** are the UTF-8 `.md`, `.markdown` and `.txt` files in the folder and below it, or one
  file that you name. Export other formats to text first. Skipped files are named on standard error.
- **Sections.** Each draft is a section, and a Markdown `#` heading starts another.
  `--heading-level 2` also splits at `##`, and `--heading-level 0` only by file.
- **An acronym** is a word with at least two capitals, and no more lower-case letters than capitals,
  such as NSF, mRNA, PhD or R&D. A plural, such as PIs, is a use of its singular.
- **A definition** is written as "National Institutes of Health (NIH)" or "NIH (National Institutes
  of Health)". It's quoted byte for byte, with any line break. Positions are the acronym's, as
  file:line:column, and the acronym beside a definition counts as a use.
- **The familiar list** is a text file of acronyms that need no definition. `#` starts a comment.
- **It exits** with 0 if the worst problem is a single use, 1 if an acronym is undefined, used early
  or conflicting, 2 for a wrong option or unreadable input, and 3 if the report couldn't be written.

NOTES.md has the finer rules.

## Speed
On four cores, 100,000 drafts (1.7 GB, already in the system's cache) take about 0.6 s and 41 MB,
which includes writing a 331 MB report. bench/make_load.py writes that folder.

Each core holds one draft at a time, with an index of it. That's two to three times the size of
ordinary prose, but ten to twenty times for a draft of nothing but line breaks, parentheses or
acronyms. After that, about five bytes are kept for each acronym in each section, and the report is
written in pieces.

## What's proved and what's tested
These are proved of the two steps that decide the findings, given the glossary, and given whether a
section defines an acronym at its first use:
- An acronym on the familiar list is never flagged as undefined or used early.
- Any other acronym in the glossary is flagged as one of those, unless the section defines it at its
  first use. If it does, the acronym isn't flagged as either.
- An acronym with two meanings in the glossary is flagged as conflicting if the section uses it.

The rest is only tested, including the numbering of acronyms that joins those two steps:
- The SIMD masks, use counts and first positions are compared with a plain scan, on generated text.
  Counts and positions are also compared on a 14 MB folder, through the built program.
- The whole report is compared with a plain version's, on the sample and on generated drafts. That
  covers the remembered definitions, the packed records and the merging of the cores' work. The two
  versions share the rules that match a definition and that compare meanings.
- The built program has to give the same report for 3,000 drafts on one, two, four and seven cores.
- Letter matching is compared with trying every way in turn, on short phrases.
- That quotes are exact, and that conflicting meanings stay apart, is tested on generated drafts.
- That only UTF-8 is accepted is compared with the standard library's check, on damaged text.
- Finding definitions and sections, single uses, and reading files and the familiar list are tested
  by examples.
