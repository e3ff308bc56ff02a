# Notes

## Rules that must always hold
1. Every definition in the glossary is quoted exactly from my drafts.
2. Two different meanings of an acronym are only joined if I put them on one line of my list of
   terms.
3. An acronym on my familiar list is never flagged as undefined.
4. Use counts and first positions are what a plain scan of my drafts gives, skipped sections
   included.
5. If a reviewer who reads only one section would meet an unfamiliar acronym before its explanation,
   I'm told, unless I've asked to skip that section.
6. A draft that couldn't be read never passes for a clean one.
7. The list of terms alone explains nothing: every definition stands beside its acronym in my
   drafts.
8. Only the sections that I name are skipped, and every other section is still checked.
9. A skipped section is always shown as skipped, never as having no problems.
10. One acronym alone never passes as the explanation of another, unless I list it as that.
11. No definition crosses the end of a heading.

## Other rules
These are the rules that neither SPEC.md nor README.md gives.

### Files
- Drafts are read in the order of their paths, which decides an acronym's first position. Hidden
  files aren't drafts. Nor is the familiar list or the list of terms, which isn't a document's
  export either.
- Both lists have to be UTF-8, as a draft does, but their lines may end in CR alone. They cover an
  acronym whether its É is stored as one character or as E and an accent.
- A link that leads out of the folder, to nothing or to a hidden folder stops the check, even if
  it's named logo.png. A link to any other subfolder is passed over, since that's read under its own
  name. A link that's named as a draft has to lead to a file, which is then read under both names.
- A document's export has exactly its name, apart from the extension, and one whose name starts with
  `~$` needs none. The error names the first without one, in path order. A document that's named on
  the command line in place of a folder always stops the check.

### Acronyms
- A word is a run of letters that have a case, accents, digits and `&`. So `NSF's`, `NSF-funded` and
  `COVID-19` use NSF and COVID, and `U.S.` is no acronym. Nor is a word of more than 32 bytes.
- A final `s` is only a plural after a capital from A to Z or a digit, so MScs and OSes aren't uses
  of MSc and OS. Otherwise names are compared exactly. DoE and DOE are two acronyms, and so is ÉTS
  if the drafts store its É in two ways, so a conflict between those is missed.
- A familiar acronym can still be single-use, conflicting or off-list. The list of terms doesn't
  make one familiar.
- A numeral from II to XII is an acronym if a draft spells it with the numeral inside the
  parentheses. So "intravenous (IV)" defines IV, and "Aim II (Implementation)" defines nothing.
- A numeral is a version if a hyphen or an en dash joins it to the end of an acronym, so not in
  IM/IV or the range II-IV. V and X are versions too, so "computed tomography venography (CT-V)"
  needs the list of terms. In every form of definition, a version works as a number does: it's never
  defined, and stands only for the same numeral in the long form. It's still a use, if the numeral
  is an acronym for another reason.

### Sections and titles
- Only Markdown has underlines, fenced code and comments, and only its headings start sections. A
  fence may start on a list item's first line.
- Outside fenced code, a line is a heading if its first visible word is one to six `#` marks. A line
  of text is also one if the next is just three or more `=` (level 1) or `-` (level 2), with any
  spaces around them. A list item, a table row, a `#` heading or another underline isn't changed by
  that. A heading is one line, and is read as part of its section.
- A comment runs from `<!--` to the next `-->` after it, or else to the draft's end, even in code.
- Markdown is otherwise read as it's typed. So capitals in a link's address or an embedded picture
  are flagged. A long form isn't recognized if it's the text of a link, wraps in a `>` quotation or
  has a soft hyphen.
- A heading or a paragraph's first line whose letters are all capitals is a title, unless it's a
  list item or a table row. A numbered item starts with digits, then `.` or `)`, then a space or a
  tab. So a bare "2. APPROACH" is checked, and "## 2. APPROACH" is a title. A title's word that's
  defined is checked.

### Definitions
- A definition may wrap onto the next line, but doesn't cross a sentence, a paragraph or a list
  item. But a paragraph break just inside the parentheses, before the acronym or the long form
  there, doesn't stop it, though one just before the `)` does.
- No definition runs into or out of an underlined heading, or out of a line that starts as a `#`
  heading does, even in code or plain text. Neither of its halves may be in a comment.
- A capital and a full stop don't end a sentence, for the sake of "U.S. Geological Survey". So "See
  Appendix C. Tomography (CT)" defines CT as "C. Tomography".
- A long form never contains its acronym.
- A remark such as "analysis (using AI)" or "ML (for modeling)" defines nothing. In the parentheses,
  only words such as "the", "or" and "also known as" (listed in src/definitions.stet) may come
  first. An acronym may also follow words in capitals, as in "(US EPA)", or the words that its long
  form follows, as in "deep reinforcement learning (deep RL)".
- A comma may follow those introducing words, but "(e.g., ML)" is a remark. A word that's itself an
  acronym introduces nothing across a comma, so "(OR, CI)" can only define OR, and "(AKA, ML)" only
  AKA.
- A percentage, such as 95%, 97.5% or 95 %, may come just before the acronym in its parentheses,
  whether or not the long form has it. It's never part of the quote.
- In a compound such as `LC-MS`, each acronym is defined by its own words. One that the long form
  keeps stays undefined, so "real-time PCR (RT-PCR)" defines only RT.

### Spelled words
- Every word but the small ones (listed in src/letters.stet) has to give the acronym its initial,
  and there are at most three words for each byte of the acronym.
- One word may define an acronym, as in "Tuberculosis (TB)". But one that starts with a capital
  never defines PI, in either form, since it's likely to be a surname.
- An acronym is still alone with its version, as in "MCMI-IV (MMI)", or as the words for one part of
  a compound, so "whole-body MRSI (WB-MRI)" defines only WB. With any other word or number it's
  several words, so "ribosomal RNA (rRNA)", "the RNA (tRNA)" and "IL-6 (IL6)" all define.

### Listed words
- Left of a line's first `=` is exactly one use of an acronym, with any version or other words, so
  `SF-36` is SF and `HIV/AIDS` is bad. A line is also bad if a wording has no words, contains its
  acronym, or agrees with one on an earlier line for that acronym. The first bad line stops the
  check.
- Words in a draft are listed if they agree with one of the acronym's wordings. They define it
  whatever their spelling or length, even if it's PI or a numeral. But a wording with parentheses or
  a symbol in it defines nothing where the draft has those marks too, as in "poly(ethylene glycol)
  (PEG)".
- Listed words may cross a full stop or a colon only if their wording has the same mark after the
  same word. That includes the last, as in "Acme Inc. (AI)".
- Square brackets follow the rules for parentheses. In either, listed words may take in the words
  for a compound's ordinary parts, as in "coronavirus disease 2019 (COVID-19)", and any number of
  those parts may go unexplained, as in "EQ-5D-5L".
- In "long form, or LF" and "LF = long form", no "the" or other word may come between the halves,
  but for the ordinary parts of a compound, as in "5-FU" or "SF-36". So "LC-MS = liquid
  chromatography-mass spectrometry" defines nothing. Spaces, quotation marks and emphasis may come
  before the mark that ends a legend's long form.
- Of a use's possible long forms, listed or spelled, the one with the most words is taken, and on a
  tie the earliest. But in "long form (LF)", listed words that spell the acronym themselves first
  rule out any longer run that isn't listed. They may end with a compound's ordinary parts, as in
  "cholecystokinin-8 (CCK-8)".
- An off-list line gives the section's first unlisted definition, which still counts as an
  explanation. With `--terms`, the last line counts those lines, even if the list is empty.

### Meanings
- Two wordings agree if they have the same words, apart from case, punctuation, `&` for "and", and
  one word's regular plural. That word is the one just before the first "of", or the last if there's
  no such word, even in "point-of-care tests". Each wording that the drafts give is quoted, even a
  plural.
- No wording ties two others together, even if it's on the list. If that has just "air bases", then
  "air base" and "air basis" are both listed, but conflict if the drafts give both.
- Words that agree with two lines of the list, as "bases" does with "base" and "basis", have the
  earlier line's meaning.
- A conflict is flagged in every checked section that uses the acronym, even one that doesn't define
  it.

### Skipping
- Emphasis or a number is part of a title, a tab or another control character is U+FFFD, and no
  spaces are trimmed from NAME.
- Titles are compared by Unicode's full case folding, so STRASSE is Straße, and however an É is
  stored. Paths are compared byte for byte.
- A definition in a skipped section makes no conflict, and doesn't make a numeral or a title's word
  an acronym.
- A skipped draft is still read, and stops the check if it can't be. So does a document with no
  export.
