# Notes

## Rules that must always hold
1. Every definition in the glossary is quoted exactly from my drafts.
2. Two different meanings of an acronym are only joined if I put them on one line of my list of terms.
3. An acronym on my familiar list is never flagged as undefined.
4. Use counts and first positions are what a plain scan of my drafts gives, skipped sections included.
5. If a reviewer who reads only one section would meet an unfamiliar acronym before its explanation,
   I'm told, unless I've asked to skip that section.
6. A draft that couldn't be read never passes for a clean one.
7. The list of terms alone explains nothing: every definition stands beside its acronym in my drafts.
8. Only the sections that I name are skipped, and every other section is still checked.
9. A skipped section is always shown as skipped, never as having no problems.
10. One acronym alone never passes as the explanation of another, unless I list it as that.
11. No definition crosses the end of a heading.

## Other rules
The list of terms and `--skip` make the exceptions to these that are given in their own sections.
- A word is a run of letters that have a case, accents, digits and `&`. So `NSF's`, `NSF-funded` and
  `COVID-19` use NSF and COVID, `R&D` is one acronym, and `U.S.` is none.
- A word of more than 32 bytes, such as a gene sequence, isn't an acronym.
- A final `s` after a capital from A to Z or a digit is a plural. Otherwise case matters, so DoE and
  DOE are two acronyms.
- MScs and OSes aren't uses of MSc and OS, so the familiar list needs both forms. Nor is ÉTS one
  acronym if the drafts store its É in two ways, so a conflict between those is missed.
- Every word of a definition but the small ones (listed in src/letters.stet) has to give the acronym
  its initial. So "Centers for Disease Control and Prevention (CDC)" isn't recognized, and belongs
  on the list of terms.
- A definition has at most three words for each byte of its acronym, and doesn't contain the acronym.
  It may wrap onto the next line, but doesn't cross a sentence, a paragraph, a list item or the end
  of a line that starts as a Markdown heading does. But a paragraph break just inside the
  parentheses, before the acronym or the long form there, doesn't stop it. One just before the `)` does.
- A capital and a full stop don't end a sentence, for the sake of "U.S. Geological Survey". So "See
  Appendix C. Tomography (CT)" defines CT as "C. Tomography".
- A remark such as "analysis (using AI)" or "ML (for modeling)" defines nothing. In the parentheses,
  only words such as "the", "or" and "also known as" (listed in src/definitions.stet) may come first.
  An acronym may also follow words in capitals, as in "(US EPA)", or the words that its long form
  follows, as in "deep reinforcement learning (deep RL)".
- A comma may follow the words that introduce an acronym, as in "(i.e., ML)", but "(e.g., ML)" is a
  remark. A word that's itself an acronym introduces nothing across a comma, so "(OR, CI)" can only
  define OR, and "(AKA, ML)" only AKA.
- A percentage, such as 95%, 97.5% or 95 %, may come just before the acronym in its parentheses,
  whether or not the long form has it. It's never part of the quote.
- One word may define an acronym, as in "Tuberculosis (TB)". But one that starts with a capital never
  defines PI, in either form, since it's likely to be a surname. One that's itself an acronym defines
  nothing, even in a compound, so "whole-body MRSI (WB-MRI)" defines only WB. An acronym with a small
  word or a number is several words, so "the RNA (tRNA)" and "IL-6 (IL6)" do define.
- In a compound such as `LC-MS`, each acronym is defined by its own words. One that the long form
  keeps stays undefined, so "real-time PCR (RT-PCR)" defines only RT.
- Each draft is a section, and in Markdown each heading of up to `--heading-level` starts another.
- A Markdown heading is a line whose first visible word is one to six `#` marks, outside fenced code,
  which may start on a list item's first line. A heading is read as part of its section.
- In Markdown, outside fenced code, a line of text is also a heading if the next line is just three or
  more `=` (level 1) or `-` (level 2), with any spaces around them. A list item, a table row, a `#`
  heading or another underline isn't changed by one. Only that one line is the heading, so no
  definition runs into it from the line above, or out of it.
- In Markdown, nothing from `<!--` to the next `-->` after it, or else to the draft's end, is a
  definition or half of one, even in code. Uses and headings there still count.
- Markdown is otherwise read as it's typed, since counts have to match a plain scan. So capitals in a
  link's address or an embedded picture are flagged. A long form isn't recognized if it's the text of
  a link, wraps in a `>` quotation or has a soft hyphen.
- Only Markdown has fenced code, so a line of tildes or backticks hides nothing in a .txt draft.
- Two definitions mean the same only if they have the same words, apart from case, punctuation, `&`
  for "and", and one word's regular plural. That word is the one just before the first "of", or the
  last if there's no such word, even in "point-of-care tests". No wording in between ties two others
  together. A singular and its plural are both quoted.
- The folder is one proposal, so an acronym with two meanings anywhere in it is listed as conflicting
  in every section that uses it.
- A heading or a paragraph's first line whose letters are all capitals is a title, unless it's a
  list item or a table row. A word that's only found in titles, and is never defined, isn't checked.
- A numbered item starts with digits, then `.` or `)`, then a space or a tab. So a bare "2. APPROACH"
  is checked, and "## 2. APPROACH" is a title.
- The Roman numerals II to XII aren't acronyms, unless a draft defines them with the numeral inside
  the parentheses. So "intravenous (IV)" defines IV, and "Aim II (Implementation)" defines nothing.
  "We give IV fluids" passes, and the report doesn't mention IV.
- A numeral from II to XII that a hyphen or an en dash joins to the end of an acronym is a version, as
  in BDI-II or WISC-V, but not IM/IV or the range II-IV. In every form of definition it works as a
  number does. So it's never defined there, and stands only for the same numeral in the long form.
  It's still a use, if the numeral is an acronym for another reason. An acronym with its version, such
  as MCMI-IV, is still one acronym alone, and explains no other. V and X are versions too, so "computed
  tomography venography (CT-V)" defines nothing unless its words are listed.
- On the familiar list, an acronym isn't flagged as used early either, but it can still be single-use
  or conflicting. The list has to be UTF-8, as a draft does.
- A draft with a CR that no LF follows stops the check. The familiar list's lines may end that way.
- The familiar list covers an acronym whether its É is stored as one character or as E and an accent.
- A draft or a list with a zero byte anywhere in it is taken for UTF-16, and can't be read.
- Drafts are read in the order of their paths, which decides an acronym's first position. Hidden
  files and the familiar list aren't drafts.
- A link that leads out of the folder, to nothing or to a hidden folder can't be read, so it stops
  the check, even if it's named logo.png. A link to any other subfolder is skipped, since that's read
  under its own name. A link that's named as a draft has to lead to a file, which is then read under
  both names.
- A .doc, .docx, .odt or .rtf file stops the check, unless its own folder has a draft of exactly the
  same name apart from the extension, or its name starts with `~$`. The familiar list doesn't count as
  that draft. The error names the first such file in path order. One that's named on the command line
  in place of a folder always stops the check.
- A file in any other format, such as .pdf or .png, isn't a draft. Skipping it doesn't fail the check.

## Rules for the list of terms
- It's read as the familiar list is: it has to be UTF-8, its lines may end in CR alone, it covers an
  acronym however its É is stored, and it's neither a draft nor a document's export.
- Left of a line's first `=` is exactly one use of an acronym, with any version or other words, so
  `SF-36` is SF, `BDI-II` is BDI and `HIV/AIDS` is bad. A line is also bad if a wording has no words,
  contains its acronym, or agrees with one on an earlier line for that acronym. The first bad line
  stops the check.
- Words in a draft are listed if they agree with one of the acronym's wordings, as two definitions
  do. They define it whatever their spelling or length, even if it's PI or a numeral, but not if they
  contain it. A wording with parentheses or a symbol in it defines nothing where a draft has those
  marks too, as in "poly(ethylene glycol) (PEG)", since they end a phrase.
- In parentheses or square brackets, listed words follow the rules for remarks, commas, percentages
  and compounds. They may take in the words for a compound's ordinary parts, as in "coronavirus
  disease 2019 (COVID-19)", and any number of those parts may go unexplained, as in "EQ-5D-5L".
- In "long form, or LF" and "LF = long form", no "the" or other word may come between the halves, but
  for the ordinary parts of a compound, as in "5-FU" or "SF-36". So "LC-MS = liquid chromatography-mass
  spectrometry" defines nothing.
- `:`, `,` or `|` may stand for that `=`. After any spaces, quotation marks and emphasis, the long form
  has to be followed by the line's end or one of `; , . ) ] |`.
- Listed words may cross a full stop or a colon only if their wording has the same mark after the same
  word. That includes the last, as in "Acme Inc. (AI)".
- Of a use's possible long forms, listed or spelled, the one with the most words is taken, and on a
  tie the earliest. But in "long form (LF)", listed words that spell the acronym themselves first
  rule out any longer run that isn't listed. They may end with a compound's ordinary parts, as in
  "cholecystokinin-8 (CCK-8)".
- A line's wordings are one meaning, and each that the drafts give is quoted. Two lines conflict only
  if the drafts give both. Words that agree with two lines, as "bases" does with "base" and "basis",
  have the earlier line's meaning.
- A wording on the list doesn't tie two others together either. If it has just "air bases", then "air
  base" and "air basis" are both listed, but conflict if the drafts give both.
- An acronym on the list is always checked if a draft uses it, even as a numeral or only in titles.
  The list doesn't make it familiar.
- A section that defines such an acronym by words that aren't listed gets an off-list line, even if
  the acronym is familiar. It gives the first such definition, which still counts as an explanation.
  With `--terms`, the last line counts these, even if the list is empty.

## Rules for skipping
- A NAME is compared with a title or a path as the SECTION line shows it. So emphasis or a number is
  part of a title, a tab or another control character is U+FFFD, and no spaces are trimmed from NAME.
- Titles are compared by Unicode's full case folding, so STRASSE is Straße, and however an É is stored.
  Paths are compared byte for byte.
- Only the checked sections decide which acronyms are in the glossary or on the "Not checked" line,
  and what they mean. So a definition in a skipped section isn't quoted, makes no conflict, and
  doesn't make a numeral or a title's word an acronym.
- An entry in the glossary still counts the uses in skipped sections, and its first position may be
  in one.
- A skipped draft is still read, and stops the check if it can't be. So does a document with no export.
