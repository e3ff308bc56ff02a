// Writes the glossary, each section's problems and a summary. The sections are written a batch at a
// time, so that cores can share them and the whole report is never in memory.
import printf
import unicode
import ./batches { Batch, LaterDefinition, Packed, Section, Usage }
import ./glossary { Entry, Glossary }
import ./index { Position, Span }
import ./listing { Listing }
import ./page { Page, Snippets }
import ./review { Familiar, Findings, Problem, Standing }
import ./skips { Skips }
import ./tally { Share }
import ./terms { Terms }
import ./vocabulary { Place, Quote, Vocabulary }

pub type Report {
  drafts: read Listing,
  shares: [Share],
  familiar: read Familiar,
  agreed: read Terms,
  skips: read Skips,
  gathered: Glossary,
  snippets: Snippets,
  lookups: List<Lookup>,

  // The batches of all the shares, in order.
  batches: List<BatchRef>,
}
  claim @lookups.size == @shares.size
  claim every share, lookup in @lookups {
    is_lookup_of(lookup, @shares[share].vocabulary, @gathered, @familiar, @snippets)
      and are_off_list(lookup.off_list, @shares[share].vocabulary, @agreed)
  }
  claim every ref in @batches { is_batch_of(ref, @shares) }

// `number` is a batch's place among all of them, and `share` is the number of the one that has it.
type BatchRef { number: Size, packed: read Packed, share: Size }

spec fn is_batch_of(ref: BatchRef, shares: [Share]) -> Bool {
  ref.share < shares.size
    and tally.is_numbered_by(ref.packed.original, shares[ref.share].vocabulary)
}

spec fn has_batch(refs: [BatchRef], share: Int, batch: Packed) -> Bool {
  any ref in refs { ref.share == share and identical(ref.packed, batch) }
}

// Whether what a lookup has for each number is about the acronym with that number.
spec fn is_lookup_of(
  lookup: Lookup,
  known: Vocabulary,
  gathered: Glossary,
  familiar: Familiar,
  snippets: Snippets,
) -> Bool {
  names = known.names.numbers
  lookup.standings.size == names.size == lookup.remarks.size
    and batches.are_acronyms_of_tags(lookup.acronym_of, known)
    and every number in 0..names.size {
      name = names.key_at(number)
      review.is_standing_of(lookup.standings[number], name, gathered, familiar)
        and (not gathered.entries.has(name)
          or snippets.has(lookup.remarks[number].name, name.bytes + ": ".bytes))
    }
}

spec fn are_off_list(flags: [Bool], known: Vocabulary, agreed: Terms) -> Bool {
  flags.size == known.wordings.size
    and every number, flag in flags { flag == is_off_list(number, known, agreed) }
}

spec fn is_off_list(wording: Int, known: Vocabulary, agreed: Terms) -> Bool {
  0 <= wording < known.wordings.size
    and known.wordings.key_at(wording).0 < known.names.numbers.size
    and agreed.is_off_list(
      known.names.numbers.key_at(known.wordings.key_at(wording).0),
      known.wordings.key_at(wording).1,
    )
}

// What to say of one share's acronyms and wordings, by their numbers.
data Lookup {
  standings: List<Standing>,
  remarks: List<Remarks>,
  acronym_of: List<Size>,
  off_list: List<Bool>,
}

// The snippets for one acronym. `elsewhere` follows an undefined use, and `conflict` a conflicting
// one.
data Remarks { name: Span, elsewhere: Span, conflict: Span }

pub fn Report.new(
  drafts: Listing,
  shares: [Share],
  familiar: Familiar,
  agreed: Terms,
  skips: Skips,
) -> Report {
  claim identical(result.shares, shares) and identical(result.familiar, familiar)
  claim identical(result.agreed, agreed)
  claim identical(result.gathered, glossary.of(shares, agreed))

  // No batch is left out.
  claim every share in 0..shares.size {
    every numbered in shares[share].batches { has_batch(result.batches, share, numbered.1) }
  }

  gathered = glossary.of(shares, agreed)
  var snippets = Snippets(), remarks = List<Remarks>()
  nothing = snippets.add("")
  for number in 0..gathered.entries.size {
    invariant remarks.size == number

    (name, entry) = (gathered.entries.key_at(number), gathered.entries.value_at(number))
    remarks.push(remarks_on(name, entry, drafts, edit snippets))
  }

  lookups = shares.map(share => {
    names = share.vocabulary.names.numbers
    Lookup {
      standings: List.filled_by(
        names.size,
        k => review.standing_of(names.key_at(k), gathered, familiar),
      ),
      remarks: List.filled_by(names.size, k => match gathered.entries.position(names.key_at(k)) {
        some(number) => remarks[number]
        none => Remarks { name: nothing, elsewhere: nothing, conflict: nothing }
      }),
      acronym_of: batches.acronyms_of_tags(share.vocabulary),
      off_list: List.filled_by(share.vocabulary.wordings.size, k => {
        key = share.vocabulary.wordings.key_at(k)
        agreed.is_off_list(names.key_at(key.0), key.1)
      }),
    }
  })

  Report {
    drafts,
    shares,
    familiar,
    agreed,
    skips,
    gathered,
    snippets,
    lookups,
    batches: batches_of(shares),
  }
}

fn batches_of(shares: [Share]) -> List<BatchRef> {
  claim every ref in result { is_batch_of(ref, shares) }
  claim every share in 0..shares.size {
    every numbered in shares[share].batches { has_batch(result, share, numbered.1) }
  }

  var refs = List<BatchRef>()
  for share in 0..shares.size {
    invariant every earlier in 0..share {
      every numbered in shares[earlier].batches { has_batch(refs, earlier, numbered.1) }
    }

    for (number, batch) in shares[share].batches {
      invariant every ref in refs { is_batch_of(ref, shares) }

      refs.push(BatchRef { number, packed: batch, share })
    }
  }

  refs.sort_by(ref => ref.number)
  refs
}

// Returns the numbers that `sections_text` takes, in order.
pub fn Report.batch_numbers(self) -> List<Size> {
  // What's claimed of printing is about these, so none may be missing.
  claim result.size == @batches.size and every at, number in result { number == at }

  List<Size>.filled_by(@batches.size, number => number)
}

fn remarks_on(name: Str, entry: Entry, drafts: Listing, edit snippets: Snippets) -> Remarks {
  claim snippets.extends(old snippets) and snippets.has(result.name, name.bytes + ": ".bytes)

  first = entry.meanings.first().map(meaning => place_text(drafts, meaning.quotes[0].place))
  count = entry.meanings.size
  Remarks {
    name: snippets.add("{name}: "),
    elsewhere: snippets.add(first.map(place => "; another section defines it, at {place}") else ""),
    conflict: snippets.add(
      if count > 1 { "; of its {count} meanings, this section gives " } else { "" }
    ),
  }
}

pub fn Report.glossary_text(self) -> Text {
  claim every name, _ in @gathered.entries { result.contains(@entry_text(name)) }

  var text = "GLOSSARY\n"
  names = alphabetical(@gathered.entries.keys())
  for done, name in names {
    invariant every k in 0..done { text.contains(@entry_text(names[k])) }

    text.add(@entry_text(name))
  }

  if not @gathered.title_words.is_empty() {
    text.add("\nNot checked, as they're only in titles of capitals: ")
    text.add("{alphabetical(@gathered.title_words).join(", ")}\n")
  }

  text
}

fn Report.entry_text(self, name: Str) -> Text {
  require @gathered.entries.has(name)

  spec merged = @gathered.entries[name]
  claim result.starts_with("  {name}: {merged.count} use")

  // Every quote is printed byte for byte, even if it has a line break.
  claim every meaning in merged.meanings { has_quotes(result, meaning.quotes) }

  entry = @gathered.entries[name]
  var text = "  {name}: {counted(entry.count, "use")}, first at {place_text(@drafts, entry.first)}"
  spec start = text
  if @familiar.has(name) {
    text.add(", familiar")
  } else if not entry.is_defined() {
    text.add(", never defined")
  }

  is_conflicting = entry.meanings.size > 1
  text.add(if is_conflicting { ", {entry.meanings.size} conflicting meanings\n" } else { "\n" })
  for number, meaning in entry.meanings {
    invariant text.starts_with(start)
      and every k in 0..number { has_quotes(text, entry.meanings[k].quotes) }

    label = if is_conflicting { "{number + 1}. " } else { "" }
    for done, quote in meaning.quotes {
      invariant text.starts_with(start)
        and every k in 0..number { has_quotes(text, entry.meanings[k].quotes) }
      invariant has_quotes(text, meaning.quotes[..done])

      text.add("      {label}\"{quote.text}\" at {place_text(@drafts, quote.place)}\n")
    }
  }

  text
}

spec fn has_quotes(text: Str, quotes: [read Quote]) -> Bool {
  every quote in quotes { text.contains("\"{quote.text}\"") }
}

pub data Totals {
  sections: Int = 0,
  skipped: Int = 0,
  problems: [Int; Problem.all.size] = [0; Problem.all.size],
}

pub fn Totals.add(edit self, more: Totals) {
  claim every kind, count in more.problems { @problems[kind] == (old @problems)[kind] + count }

  @sections += more.sections
  @skipped += more.skipped
  for kind, count in more.problems { @problems[kind] += count }
}

pub fn Totals.has_passed(self) -> Bool {
  claim result
    == (@problems[Int(Problem.undefined)] == 0
      and @problems[Int(Problem.used_early)] == 0
      and @problems[Int(Problem.conflicting)] == 0
      and @problems[Int(Problem.off_list)] == 0)

  Problem.all.all(problem => not problem.fails_check or @problems[Int(problem)] == 0)
}

pub fn Report.summary_text(self, totals: Totals) -> Text {
  acronyms = counted(@gathered.entries.size, "acronym")
  shown = Problem.all.filter(problem => problem is not :off_list or @agreed.is_given)
  problems = shown.map(problem => "{totals.problems[Int(problem)]} {problem.label}")
  skipped = if @skips.is_given { " ({totals.skipped} skipped)" } else { "" }
  "\n{acronyms} in {counted(totals.sections, "section")}{skipped}: {problems.join(", ")}\n"
}

// Returns a batch's sections as they were read, and the findings of each usage.
inline fn Report.review(self, number: Size) -> (Batch, List<Findings>) {
  require number < @batches.size

  spec read = @batches[number].packed.original
  spec names = @shares[@batches[number].share].vocabulary.names.numbers
  claim result.0.sections == read.sections and result.0.later == read.later
  claim result.0.usages.size == result.1.size == read.usages.size
  claim result.1.size == batches.first_usage(read.sections, read.sections.size)
  claim every at, usage in read.usages {
    back = result.0.usages[at]
    back.acronym == usage.acronym < names.size
      and back.count == usage.count
      and back.first == usage.first
  }

  // An acronym on the familiar list is never flagged as undefined or used early.
  claim every at, usage in read.usages {
    if @familiar.has(names.key_at(usage.acronym)) { not review.is_unexplained(result.1[at]) }
  }

  // Any other in the glossary is flagged just if the section doesn't define it at its first use.
  claim every at, usage in read.usages {
    name = names.key_at(usage.acronym)
    if not @familiar.has(name) {
      review.is_unexplained(result.1[at])
        == (@gathered.entries.has(name) and not usage.is_explained)
    }
  }

  // It's used early if the section defines it later on, and undefined if not.
  claim every at, found in result.1 {
    if review.is_unexplained(found) {
      found[Int(Problem.used_early)] == read.later.any(later => later.usage == at)
        and found[Int(Problem.undefined)] != found[Int(Problem.used_early)]
    }
  }

  // It's conflicting just if it has two meanings, and single-use just if the section uses it once.
  claim every at, usage in read.usages {
    entry = @gathered.entries.get(names.key_at(usage.acronym))
    result.1[at][Int(Problem.conflicting)] == ((entry?.meanings.size else 0) >= 2)
      and result.1[at][Int(Problem.single_use)] == (entry is not none and usage.count == 1)
  }

  // It's off-list just if the section gives it a wording that is, even if it's familiar.
  spec known = @shares[@batches[number].share].vocabulary
  claim every at, usage in read.usages {
    result.1[at][Int(Problem.off_list)]
      == ((usage.is_explained and is_off_list(usage.wording, known, @agreed))
        or read.later.any(
          later => later.usage == at and is_off_list(later.wording, known, @agreed)
        ))
  }

  ref = @batches[number]
  lookup = @lookups[ref.share]
  batch = ref.packed.unpack(lookup.acronym_of)
  findings = review.findings(batch.usages, batch.later, lookup.standings, lookup.off_list)
  (batch, findings)
}

// Returns what the report says of a batch's sections.
pub simd fn Report.sections_text(self, number: Size) -> (List<u8>, Totals) {
  // Every finding gets a line, and is counted.
  claim every problem: Problem {
    every at, found in @review(number).1 {
      if found[Int(problem)] { is_written(problem, at) }
    }
  }

  claim every problem: Problem {
    result.1.problems[Int(problem)] == count_with(problem, @review(number).1)
  }

  claim result.1.skipped == @review(number).0.sections.count(section => section.is_skipped)

  (batch, findings) = @review(number)
  flagged = Problem.all.map(problem => flagged_with(problem, findings))
  var problems = [0; Problem.all.size]
  for kind, usages in flagged { problems[kind] = usages.size }
  text = @findings_text(@batches[number].share, batch, flagged)
  skipped = batch.sections.count(section => section.is_skipped)
  (text, Totals { sections: batch.sections.size, skipped, problems })
}

// `flagged` has the positions of the usages that have each problem.
simd fn Report.findings_text(self, share: Size, batch: Batch, flagged: [List<Size>]) -> List<u8> {
  proved require flagged.size == Problem.all.size
  proved require every usages in flagged {
    every at in usages {
      at < batches.first_usage(batch.sections, batch.sections.size)
    }
  }

  claim every problem: Problem {
    every at in flagged[Int(problem)] { is_written(problem, at) }
  }

  claim every section in batch.sections { add_verdict(section: section) called }

  claim before Report.add_finding(_, _, problem, usage, at, _) {
    flagged[Int(problem)].has(at) and batch.usages.get(at) == usage
  }

  lookup = @lookups[share]
  var written = [0; Problem.all.size], local = Snippets(), end: Size = 0
  var out = Page(usual_line_size * (batch.sections.size + flagged.sum(usages => usages.size)))
  headings =
    batch.headings.map((heading, _) => local.add(" {printf.replace_control_chars(heading)}"))
  var later_onward = batch.later[..]
  for done, section in batch.sections {
    invariant end == batches.first_usage(batch.sections, done)

    file = local.add(file_name(@drafts, section.draft))
    out.add("\nSECTION ")
    out.add_snippet(local, file)
    out.add(":")
    out.add_number(section.line)
    if section.heading is some(number) { out.add_snippet(local, headings[number]) }
    out.add("\n")

    // Writing the report pushes these out of the cache, so they're fetched ahead of their use.
    for usage in batch.usages[end..][..section.usage_count] {
      @snippets.prefetch(lookup.remarks[usage.acronym].name)
    }

    end += section.usage_count
    for usage in batch.usages[end..].first_items(section.usage_count) {
      lookup.remarks.prefetch(usage.acronym)
    }

    later = later_onward[..later_onward.find_where(one => one.usage >= end) else later_onward.size]
    later_onward = later_onward[later.size..]
    context = Context { share, local, file, later }
    size_before = out.bytes.size
    for kind, problem in Problem.all {
      while flagged[kind].get(written[kind]) is some(at) and at < end {
        invariant every other: Problem {
          is_written_up_to(
            if Int(other) < kind { end } else { 0 },
            other,
            flagged[Int(other)],
            written[Int(other)],
          )
        }

        written[kind] += 1
        @add_finding(edit out, problem, batch.usages[at], at, context)
      }
    }

    add_verdict(edit out, section, has_findings: out.bytes.size > size_before)
  }

  out.bytes
}

inline fn add_verdict(edit out: Page, section: Section, has_findings: Bool) {
  // A skipped section is shown as skipped and never as having no problems, and no other is.
  claim (out.bytes == old out.bytes + "  skipped\n".bytes) == section.is_skipped

  if section.is_skipped {
    out.add("  skipped\n")
  } else if not has_findings {
    out.add("  no problems\n")
  }
}

const usual_line_size = 120

spec fn count_with(problem: Problem, findings: [Findings]) -> Int {
  findings.count(found => found[Int(problem)])
}

spec fn is_written(problem: Problem, at: Int) -> Bool {
  any Report.add_finding(_, _, kind, _, position, _) returned _ {
    kind == problem and position == at
  }
}

// Whether the first `count` flagged usages have been written, and no other is before `end`.
spec fn is_written_up_to(end: Int, problem: Problem, flagged: [Size], count: Int) -> Bool {
  0 <= count <= flagged.size
    and (count == flagged.size or flagged[count] >= end)
    and every k in 0..count { is_written(problem, flagged[k]) }
}

// What a section's findings have in common. `file` is one of the `local` snippets.
data Context { share: Size, local: read Snippets, file: Span, later: [LaterDefinition] }

// `at` is the usage's position in its batch.
inline fn Report.add_finding(
  self,
  edit out: Page,
  problem: Problem,
  usage: Usage,
  at: Size,
  context: Context,
) {
  // The line starts with the problem, and with the name of the usage's own acronym.
  spec names = @shares[context.share].vocabulary.names.numbers
  claim if @gathered.entries.has(names.key_at(usage.acronym)) {
    (
      old out.bytes
        + labels[Int(problem)].bytes[..label_size]
        + names.key_at(usage.acronym).bytes
        + ": ".bytes
    ).is_prefix_of(out.bytes)
  }

  remarks = @lookups[context.share].remarks[usage.acronym]
  out.add(labels[Int(problem)][..label_size])
  out.add_snippet(@snippets, remarks.name)
  out.add_number(usage.count)
  out.add_first(" uses", 4 + Int(usage.count != 1))
  out.add(", first at ")
  add_place(edit out, context, usage.first)
  match problem {
    :undefined => out.add_snippet(@snippets, remarks.elsewhere)
    :used_early => {
      out.add("; not defined until ")
      add_place(edit out, context, definitions_of(at, context.later)[0].position)
    }
    :conflicting => {
      out.add_snippet(@snippets, remarks.conflict)
      later = if usage.is_defined_later { definitions_of(at, context.later) } else { [] }
      add_meanings(edit out, usage, later, @gathered.meaning_of[context.share])
    }
    :off_list => {
      out.add("; the list doesn't have its definition at ")
      later = definitions_of(at, context.later)
      add_place(edit out, context, first_off_list(usage, later, @lookups[context.share].off_list))
    }
    :single_use => {}
  }

  out.add("\n")
}

const label_size = 15
const labels: List<Text> = Problem.all.map(problem => "  {problem.label}".pad_end(label_size))

// Returns the positions of the usages that have a problem. It takes no branch for each.
inline fn flagged_with(problem: Problem, findings: [Findings]) -> List<Size> {
  claim result.size == count_with(problem, findings)
  claim every at in result { at < findings.size and findings[at][Int(problem)] }
  claim every at, found in findings {
    if found[Int(problem)] { result.has(at) }
  }

  var flagged = List<Size>.filled(findings.size, 0), count = 0
  for at, found in findings {
    flagged[count] = at
    count += Int(found[Int(problem)])
  }

  flagged.truncate(count)
  flagged
}

fn definitions_of(usage: Size, all: [LaterDefinition]) -> [LaterDefinition] {
  rest = all[all.partition_point(later => later.usage < usage)..]
  rest[..rest.partition_point(later => later.usage == usage)]
}

// Returns where a section first defines an acronym by words that aren't listed.
fn first_off_list(usage: Usage, later: [LaterDefinition], off_list: [Bool]) -> Position {
  if usage.is_explained and off_list[usage.wording] { return usage.first }
  later.first_where(one => off_list[one.wording])?.position else panic("the usage was flagged")
}

// Adds the numbers of the meanings that a section gives to an acronym.
inline fn add_meanings(edit out: Page, usage: Usage, later: [LaterDefinition], meaning_of: [Size]) {
  if later.is_empty() {
    if not usage.is_explained { return out.add("none") }
    out.add("no. ")
    return out.add_number(meaning_of[usage.wording] + 1)
  }

  var given = Set<Size>()
  if usage.is_explained { given.add(meaning_of[usage.wording]) }
  for definition in later { given.add(meaning_of[definition.wording]) }
  out.add("no. {given.map(number => "{number + 1}").join(" and ")}")
}

fn alphabetical(names: [Str]) -> List<Str> { names.sorted_by(name => (unicode.lower(name), name)) }

fn counted(count: Int, noun: Str) -> Text { "{count} {noun}{if count == 1 { "" } else { "s" }}" }

fn file_name(drafts: Listing, draft: listing.Draft) -> Text {
  printf.replace_control_chars(drafts.name_of(draft))
}

inline fn add_place(edit out: Page, context: Context, position: Position) {
  out.add_snippet(context.local, context.file)
  out.add(":")
  out.add_number(position.line)
  out.add(":")
  out.add_number(position.column)
}

fn place_text(drafts: Listing, place: Place) -> Text {
  "{file_name(drafts, place.draft)}:{place.position.line}:{place.position.column}"
}
