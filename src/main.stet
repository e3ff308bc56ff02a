import cli
import cores
import io
import ./drafts { DraftError, ReadOptions }
import ./layout { HeadingLevel }
import ./listing { Unexported }
import ./report { Report, Totals }
import ./review { Familiar }
import ./skips { Skips }
import ./terms { BadLine, Terms }

// Checks that each acronym in a proposal is explained before it's used, and prints a glossary.
// Exits with 1 if any is undefined, used early, conflicting or off-list.
data Options {
  drafts: cli.File,                 // a folder of .md and .txt drafts, or one draft
  familiar: cli.File?,              // a list of acronyms that need no definition
  terms: cli.File?,                 // a list of agreed long forms, as in "LF = long form"
  skip: List<Text>,                 // skip the sections with this title or this draft's path
  heading_level: HeadingLevel = 1,  // start a section at Markdown headings of up to this level
}

Options is cli.Cli {
  drafts as "DRAFTS",
  familiar as "-f --familiar FILE",
  terms as "--terms FILE",
  skip as "--skip NAME"
}

type NoDrafts {}

type BadTerms { path: Text, bad: BadLine }

type LostOutput { error: io.Error }

// Prints the report, and returns whether the drafts have passed.
fn check(
  top: Path,
  familiar_list: Path?,
  terms_list: Path?,
  skips: Skips,
  level: HeadingLevel,
) -> Bool {
  claim if succeeds {
    drafts.read_all returned _ and (any print returned totals { result == totals.has_passed() })
  }

  // The report is of all that was read, and of the familiar list.
  claim before Report.new(_, shares, familiar, _, _) {
    (any drafts.read_all returned read { identical(read.1, shares) })
      and (any Familiar.parse returned parsed { identical(parsed, familiar) })
  }

  // With --terms, it's also of the list that was named, and every line of that was good.
  claim before Report.new(_, _, _, agreed, _) {
    terms_list is none or any Terms.parse returned parsed { identical(parsed, agreed) }
  }

  claim before Terms.parse(text) {
    any drafts.ListFile.read(path) returned file {
      identical(some(path), terms_list) and text == file.text
    }
  }

  // The familiar list that's used is the one that was named.
  claim before Familiar.parse(text) {
    familiar_list is none or any drafts.ListFile.read(path) returned file {
      identical(some(path), familiar_list) and text == file.text
    }
  }

  // Nothing is printed until every draft has been read.
  claim before print(_) { drafts.read_all returned _ }

  familiar_file = familiar_list.map(path => drafts.ListFile.read(path))
  terms_file = terms_list.map(path => drafts.ListFile.read(path))
  agreed = terms_file.map(file => terms_in(file)) else Terms()
  lists = [familiar_file, terms_file].filter_map(file => file)
  (found, shares) = drafts.read_all(top, ReadOptions { lists, agreed, skips, level })
  if shares.all(share => share.batches.all(((_, batch)) => batch.section_count == 0)) {
    fail NoDrafts {}
  }

  familiar = Familiar.parse(familiar_file?.text else "")
  totals = print(Report(found, shares, familiar, agreed, skips)) catch error {
    fail LostOutput { error }
  }

  totals.has_passed()
}

fn terms_in(file: drafts.ListFile) -> Terms {
  Terms.parse(file.text) catch bad { fail BadTerms { path: file.path.display(), bad } }
}

fn print(report: Report) -> Totals {
  claim if succeeds { io.write_stdout never failed }

  // The glossary is printed.
  claim if succeeds {
    any io.write_stdout(text) returned _ { text == report.glossary_text().bytes }
  }

  // Every batch is printed, and the totals are those of all the batches.
  claim if succeeds {
    every batch in report.batch_numbers() {
      any io.write_stdout(text) returned _ { text == report.sections_text(batch).0 }
    }
  }

  claim if succeeds {
    every kind, total in result.problems {
      total == report.batch_numbers().sum(batch => report.sections_text(batch).1.problems[kind])
    }
  }

  io.write_stdout(report.glossary_text())
  totals = cores.fold(
    report.batch_numbers(),
    :in_order,
    Totals {},
    batch => report.sections_text(batch),
    (edit totals, take piece) => {
      io.write_stdout(piece.0)
      totals.add(piece.1)
    },
  )

  io.write_stdout(report.summary_text(totals))
  totals
}

fn main() -> u8 {
  claim if check returned true { result == 0 }
  claim if check returned false { result == 1 }
  claim if check failed _ { result >= 2 }

  // Only a request for help ends without a check.
  claim check called or cli.report called

  options = cli.read<Options>("acronyms") catch e { return cli.report(e) }
  has_passed = check(
    options.drafts.path(),
    options.familiar?.path(),
    options.terms?.path(),
    Skips(options.skip),
    options.heading_level,
  ) catch e {
    return match e {
      NoDrafts(_) => io.report(2, "acronyms: the folder has no .md or .txt drafts")
      BadTerms(list) =>
        io.report(2, "acronyms: {list.path}, line {list.bad.line}: {list.bad.mistake.message}")
      Unexported(file) => io.report(2, "acronyms: {file.path} can't be read, so export it as text")
      DraftError(:lone_cr(path)) => io.report(
        2,
        "acronyms: {path} has a CR with no LF, so save it with LF or CR LF line endings",
      )
      DraftError(:unreadable(error)) | io.Error(error) => io.report(2, "acronyms: {error}")
      LostOutput(lost) => io.report(3, "acronyms: output was lost: {lost.error}")
    }
  }

  if has_passed { 0 } else { 1 }
}
