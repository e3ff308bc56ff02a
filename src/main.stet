import cli
import io
import ./drafts
import ./layout { HeadingLevel }
import ./report
import ./review { Familiar }

// Checks that each acronym in a proposal is explained before it's used, and prints a glossary.
// Exits with 1 if any is undefined, used early or conflicting.
data Options {
  drafts: cli.File,                 // a folder of .md and .txt drafts, or one draft
  familiar: cli.File?,              // a list of acronyms that need no definition
  heading_level: HeadingLevel = 1,  // start a section at Markdown headings with up to this many #s
}

Options is cli.Cli { drafts as "DRAFTS", familiar as "-f --familiar FILE" }

type NoDrafts {}

fn check(top: Path, familiar_list: Path?, level: HeadingLevel) -> report.Report {
  list = familiar_list.map(path => drafts.ListFile { path, text: io.read_text(path) })
  sections = drafts.read_all(top, list, level)
  if sections.is_empty() { fail NoDrafts {} }
  report.of(sections, Familiar.parse(list?.text else ""))
}

fn main() -> u8 {
  options = cli.read<Options>("acronyms") catch e { return cli.report(e) }
  outcome = check(options.drafts.path(), options.familiar?.path(), options.heading_level) catch e {
    return match e {
      NoDrafts(_) => io.report(2, "acronyms: the folder has no .md or .txt drafts")
      io.Error(error) => io.report(2, "acronyms: {error}")
    }
  }

  io.write_stdout(outcome.text) catch e { return io.report(3, "acronyms: output was lost: {e}") }
  if outcome.has_passed { 0 } else { 1 }
}
