// Reads the drafts on all cores.
import cores
import io
import printf
import ./layout { HeadingLevel }
import ./listing { Draft, Listing }
import ./tally { Section }

// The file that holds the familiar list. It isn't a draft, even if it's kept with them.
pub data ListFile { path: Path, text: Text }

// Finds the drafts, names the files that it skips, and returns all the sections in order. Fails if
// any draft can't be read.
pub fn read_all(top: Path, list: ListFile?, level: HeadingLevel) -> List<Section> {
  // It takes the exact listing to read a single draft, to look in a folder with a name such as
  // "old.md", and to say what's wrong.
  read_by_name(top, list, level) catch _ {
    found = listing.exact(top, list?.path)
    log_skipped(found)
    read_listed(found, none, level)
  }
}

fn read_by_name(top: Path, list: ListFile?, level: HeadingLevel) -> List<Section> {
  found = listing.by_name(top, list?.path)
  sections = read_listed(found, list, level)
  log_skipped(found)
  sections
}

fn log_skipped(found: Listing) {
  for name in found.skipped {
    Log.line("acronyms: skipped {name}, which isn't .md or .txt")
  }
}

// `list` is the familiar list, if it may be among the drafts.
fn read_listed(found: Listing, list: ListFile?, level: HeadingLevel) -> List<Section> {
  var all = List<Draft>(), next: Draft = 0, sections = List<Section>()
  while next < found.names.size {
    all.push(next)
    next += found.name_of(next).size + 1
  }

  for part in take cores.map(all, draft => sections_of(found, draft, list, level)) {
    sections.append(part)
  }

  sections
}

fn sections_of(
  found: Listing,
  draft: Draft,
  list: ListFile?,
  level: HeadingLevel,
) -> List<Section> {
  (name, path) = (found.name_of(draft), found.path_of(draft))
  contents = io.read_text(path)
  if list is some(file) and contents == file.text and io.is_same_file(path, file.path) { return [] }

  // UTF-16 can pass for UTF-8, and would seem to have no acronyms.
  if contents.first_bytes(64).has('\0') { fail io.error(path, :not_utf8) }

  // In plain text, a line such as "# of participants" isn't a heading.
  tally.sections_of(
    printf.replace_control_chars(name),
    contents.trim_prefix("\u{feff}"),
    if listing.is_markdown(name) { level } else { 0 },
  )
}
