// Finds the drafts on disk, and reads them on all cores.
import cores
import io
import printf
import system
import ./layout { HeadingLevel }
import ./tally { Section }

// `name` is how the report refers to it.
pub data Draft { name: Text, path: Path }

// `skipped` has the files that aren't in a format that can be read.
pub data Listing { drafts: List<Draft> = [], skipped: List<Text> = [] }

// Lists the drafts in a folder and below it, or takes one file as the only draft.
pub fn list(top: Path, familiar_list: Path?) -> Listing {
  stat = io.stat(top) else fail io.error(top, :missing)
  if stat.kind is not :folder {
    return Listing { drafts: [Draft { name: top.display(), path: top }] }
  }

  var listing = Listing {}
  for entry in io.walk(top, below => not is_hidden(below)) {
    if entry.stat.kind is :folder or is_hidden(entry.name) { continue }
    if familiar_list is some(path) and io.is_same_file(entry.path, path) { continue }
    if is_markdown(entry.name) or entry.name.ends_with_no_case_ascii(".txt") {
      listing.drafts.push(Draft { name: entry.name, path: entry.path })
    } else {
      listing.skipped.push(entry.name)
    }
  }

  listing
}

// Returns the sections of all the drafts, in order. Fails if any draft can't be read.
pub fn read_sections(drafts: [Draft], level: HeadingLevel) -> List<Section> {
  var sections = List<Section>()
  for found in take cores.map(drafts, draft => sections_of(draft, level)) { sections.append(found) }
  sections
}

fn sections_of(draft: Draft, level: HeadingLevel) -> List<Section> {
  contents = io.read_text(draft.path)

  // UTF-16 can pass for UTF-8, and would seem to have no acronyms.
  if contents.first_bytes(64).has('\0') { fail io.error(draft.path, :not_utf8) }

  // In plain text, a line such as "# of participants" isn't a heading.
  tally.sections_of(
    printf.replace_control_chars(draft.name),
    contents.trim_prefix("\u{feff}"),
    if is_markdown(draft.name) { level } else { 0 },
  )
}

fn is_markdown(name: Str) -> Bool {
  name.ends_with_no_case_ascii(".md") or name.ends_with_no_case_ascii(".markdown")
}

fn is_hidden(path: Str) -> Bool {
  (folder, name) = path.cut_last('/')
  (name else folder).starts_with(".")
}
