// Finds the drafts on disk.
import cores
import file_details
import io

// `names` has each draft's path below `top`, in order, with a NUL after each. If `top` isn't a
// folder, it's the only draft. `other_files` has those that aren't in a format that can be read.
pub data Listing {
  top: Path,
  is_folder: Bool = true,
  names: Text = "",
  other_files: List<Text> = [],
}

// A draft is known by where its name starts in a listing's `names`.
pub type Draft = Size

pub fn Listing.name_of(self, draft: Draft) -> Str { @names[draft..].cut('\0').0 }

// Calls `visit` with each draft in `from..to`, and its name.
pub inline fn Listing.each_draft<E>(self, from: Draft, to: Draft, visit: fn(Draft, Str) fails E) {
  var draft = from
  while draft < to {
    name = @name_of(draft)
    visit(draft, name)
    draft += name.size + 1
  }
}

pub fn Listing.path_of(self, name: Str) -> Path {
  from self

  if not @is_folder { return @top }
  @top.inside(name) else panic("a listed name is a valid one")
}

// A word processor's document, whose text is in no draft that can be read.
pub data Unexported { path: Text }

// Lists the drafts in a folder and below it, or takes one file as the only draft. The writers'
// `lists` aren't drafts.
pub fn exact(top: Path, lists: [Path]) -> Listing {
  stat = io.stat(top) else fail io.error(top, :missing)
  if stat.kind is not :folder {
    if is_document_name(top.display()) { fail Unexported { path: top.display() } }
    return Listing { top, is_folder: false, names: "{top.display()}\0" }
  }

  var listing = Listing { top }
  entries = io.walk(top, below => not is_hidden(below), on_failure: (below, error) => {
    fail io.error(top.inside(below) else top, error.reason)
  })

  for entry in entries {
    if entry.stat.kind is :folder or is_hidden(entry.name) { continue }
    if is_among(entry.path, lists) { continue }
    if is_draft_name(entry.name) {
      listing.names.add("{entry.name}\0")
    } else {
      if entry.stat.kind is :link { check_link(top, entry.name) }
      listing.other_files.push(entry.name)
    }
  }

  listing.check_documents(lists)
  listing
}

// Lists a folder on all cores, without looking up the names that end as a draft's does. That's many
// times faster than `exact`, but one of the lists or a folder with such a name is taken for a
// draft, which the reader has to notice.
pub fn by_name(top: Path, lists: [Path]) -> Listing {
  var runs = List<Run>(), other_files = List<Text>()
  add_folder(edit runs, "", io.list_names(top))
  while runs.any(run => run.unopened > 0) {
    opened = cores.map(runs, run => if run.unopened > 0 { some(open_all(top, run)) } else { none })
    var next = List<Run>()
    for number, found in take opened {
      if take found is some((inner, files)) {
        next.append(inner)
        other_files.append(files)
      } else {
        next.push(replace(edit runs[number], Run {}))
      }
    }

    runs = next
  }

  other_files.retain(name => not is_among(top.inside(name) else panic("it was listed"), lists))

  var names = ""
  names.reserve(runs.sum(run => run.names.size))
  for run in take runs { names.add(run.names) }
  listing = Listing { top, names, other_files: other_files.sorted() }
  listing.check_documents(lists)
  listing
}

fn is_among(path: Path, lists: [Path]) -> Bool { lists.any(list => io.is_same_file(path, list)) }

// Fails at the first document that has no draft of the same name beside it. A name that
// starts with ~$ is only Word's lock on a document.
fn Listing.check_documents(self, lists: [Path]) {
  documents =
    @other_files.filter(name => is_document_name(name) and not file_of(name).starts_with("~$"))
  if documents.is_empty() { return }

  var unread = Set.of(documents.map(name => without_extension(name)))
  @each_draft(0, @names.size, (_, name) => {
    if unread.has(without_extension(name)) and not is_among(@path_of(name), lists) {
      _ = unread.swap_remove(without_extension(name))
    }
  })

  for name in documents {
    // It may be a link to a subfolder, which is read under its own name.
    if unread.has(without_extension(name)) and io.stat(@path_of(name))?.kind is not some(:folder) {
      fail Unexported { path: @path_of(name).display() }
    }
  }
}

// Names in order, each with a NUL after it. One that may be a folder ends in a slash.
data Run { names: Text = "", unopened: Size = 0 }

// This many folders are one job for a core.
const folders_in_run = 32

fn add_name(edit runs: List<Run>, folder: Str, name: Str) {
  if runs.is_empty() or runs[runs.size - 1].unopened == folders_in_run { runs.push(Run {}) }
  edit run = runs[runs.size - 1]
  run.names.add("{folder}{name}\0")
  run.unopened += Int(name.ends_with("/"))
}

fn add_folder(edit runs: List<Run>, folder: Str, take names: List<Text>) {
  names.retain(name => not name.starts_with("."))
  for edit name in names {
    if not is_draft_name(name) { name.push('/') }
  }

  names.sort()  // With its slash, a folder sorts as the paths in it do.
  for name in names { add_name(edit runs, folder, name) }
}

// Replaces each folder in a run with what's in it. Also returns the names that weren't folders.
fn open_all(top: Path, run: Run) -> (List<Run>, List<Text>) {
  // A folder that can't be listed is never taken for a file.
  claim if succeeds {
    every io.Folder.list_names(_, _) failed error { error.reason is :not_folder | :link }
  }

  folder = io.Folder.open_to_read(top)
  var runs = List<Run>(), files = List<Text>()
  for name in run.names.trim_suffix("\0").split('\0') {
    below = name.strip_suffix("/") else {
      add_name(edit runs, "", name)
      continue
    }

    names = folder.list_names(below) catch io.Error { reason: :not_folder | :link, .. } {
      if folder.stat(below)?.kind is some(:link) { check_link(top, below) }
      files.push(below)
      continue
    }

    add_folder(edit runs, name, names)
  }

  (runs, files)
}

// Fails if passing over a link could leave drafts unread. What's behind one that leads out of the
// folder or to nothing can't be told, and a hidden folder isn't read under its own name.
fn check_link(top: Path, name: Str) {
  path = top.inside(name) else panic("a listed name is a valid one")
  stat = io.stat(path) else fail io.error(path, :missing)
  if stat.kind is not :folder { return }

  target = file_details.resolve_inside_text(top, name, :follow)
  if target.split('/').any(folder => is_hidden(folder)) { fail io.error(path, :link) }
}

pub fn is_markdown(name: Str) -> Bool {
  name.ends_with_no_case_ascii(".md") or name.ends_with_no_case_ascii(".markdown")
}

fn is_draft_name(name: Str) -> Bool { is_markdown(name) or name.ends_with_no_case_ascii(".txt") }

const document_extensions: [Str] = [".doc", ".docx", ".odt", ".rtf"]

fn is_document_name(name: Str) -> Bool {
  document_extensions.any(extension => name.ends_with_no_case_ascii(extension))
}

fn is_hidden(path: Str) -> Bool { file_of(path).starts_with(".") }

fn file_of(path: Str) -> Str { path.cut_last('/').1 else path }

fn without_extension(name: Str) -> Str { name.cut_last('.').0 }
