// Which files are read as drafts, and in what order.
import server/scenarios { CommandResult }
import /src/main { File, clean_draft, run, sections_in, unexported }

test "drafts are in the order of their paths, even in a folder that's named like one"
    with scenarios {
  var names: List<Text> = ["a-b/x.md", "a.txt", "a/b/c/x.md", "a/x.md", "a0.md", "aims.md"]
  for number in 0..70 { names.push("p{number.zero_pad(2)}/x.md") }
  names.push(each("z/x.md", "z.md/x.md"))
  files = names.reversed().map(name => File("drafts/{name}"))

  result = run("drafts", files + [File("drafts/a/x.pdf")])
  expect sections_in(result) == names.map(name => "{name}:1")
  expect result.stderr == "acronyms: skipped a/x.pdf, which isn't .md or .txt\n"
}

test "a copy of the familiar list is a draft, but the list alone is none" with scenarios {
  (command, list) = ("drafts/b --familiar drafts/b/known.txt", File("drafts/b/known.txt", "DNA"))
  expect run(command, [clean_draft, list]).exit_code == 2
  files = [clean_draft, list, File("drafts/b/copy.txt", "DNA")]
  expect sections_in(run(command, files)) == ["copy.txt:1"]
}

test "the list of terms is no draft, skipped file or export" with scenarios {
  name = each("terms.txt", "terms")
  files: List<File> = [
    clean_draft,
    File(each("drafts/z/.keep", "drafts/z.md/.keep")),  // The second needs the exact listing.
    File("drafts/{name}", "\u{feff}XY = x ray\r"),
    File("drafts/known.txt", "DNA"),
  ]
  command = "drafts --terms drafts/{name} --familiar drafts/known.txt"
  result = run(command, files)
  expect result.exit_code == 0 and result.stderr == "" and sections_in(result) == ["aims.md:1"]

  expect run(command, files + [File("drafts/terms.docx", "PK")]) == unexported("drafts/terms.docx")
}

test "a folder with only other files and hidden drafts has no drafts" with scenarios {
  stderr = """
    acronyms: skipped figure.pdf, which isn't .md or .txt
    acronyms: the folder has no .md or .txt drafts

    """
  files = [File("drafts/figure.pdf", "PDF"), File("drafts/.old.md", "An XYZ.\n")]
  expect run("drafts", files) == CommandResult { exit_code: 2, stderr }
}

test "other files are named as skipped, unless they're hidden" with scenarios {
  others = ["budget.xlsx", ".old.md", ".git/notes.txt"].map(name => File("drafts/{name}", "an XYZ"))
  result = run("drafts", others + [clean_draft])
  expect result.exit_code == 0
  expect result.stderr == "acronyms: skipped budget.xlsx, which isn't .md or .txt\n"
}

table Name | text: Str    | is_draft: Bool {
  markdown | "a.md"       | true
  long     | "a.Markdown" | true
  plain    | "b.TXT"      | true
  backup   | "a.md.bak"   | false
  bare     | "md"         | false
  hidden   | ".a.md"      | false
}

table Folder | text: Str {
  top        | ""
  below      | "a/"
  deep       | "a/b/"
  hidden     | ".a/"
  in_hidden  | "a/.b/c/"
  like_draft | "c.md/"  // This one needs the exact listing.
}

test "every file is read, named as skipped or hidden" with scenarios {
  var files: List<File> = [clean_draft, File("drafts/a/known", "DNA")]
  var read: List<Text> = ["aims.md"], others = List<Text>()
  for folder in Folder.all[..Folder.all.size - each(0, 1)] {
    for name in Name.all {
      path = "{folder.text}{name.text}"
      files.push(File("drafts/{path}"))
      if name is :hidden or folder is :hidden | :in_hidden { continue }
      if name.is_draft { read.push(path) } else { others.push(path) }
    }
  }

  result = run("drafts --familiar drafts/a/known", files)
  expect result.exit_code == 0 and sections_in(result) == read.sorted().map(path => "{path}:1")
  notices = others.sorted().map(path => "acronyms: skipped {path}, which isn't .md or .txt\n")
  expect result.stderr == notices.join("")
}

test "a Word draft stops the check, though another folder has a draft of its name" with scenarios {
  files = [
    clean_draft,
    File("drafts/plan.docx", "PK"),
    File("drafts/old/plan.txt", "An old plan.\n"),
  ]
  expect run("drafts", files) == unexported("drafts/plan.docx")
}

table Extension | text: Str   | is_draft: Bool | is_document: Bool {
  md            | ".md"       | true           | false
  markdown      | ".Markdown" | true           | false
  txt           | ".TXT"      | true           | false
  doc           | ".doc"      | false          | true
  docx          | ".docx"     | false          | true
  docx_capitals | ".DOCX"     | false          | true
  odt           | ".Odt"      | false          | true
  rtf           | ".rtf"      | false          | true
  pdf           | ".pdf"      | false          | false
  backup        | ".doc.bak"  | false          | false
}

table Stem | text: Str {
  plan     | "plan"
  capital  | "Plan"
  version  | "plan.v2"
  lock     | "~$plan"
  hidden   | "._plan"
}

// The second is named as a lock file is, and the third as a draft of a plan would be.
table Subfolder | text: Str {
  top           | ""
  like_lock     | "~$a/"
  like_draft    | "plan.txt/"
}

data FileName { folder: Subfolder, stem: Stem, extension: Extension }

fn FileName.path(self) -> Text { "drafts/{@folder.text}{@stem.text}{@extension.text}" }

test "there's only a report if each document's text is in a draft that's read" (
  files: List<FileName>,
  is_first_the_list: Bool,
) with scenarios {
  list = if is_first_the_list { files.first() } else { none }
  seen = files.filter(file => file.stem is not :hidden and file != list)
  unread = seen.filter(file => {
    is_exported = seen.any(other => {
      other.extension.is_draft and (other.folder, other.stem) == (file.folder, file.stem)
    })

    file.extension.is_document and file.stem is not :lock and not is_exported
  })

  options = list.map(file => " --familiar '{file.path()}'") else ""
  result = run("drafts{options}", files.map(file => File(file.path())) + [clean_draft])
  match unread.map(file => file.path()).min() {
    some(path) => expect result == unexported(if path.has('~') { "\"{path}\"" } else { path })
    none => expect result.exit_code == 0
  }
}

test "neither the familiar list nor a folder is a document's export" with scenarios {
  (name, list) = each(("plan.txt", "plan.txt"), ("plan.md/a.md", "known.txt"))
  files = [clean_draft, File("drafts/plan.docx"), File("drafts/known.txt"), File("drafts/{name}")]
  expect run("drafts --familiar drafts/{list}", files) == unexported("drafts/plan.docx")
}

test "a document stops the check if it's all there is, or is named by itself" with scenarios {
  path = "drafts/b/plan{each(Extension.all.filter(extension => extension.is_document)).text}"
  expect run("drafts/b", [clean_draft, File(path)]) == unexported(path)
  expect run(path, [clean_draft, File(path), File("drafts/b/plan.md")]) == unexported(path)
}
