// Input that can't be read stops the check, with no report.
import file_details
import server/scenarios { CommandResult, main_host, run_command }
import /src/main { File, clean_draft, on_machine, run, unexported }

fn missing(path: Str) -> CommandResult {
  CommandResult { exit_code: 2, stderr: "acronyms: \"{path}\": no such file or folder\n" }
}

fn not_utf8(path: Str) -> CommandResult {
  CommandResult { exit_code: 2, stderr: "acronyms: \"{path}\": it isn't UTF-8 text\n" }
}

fn lone_cr(path: Str) -> CommandResult {
  stderr = "acronyms: {path} has a CR with no LF, so save it with LF or CR LF line endings\n"
  CommandResult { exit_code: 2, stderr }
}

test "input that can't be read gives no report" with scenarios {
  expect run("x", [clean_draft]) == missing("x")
  expect run("drafts --familiar x", [clean_draft]) == missing("x")
  expect run("empty", [clean_draft, File("empty/.keep")])
    == CommandResult { exit_code: 2, stderr: "acronyms: the folder has no .md or .txt drafts\n" }

  other_encoding: [u8] =
    each([0x93, 'A', 'I', 0x94], ['A', 0, 'I', 0], [0x1c, 0x20, 'A', 0, 'I', 0])
  expect run("drafts --familiar known", [clean_draft, File("known", other_encoding)])
    == not_utf8("known")
  expect run("drafts", [clean_draft, File("drafts/word.txt", other_encoding)])
    == not_utf8("drafts/word.txt")
}

test "a list of terms that can't be read gives no report" with scenarios {
  expect run("drafts --terms x", [clean_draft]) == missing("x")

  other_encoding: [u8] = each([0x93, 'A', 'I', 0x94], ['A', 0, 'I', 0])
  expect run("drafts --terms x", [clean_draft, File("x", other_encoding)]) == not_utf8("x")
}

// Windows PowerShell's >> adds UTF-16 to a file, with no byte-order mark.
const added_in_utf16 = "X\0Y\0Z\0\r\0\n\0"

test "a draft or a list that goes on in UTF-16 gives no report" with scenarios {
  path = each("drafts/aims.md", "known.txt")
  contents = concat([clean_draft.contents, clean_draft.contents, added_in_utf16])
  files = [clean_draft, File("known.txt", "DNA"), File(path, contents)]
  expect run("drafts --familiar known.txt", files) == not_utf8(path)
}

test "a draft whose lines end in CR alone gives no report" with scenarios {
  mac = "# Summary\rWe use polymerase chain reaction (PCR).\r# Plan\rWe run PCR.\r"
  files = [File("drafts/aims.md", "We study soil.\r\n"), File("drafts/mac.md", mac)]
  expect run("drafts", files) == lone_cr("drafts/mac.md")
}

test "any lone CR in a draft stops the check, but none in the familiar list does" with scenarios {
  (ending, is_lone) =
    each(("\r", true), ("\r\r\n", true), ("\n\r", true), ("\r \n", true), ("\r\n\r\n", false))
  path = each("drafts/plan.md", "drafts/z.md/plan.txt")
  list = File("drafts/known.txt", "# methods\rDNA\r")
  for text in [ending, "We read DNA.\r\n".repeat(9) + ending, "{ending}We read DNA.\n"] {
    result = run("drafts --familiar drafts/known.txt", [clean_draft, list, File(path, text)])
    expect if is_lone { result == lone_cr(path) } else { result.exit_code == 0 }
  }
}

test "a draft that can't be read gives no report, even if it's to be skipped" with scenarios {
  refs = File("drafts/refs.txt", "Smith JA.\rChen KL.")
  expect run("drafts --skip refs.txt", [clean_draft, refs]) == lone_cr("drafts/refs.txt")

  files = [clean_draft, File("drafts/refs.txt", "Smith JA."), File("drafts/cited.docx", "PK")]
  expect run("drafts --skip cited.docx", files) == unexported("drafts/cited.docx")
}

test "a subfolder or a draft that can't be read gives no report" with scenarios {
  files = [
    clean_draft,
    File("drafts/old/plan/b.md", "an XYZ"),
    File(each("drafts/z/c.md", "drafts/z.md/c.md")),  // The second needs the exact listing.
  ]
  path: Path = each("drafts/old", "drafts/old/plan", "drafts/old/plan/b.md")
  on_machine(files, () => {
    main_host().run_function(() => {
      file_details.chmod(path, 0) catch e { panic("{e}") }
    })

    expect run_command("drafts") == CommandResult {
      exit_code: 2,
      stderr: "acronyms: \"{path.display()}\": access is denied\n",
    }
  })
}

test "whichever call to the disk fails, there's the whole report or none" with scenarios {
  files = [
    clean_draft,
    File("drafts/old/plan/b.md", "an XYZ and DNA"),
    File("drafts/old/logo.png"),
    File("drafts/old/plan/b.docx"),
    File("drafts/known.txt", "DNA"),
  ]
  on_machine(files, () => {
    command = "drafts --familiar drafts/known.txt"
    whole = run_command(command)
    expect whole.exit_code == 1

    // After one failure the drafts are listed again, and the second failure may strike that.
    calls_between = each(0, 5, 10, 15, 1000)
    var calls_before = 0
    loop {
      main_host().edit_disk(disk => { disk.failing_calls = [calls_before, calls_between] })
      result = run_command(command)
      expect result == whole or (result.exit_code == 2 and result.stdout == "")
      if main_host().edit_disk(disk => disk.failing_calls.size == 2) { break }
      calls_before += 1
    }

    expect calls_before > 10
  })
}
