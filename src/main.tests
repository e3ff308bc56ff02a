// Runs the real main on a simulated machine. The tests here are of the report as a whole and the
// exit code. Those of each other subject have a file in cases/.
import server/scenarios { CommandResult, run_command, start_command, write_file }

pub data File { path: Text, contents: List<u8> }

pub fn File.new(path: Str, contents: [u8] = []) -> File { File { path, contents } }

pub const clean_draft = File("drafts/aims.md", "We study avian influenza (AI). AI spreads.\n")

// Runs one case, on a new machine that has just these files. Of two with one path, it has the
// later.
pub fn run(arguments: Str, files: [File]) -> CommandResult {
  var result = CommandResult {}
  on_machine(files, () => { result = run_command(arguments) })
  result
}

// A test only needs this if it makes the machine fail.
pub fn on_machine(files: [File], scene: fn()) {
  scenarios.run(main, autostart: false, () => {
    for file in files { write_file(file.path, file.contents) }
    scene()
  })
}

pub fn sections_in(result: CommandResult) -> List<Text> {
  result.stdout.lines().filter_map(line => line.strip_prefix("SECTION ").map(rest => "{rest}"))
}

pub fn unexported(path: Str) -> CommandResult {
  CommandResult { exit_code: 2, stderr: "acronyms: {path} can't be read, so export it as text\n" }
}

test "a clean folder passes" with scenarios {
  stdout = """
    GLOSSARY
      AI: 2 uses, first at aims.md:1:27
          "avian influenza" at aims.md:1:27

    SECTION aims.md:1
      no problems

    1 acronym in 1 section: 0 undefined, 0 used early, 0 conflicting, 0 single-use

    """
  expect run("drafts", [clean_draft]) == CommandResult { stdout }
}

test "an undefined acronym fails the check, unless it's familiar" with scenarios {
  plan = File("drafts/plan.txt", "We read DNA.")
  expect run("drafts", [clean_draft, plan]).exit_code == 1

  // The list isn't a draft, even if it's kept with them.
  list = File("drafts/known.txt", "\u{feff}DNA\nNIH\n")
  result = run("drafts --familiar drafts/known.txt", [clean_draft, plan, list])
  expect result.exit_code == 0 and sections_in(result) == ["aims.md:1", "plan.txt:1"]
}

test "each kind of problem gives its exit code" with scenarios {
  (draft, exit_code) = each(
    ("an XY", 1),
    ("an AI or avian influenza (AI)", 1),
    ("art institute (AI)", 1),
    ("big data (BD)", 0),
  )
  expect run("drafts", [clean_draft, File("drafts/plan.md", draft)]).exit_code == exit_code
}

test "a file's name can't forge a line of the report" with scenarios {
  result = run("drafts", [clean_draft, File("drafts/b\nSECTION c.md")])
  expect sections_in(result) == ["aims.md:1", "b\u{fffd}SECTION c.md:1"]
}

test "a report that's lost is an error" with scenarios {
  on_machine([clean_draft], () => {
    process = start_command("drafts")
    process.close_output()
    expect process.wait_for_exit(1m) == 3
  })
}
