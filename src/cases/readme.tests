// The examples in README.md have to run as they're shown.
import server/scenarios { CommandResult }
import /src/main { File, run }

const readme: [u8] = embed "../../README.md"
const drafts = embed "../../sample/drafts/"
const familiar: [u8] = embed "../../sample/familiar.txt"
const terms: [u8] = embed "../../sample/terms.txt"

test "each command in README.md prints the report that's under it" with scenarios {
  files = drafts.map(((name, bytes)) => File("sample/drafts/{name}", bytes))
    + [File("sample/familiar.txt", familiar), File("sample/terms.txt", terms)]
  text = readme.utf8_lossy()
  examples = text.split_text("\n    tmp/main ").list()[1..]
  expect examples.size == 2
  for example in examples {
    (arguments, rest) = example.cut_text("\n\nThat prints:\n\n")
    lines = (try rest).lines()
    block = lines[..try lines.find_where(line => line != "" and not line.starts_with("    "))]
    stdout = block.map(line => line.trim_prefix("    ")).join("\n")
    expect run(arguments, files) == CommandResult { exit_code: 1, stdout }
  }
}
