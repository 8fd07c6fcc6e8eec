import system { FakeLog, FakeStdout }

const readme: [u8] = embed "../README.md"
const source: [u8] = embed "lines.stet"

// The README's import differs, since a user adds the package under a name of their own.
test "the README shows this program, and what it prints" {
  var stdout = FakeStdout.new()
  code = with Console = edit stdout, Log = FakeLog.new() { main() }
  expect code == 0
  expect readme.contains(concat(["```stet\n", source.replace("import ", "import transit/"), "```"]))
  expect readme.contains(concat(["```text\n", stdout.out, "```"]))
}
