import system { FakeLog, FakeStdout }

const readme: Str = embed "../README.md"
const source: Str = embed "gasket.stet"

test "README.md shows this program, and what it prints" {
  var stdout = FakeStdout.new()
  code = with Console = edit stdout, Log = FakeLog.new() { main() }
  expect code == 0
  expect readme.contains("```text\n{stdout.out.utf8_lossy()}```")
  expect readme.contains("```stet\n{source.replace("import fractal", "import scope/fractal")}```")
}
