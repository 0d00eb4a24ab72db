import system { FakeLog, FakeStdout }

test "the demo's question closes the ranges" {
  var stdout = FakeStdout.new()
  code = with Console = edit stdout, Log = FakeLog.new() { main() }
  expect code == 0
  (before, after) = stdout.out.utf8_lossy().cut_text("Ask Cleo about years.")
  expect before.contains("Gus: Ada 80%, Cleo 22% (0% to 40%)\n")
  expect after is some(rest)
    and rest.ends_with("Gus: Ada 80%, Cleo 40%\n")
    and not rest.contains("(")
}
