import system { FakeLog, FakeStdout }

test "the demo inherits under the new names, and warns of the parameter that's left" {
  var stdout = FakeStdout.new()
  code = with Console = edit stdout, Log = FakeLog.new() { main() }
  expect code == 0
  expect stdout.out.starts_with("warning: parameter depth is undocumented\n")
  expect stdout.out.contains("/// Finds at most `limit` files that match `pattern`.\n")
}
