import system { FakeLog, FakeStdout }

test "the demo reaches the branch office, and names the laptop" {
  var stdout = FakeStdout.new()
  code = with Console = edit stdout, Log = FakeLog.new() { main() }
  printed = stdout.out.utf8_lossy()
  expect code == 0
  expect printed.contains("gateway sends app to branch")
  expect not printed.contains("assets to gateway")
  expect printed.ends_with("laptop can't get config\n5 rounds. No schedule takes fewer than 4.\n")
}
