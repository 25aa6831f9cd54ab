import system { FakeLog, FakeStdout }

// The two quantiles were worked out separately, from the density's exact integral.
test "the demo prints its quantiles, no warnings, and a refusal" {
  var stdout = FakeStdout.new()
  code = with Console = edit stdout, Log = FakeLog.new() { main() }
  output = stdout.out.utf8_lossy()
  expect code == 0 and output.starts_with("median: 2.00 mm\none day in 1000: 69.07 mm\n")
  expect not output.contains("warning") and output.contains("the density is negative at 52")
}
