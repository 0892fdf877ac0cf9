import system { FakeLog, FakeStdout }

test "the water's temperature is right at every minute" {
  var stdout = FakeStdout.new()
  code = with Console = edit stdout, Log = FakeLog.new() { main() }
  expect code == 0

  // These come from 600,000 fixed steps of Euler's method.
  expected = [30.61, 43.02, 54.80, 65.97, 76.56, 75.99, 73.10, 70.34, 67.73, 65.25]
  printed = stdout.out.utf8_lossy()
  reports = printed.lines().filter(line => line.contains(" min: "))
  expect reports.size == expected.size
  for i, report in reports {
    expect report.words().get(4) is some(word)
      and word.to_float() is some(degrees)
      and degrees.is_near(expected[i], 0.06)
  }
}
