import system { FakeLog, FakeStdout }

test "a margin of 7/600 rounds up, and the advice that comes from it rounds down" {
  var stdout = FakeStdout.new()
  code = with Console = edit stdout, Log = FakeLog.new() { main() }
  expect code == 0
  expect stdout.out.utf8_lossy().trim_end() == """
    carbon equivalent: 0.393
    weldable: C + 1/6 * Mn <= 0.405 has a margin of 0.012, give or take 0.017
      the sum needs an uncertainty at most 0.011
      C alone needs an uncertainty at most 0.005
      Mn alone needs an uncertainty at most 0.010
    or multiply every uncertainty by at most 0.700
    """
}
