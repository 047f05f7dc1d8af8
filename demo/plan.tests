import system { FakeLog, FakeStdout }

test "the verdict takes a tensile test, and an order for B only a hardness test" {
  var stdout = FakeStdout.new()
  code = with Console = edit stdout, Log = FakeLog.new() { main() }
  expect code == 0
  expect stdout.out.utf8_lossy().trim_end() == """
    [tensile] for 20: the bar gets B
    [hardness] for 2: the bar earns the target
    no plan would do
      A: strength >= 50 has a margin of -1, give or take 4
    """
}
