import system { FakeLog, FakeStdout }

test "a second reading settles the fit, and a third is inconsistent" {
  var stdout = FakeStdout.new()
  code = with Console = edit stdout, Log = FakeLog.new() { main() }
  expect code == 0
  expect stdout.out.utf8_lossy().trim_end() == """
    With calipers
      precision is possible
      standard is certain
      scrap is certain
      outcomes: precision, standard
      cautious verdict: standard
      lenient verdict: precision
      precision: shaft < 10 has a margin of 0.02, give or take 0.05
        settled if the uncertainty of shaft is under 0.02
      precision: snug (bore - shaft <= 0.15) has a margin of 0.03, give or take 0.06
        settled if the uncertainty of shaft is at most 0.02
      settled if each uncertainty is under 0.4 times what it is now
    With a micrometer on the shaft
      precision is certain
      standard is certain
      scrap is certain
      outcomes: precision
      cautious verdict: precision
      lenient verdict: precision
      settled
    With a gauge that's out of true
      the readings of shaft are inconsistent: [10.01, 10.02] doesn't overlap [9.98, 9.99]
    """
}
