import system { FakeLog, FakeStdout }

test "every sample is within its limits" {
  for sample in samples() {
    expect borders.fit(sample.paths, sample.pattern, sample.options).problems().is_empty()
  }
}

test "the sheet has the window's four rosettes" {
  var stdout = FakeStdout.new()
  code = with Console = edit stdout, Log = FakeLog.new() { main() }
  sheet = stdout.out.utf8_lossy()
  expect code == 0 and sheet.starts_with("<svg") and sheet.count("M0 0C") == 4
}

test "the rounded box and the cut one each have four corners" {
  sample = samples()[each(6, 7)]
  layout = borders.fit(sample.paths, sample.pattern, sample.options)
  expect layout.pieces.count(piece => piece.role is :corner(_)) == 4 and layout.dropped.is_empty()
}
