import system { FakeLog, FakeStdout }

test "the demo finds the flaws that it plants" {
  var stdout = FakeStdout.new()
  code = with Console = edit stdout, Log = FakeLog.new() { main() }
  expect code == 0

  // For each terrain, these are about the ranks, frost and severe cold.
  out = stdout.out.utf8_lossy()
  diagnoses = out.lines().filter(line => line.starts_with("    ") and not line.contains("RMSE"))
  expect diagnoses.map(line => line.trim()) == [
    "unbiased, confidence about right",
    "unbiased, confidence about right",
    "too few events for a diagnosis",
    "forecasts too high, confidence unclear",
    "probabilities too low, confidence unclear",
    "too few events for a diagnosis",
    "unbiased, overconfident",
    "unbiased, overconfident",
    // Members that stay close together reach an extreme too seldom.
    "probabilities too low, overconfident",
  ]
}
