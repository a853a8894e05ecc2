import system { FakeLog, FakeStdout }

test "the circles of friends have more triangles than chance gives" {
  var stdout = FakeStdout.new()
  code = with Console = edit stdout, Log = FakeLog.new() { main() }
  expect code == 0
  expect stdout.out.utf8_lossy().lines()[..4] == [
    "The network has 21 friendships and 12 triangles.",
    "147829 of 419580 attempts made a swap.",
    "statistic  observed   mean  deviation  z-score  upper p  lower p  two-sided p  corrected p  correlation",
    "triangles        12  3.492      1.468    5.794    0.001        1        0.002        0.002      0.03901",
  ]
}
