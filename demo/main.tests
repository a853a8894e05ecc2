import system { FakeLog, FakeStdout }

test "the circles of friends have more triangles than chance gives" {
  var stdout = FakeStdout.new()
  code = with Console = edit stdout, Log = FakeLog.new() { main() }
  expect code == 0
  expect stdout.out.utf8_lossy().lines()[..3] == [
    "The network has 21 friendships and 12 triangles.",
    "Shuffled, it has 3.5 triangles on average.",
    "0 of 1000 shuffles had 12 or more.",
  ]
}
