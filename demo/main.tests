import system { FakeLog, FakeStdout }

test "the outline recovers as old readings expire" {
  var stdout = FakeStdout.new()
  code = with Console = edit stdout, Log = FakeLog.new() { main() }
  expect code == 0
  expect stdout.out.utf8_lossy().lines()[6..] == [
    "minute 6: exposed [(6, 4), (3, 5)], hid [(1, 9)]",
    "minute 7: exposed [(7, 7)], hid [(5, 6), (2, 4)]",
    "outline: [(3, 5), (4, 1), (6, 4), (7, 7)]",
    "minutes 5 to 7: [(5, 6), (6, 4), (7, 7)]",
    "lowest: (4, 1), under the keys [4]",
    "the level 3 enters at (7/2, 3) and leaves at (16/3, 3)",
    "the tangents from (10, 2) touch (4, 1) and (7, 7)",
  ]
}
