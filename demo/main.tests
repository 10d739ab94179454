import system { FakeLog, FakeStdout }

test "the demo prints a playlist and its reports" {
  var stdout = FakeStdout.new()
  code = with Console = edit stdout, Log = FakeLog.new() { main() }
  expect code == 0
  printed = stdout.out.utf8_lossy()
  expect printed.contains("  Heroes\n  Jolene (played)\n  Respect\n  Africa (played)\n  Waterloo\n")
  expect printed.contains("  ann        27  (output 2 for ann, at row 3)\n")
  expect printed.contains("  ann        -3  (row 2, left alone)\n")
  expect printed.contains("  ann total  30  (output 2 for ann, at row 3)\n")
  expect printed.contains("  bo         12  (output 0 for bo, at row 1)\n")
  expect printed.ends_with(
    "A strict call: group \"ann\" has 2 items, but the function returned 3\n"
  )
}
