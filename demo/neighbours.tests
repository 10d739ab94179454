import system { FakeLog, FakeStdout }

test "the demo of neighbours prints a playlist and a statement" {
  var stdout = FakeStdout.new()
  code = with Console = edit stdout, Log = FakeLog.new() { main() }
  expect code == 0
  expect stdout.out.utf8_lossy() == """
    Playlist, without the live song and its introduction:
      Jolene
      Introducing Heroes
      Heroes
    Statement, with the disputed payment and its fee refunded:
      hotel 0
      fee 0
      train 45
      fee 1

    """
}
