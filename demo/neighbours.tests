import system { FakeLog, FakeStdout }

test "the demo of neighbours prints a playlist and a statement" {
  var stdout = FakeStdout.new()
  code = with Console = edit stdout, Log = FakeLog.new() { main() }
  expect code == 0
  expect stdout.out.utf8_lossy() == """
    Playlist, with the live songs sorted:
      Introducing Heroes
      Heroes
      Jolene
      Introducing Waterloo
      Waterloo
    Statement, with the disputed payment and its fee refunded:
      hotel 0
      fee 0
      train 45
      fee 1

    """
}
