import system { FakeLog, FakeStdout }

test "the traced demo prints a playlist and a report" {
  var stdout = FakeStdout.new()
  code = with Console = edit stdout, Log = FakeLog.new() { main() }
  expect code == 0
  expect stdout.out.utf8_lossy() == """
    Playlist, with Waterloo repeated and Respect dropped:
      Waterloo
      Waterloo
      Jolene (played)
      Africa (played)
      Heroes
    Totals, and the rows that made them:
      ann        10  from rows [0]
      bo          5  from rows [1]
      ann         3  from rows [2]
      bo          7  from rows [3]
      bo total   12  from rows [1, 3]
      ann        20  from rows [4]
      ann total  33  from rows [0, 2, 4]
    A strict call: group "ann" would grow place 4

    """
}
