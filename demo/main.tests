import system { FakeLog, FakeStdout }

test "nobody boards the scenic bus, though it's the most frequent" {
  var stdout = FakeStdout.new()
  code = with Console = edit stdout, Log = FakeLog.new() { main() }
  expect code == 0
  expect stdout.out.utf8_lossy() == """
    From Home, expect 31.4 minutes, and take the first of:
      the express bus to Office (chance 1/4)
      the local bus to Office (chance 1/3)
      the tram to Market (chance 5/12)
    From Market, expect 17.0 minutes, and take the first of:
      the footpath to Station (chance 1)
    From Station, expect 14.0 minutes, and take the first of:
      the metro to Office (chance 1)
    With 600 commuters from Home and 100 from Market:
      150 take the express bus
      200 take the local bus
      0 take the scenic bus
      250 take the tram
      350 take the footpath
      350 take the metro

    """
}
