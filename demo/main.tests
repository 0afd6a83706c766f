import system { FakeLog, FakeStdout }

test "the demo summarizes and compares bedtimes" {
  var stdout = FakeStdout.new()
  code = with Console = edit stdout, Log = FakeLog.new() { main() }
  expect code == 0
  expect stdout.out.utf8_lossy().trim_end() == """
    Weeknights (15)
      mean        23:23 (95% interval 23:07 to 23:38)
      spread      27 minutes
      median      23:20
      80% within  22:45 to 23:50, or 23:00 to 00:05
      clustered   p < 0.001
    Weekends (10)
      mean        01:02 (95% interval 00:18 to 01:46)
      spread      54 minutes
      median      00:45 to 01:00
      80% within  23:40 to 01:30
      clustered   p < 0.001
    Weekends are 100 ± 47 minutes later
      same mean   p < 0.001
      same spread p = 0.084
    """
}
