import system { FakeLog, FakeStdout }

test "the demo ends with every blank filled in" {
  var stdout = FakeStdout.new()
  code = with Console = edit stdout, Log = FakeLog.new() { main() }
  expect code == 0
  expect stdout.out.utf8_lossy().trim_end().ends_with("""
    Blank 0 is entered. The visiting order is [1, 2, 4, 0].
        // Returns the [start time][].
        fn [get_start_time]() -> StartTime \{
          log("GET_START_TIME")
          [now = clock()
          now - uptime]
        }
    """)
}
