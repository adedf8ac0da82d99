import system { FakeLog, FakeStdout }

test "the demo bills the settled minutes, less the five seconds that the link was down" {
  var stdout = FakeStdout.new()
  code = with Console = edit stdout, Log = FakeLog.new() { main() }
  expect code == 0
  expect stdout.out.utf8_lossy().trim_end() == """
    2027-01-01T00:00:00.000Z  600000 entered = 600000 delivered + 0 lost
    2027-01-01T00:01:00.000Z  600000 entered = 550000 delivered + 50000 lost
    2027-01-01T00:02:00.000Z  600000 entered = 600000 delivered + 0 lost
    2027-01-01T00:03:00.000Z  unverified: exit 1 was reset
    2027-01-01T00:04:00.000Z  unverified: entry 0 didn't report
    2027-01-01T00:05:00.000Z  600000 entered = 600000 delivered + 0 lost

    Flow 7, 2027-01-01T00:00:00.000Z to 2027-01-01T00:06:00.000Z
      entered    2400000 bytes, 2400 packets
      lost       50000 bytes, 50 packets
      delivered  2350000 bytes, 2350 packets
      unverified 2 periods, not included
        2027-01-01T00:03:00.000Z to 2027-01-01T00:04:00.000Z: exit 1 was reset
        2027-01-01T00:04:00.000Z to 2027-01-01T00:05:00.000Z: entry 0 didn't report
    """
}
