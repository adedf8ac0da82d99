import ../metering/report { MeterId, Reading }
import ../tests/helpers { counted, minutes, unverified_periods }
import ./inbox { Inbox }
import ./reconcile { reconcile }

// Adds a period in which entry 1 and exit 1 gave these readings.
fn Cycle.add_readings(edit self, entry: Reading, exit: Reading?) {
  var inbox = Inbox.new(), missing = List<MeterId>()
  inbox.add(:entry(1), entry)
  if exit is some(reading) { inbox.add(:exit(1), reading) } else { missing.push(:exit(1)) }
  @add_period(reconcile(inbox, @end_period, missing, @routes))
}

fn three_periods() -> Cycle {
  var cycle = Cycle.new(minutes(), 10)
  cycle.add_readings(counted(3, 900), counted(2, 700))
  cycle.add_readings(counted(3, 900), none)
  cycle.add_readings(counted(3, 900), counted(2, 700))
  cycle
}

test "a statement adds up the settled periods, and doesn't fill the gap between them" {
  statement = three_periods().statement(7)
  expect unverified_periods(statement) == [11]
  expect "{statement}" == """
    Flow 7, 1970-01-01T00:10:00.000Z to 1970-01-01T00:13:00.000Z
      entered    1800 bytes, 6 packets
      lost       400 bytes, 2 packets
      delivered  1400 bytes, 4 packets
      unverified 1 period, not included
        1970-01-01T00:11:00.000Z to 1970-01-01T00:12:00.000Z: exit 1 didn't report
    """
}

test "an idle flow owes nothing, and is still told of unverified periods" {
  statement = three_periods().statement(8)
  expect statement.usage == Usage {} and unverified_periods(statement) == [11]
}

test "a statement has a line for each run of periods with the same reasons" {
  var cycle = Cycle.new(minutes(), 10)
  for _ in 0..2 { cycle.add_readings(counted(1, 20), none) }
  cycle.add_readings(:reset, none)
  expect "{cycle.statement(7)}".lines()[4..] == [
    "  unverified 3 periods, not included",
    "    1970-01-01T00:10:00.000Z to 1970-01-01T00:12:00.000Z: exit 1 didn't report",
    "    1970-01-01T00:12:00.000Z to 1970-01-01T00:13:00.000Z: entry 1 was reset; exit 1 didn't report",
  ]
}

test "counts that loss can't explain are only on their own flow's statement" {
  var cycle = three_periods()
  for _ in 0..2 { cycle.add_readings(counted(1, 20), counted(2, 40)) }
  cycle.add_readings(:reset, counted(2, 40))
  expect unverified_periods(cycle.statement(8)) == [11, 15]
  expect cycle.statement(7).usage == three_periods().statement(7).usage
  expect cycle.statement(7).unverified == [
    UnverifiedRun { first_period: 11, end_period: 12, doubts: [:missing(:exit(1))] },
    UnverifiedRun { first_period: 13, end_period: 15, doubts: [:inconsistent(7)] },
    UnverifiedRun { first_period: 15, end_period: 16, doubts: [:reset(:entry(1))] },
  ]
}
