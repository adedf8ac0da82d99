import ../tests/helpers { minutes, unverified_periods }
import ./usage { Total }

fn three_periods() -> Cycle {
  usage = Usage {
    entered: Total { packets: 3, bytes: 900 },
    delivered: Total { packets: 2, bytes: 700 },
  }

  settled = Outcome.settled(Map<Flow, Usage>.of_pairs([(7, usage)]))

  var cycle = Cycle.new(minutes(), 10)
  cycle.add_period(settled)
  cycle.add_period(:unverified([:missing(:exit(1))]))
  cycle.add_period(settled)
  cycle
}

test "a statement adds up the settled periods, and doesn't fill the gap between them" {
  statement = three_periods().statement(7)
  expect unverified_periods(statement) == [11]
  expect "{statement}" == """
    Flow 7, 1970-01-01T00:10:00.000Z to 1970-01-01T00:13:00.000Z
      entered    1800 bytes, 6 packets
      lost       400 bytes, 2 packets
      delivered  1400 bytes, 4 packets
      unverified 1 period, not included
        1970-01-01T00:11:00.000Z to 1970-01-01T00:12:00.000Z: exit 1 didn't report
    """
}

test "an idle flow owes nothing, and is still told of unverified periods" {
  statement = three_periods().statement(8)
  expect statement.usage == Usage {} and unverified_periods(statement) == [11]
}

test "a statement has a line for each run of periods with the same reasons" {
  var cycle = Cycle.new(minutes(), 10)
  for _ in 0..2 { cycle.add_period(:unverified([:missing(:exit(1))])) }
  cycle.add_period(:unverified([:reset(:entry(1)), :missing(:exit(1))]))
  expect "{cycle.statement(7)}".lines()[4..] == [
    "  unverified 3 periods, not included",
    "    1970-01-01T00:10:00.000Z to 1970-01-01T00:12:00.000Z: exit 1 didn't report",
    "    1970-01-01T00:12:00.000Z to 1970-01-01T00:13:00.000Z: entry 1 was reset; exit 1 didn't report",
  ]
}

expect amount(Total { packets: 1, bytes: 20 }) == "20 bytes, 1 packet"
