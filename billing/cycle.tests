import ../tests/helpers { minutes }
import ./usage { Total }

fn three_periods() -> Cycle {
  usage = Usage {
    entered: Total { packets: 3, bytes: 900 },
    delivered: Total { packets: 2, bytes: 700 },
  }

  settled = Outcome.settled(Map<Flow, Usage>.of_pairs([(7, usage)]))

  var cycle = Cycle.new(minutes(), 10)
  cycle.add_period(settled)
  cycle.add_period(:unverified([:missing(:exit(1))]))
  cycle.add_period(settled)
  cycle
}

test "a statement adds up the settled periods, and doesn't fill the gap between them" {
  statement = three_periods().statement(7)
  expect statement.unverified == [11]
  expect "{statement}" == """
    Flow 7, 1970-01-01T00:10:00.000Z to 1970-01-01T00:13:00.000Z
      entered    1800 bytes, 6 packets
      lost       400 bytes, 2 packets
      delivered  1400 bytes, 4 packets
      unverified 1 period, not included
    """
}

test "an idle flow owes nothing, and is still told of unverified periods" {
  statement = three_periods().statement(8)
  expect statement.usage == Usage {} and statement.unverified == [11]
}

expect amount(Total { packets: 1, bytes: 20 }) == "20 bytes, 1 packet"
