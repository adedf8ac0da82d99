// What wrong clocks may do to a bill. Period 10 runs from 600 to 660, and drains at 666.

import delivered { MeterId, Rejection, Statement, Total, Usage }
import ./helpers { at, runs_of, send, submit_on_time, usage_of_packets }
import ./link { Link, new_entry }

// Flow 7's statement, and the second at which each rejected report arrived.
type Outcome { statement: Statement, rejections: List<(Int, Rejection)> }

// One meter's clock is ten minutes fast from 605 until 730, and it's always read second. Packets
// enter at these times, and those that are delivered take a second.
fn run_with_fast_clock(fast: MeterId, delivered: [Int], dropped: Int) -> Outcome {
  other: MeterId = if fast is :entry(_) { :exit(1) } else { :entry(1) }
  var link = Link {}, frame = List<u8>(), rejections = List<(Int, Rejection)>()
  for second in 600..=1400 {
    now = at(second)
    fast_clock = if 605 <= second < 730 { now + 600s } else { now }
    (entry_clock, exit_clock) = if fast is :entry(_) {
      (fast_clock, now)
    } else {
      (now, fast_clock)
    }

    if delivered.has(second) or second == dropped { frame = send(edit link.entry, entry_clock) }
    if delivered.has(second - 1) { _ = link.exit.deliver(frame, exit_clock) }
    if second >= 667 and second % 60 == 7 { link.read(other, clock: now, now: now) }
    if second >= 667 and second % 60 == 8 {
      link.read(fast, clock: fast_clock, now: now) catch Rejection(reason) {
        rejections.push((second, reason))
      }
    }

    _ = link.close_all(now)
  }

  Outcome { statement: link.ledger.cycle.statement(7), rejections }
}

test "what a fast exit reported ahead of time isn't billed when that period comes" {
  outcome = run_with_fast_clock(:exit(1), delivered: [610, 670], dropped: 1270)
  statement = outcome.statement
  expect statement.usage == usage_of_packets(entered: 1, delivered: 0)
  expect runs_of(statement) == [(10, 11, "exit 1 didn't report"), (12, 13, "exit 1 was reset")]
  expect outcome.rejections == [(668, :early), (728, :early)]
}

test "what a fast entry reported ahead of time hides no loss when that period comes" {
  outcome = run_with_fast_clock(:entry(1), delivered: [610, 670, 1270], dropped: 1280)
  statement = outcome.statement
  expect statement.usage == usage_of_packets(entered: 2, delivered: 1)
  expect runs_of(statement) == [(10, 11, "entry 1 didn't report"), (12, 13, "entry 1 was reset")]
}

test "a wild time closes no period later than the latest that was reported" {
  var link = Link {}
  wild = at(6_000_000)
  expect link.close_all(wild).size == 0

  link.read(:entry(1), clock: at(787), now: at(787))
  expect link.close_all(wild) == [10, 11, 12]
  expect link.ledger.cycle.statement(7).unverified_count() == 3

  for meter in [MeterId.entry(1), :exit(1)] { submit_on_time(edit link.ledger, meter, 13) }
  expect link.ledger.close_next(at(847))?.is_settled() == true
  expect link.ledger.cycle.statement(7).usage.delivered == Total { packets: 1, bytes: 100 }
}

test "a packet that a wrong clock colored hides no loss once a restart puts the clock right" {
  var link = Link { entry: new_entry(at(10)) }
  frame = send(edit link.entry, at(70))  // It's really 656.
  link.entry = new_entry(at(657))
  _ = link.exit.deliver(frame, at(660))
  link.read_both(at(667))
  _ = send(edit link.entry, at(670))  // This one is dropped.
  link.read_both(at(727))

  expect link.close_all(at(727)) == [10, 11]
  statement = link.ledger.cycle.statement(7)
  expect runs_of(statement) == [(10, 11, "entry 1 was reset")] and statement.usage == Usage {}
}
