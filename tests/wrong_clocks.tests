// What wrong clocks may do to a bill. Period 10 runs from 600 to 660, and drains at 666.

import delivered { Entry, Exit, Ledger, MeterId, Rejection, Report, Statement, Total, Usage }
import ./helpers { at, backbone, counted, ipv4_packet, minutes, with_headroom }

// Entry 1, exit 1 and their ledger, whose own clock is right.
type Link {
  entry: Entry = Entry.new(1, minutes(), flow_count: 8, now: at(590)),
  exit: Exit = Exit.new(1, minutes(), flow_count: 8, now: at(590)),
  ledger: Ledger = Ledger.new(minutes(), [:entry(1), :exit(1)], 10, max_wait: 30s),
  rejections: List<(Int, Rejection)> = [],
}

fn Link.admit(edit self, now: Moment) -> List<u8> {
  var frame = with_headroom(ipv4_packet(100))
  _ = @entry.admit(edit frame, 7, backbone(), now)
  frame
}

// Reads the last period that has drained by the meter's `clock`, and hands the report in at once.
fn Link.read(edit self, meter: MeterId, clock: Moment, second: Int) {
  period = minutes().last_drained(clock)
  report = match meter {
    :entry(_) => @entry.report(period, clock)
    :exit(_) => @exit.report(period, clock)
  }

  @ledger.submit(report, at(second)) catch reason { @rejections.push((second, reason)) }
}

// One meter's clock is ten minutes fast from 605 until 730, and it's always read second. Packets
// enter at these times, and those that are delivered take a second.
fn run_with_fast_clock(fast: MeterId, delivered: [Int], dropped: Int) -> Link {
  other: MeterId = if fast is :entry(_) { :exit(1) } else { :entry(1) }
  var link = Link {}, frame = List<u8>()
  for second in 600..=1400 {
    now = at(second)
    fast_clock = if 605 <= second < 730 { now + 600s } else { now }
    (entry_clock, exit_clock) = if fast is :entry(_) {
      (fast_clock, now)
    } else {
      (now, fast_clock)
    }

    if delivered.has(second) or second == dropped { frame = link.admit(entry_clock) }
    if delivered.has(second - 1) { _ = link.exit.deliver(frame, exit_clock) }
    if second >= 667 and second % 60 == 7 { link.read(other, now, second) }
    if second >= 667 and second % 60 == 8 { link.read(fast, fast_clock, second) }
    while link.ledger.close_next(now) is not none {}
  }

  link
}

fn packets(count: Int) -> Total { Total { packets: count, bytes: 100 * count } }

// Each run's first period, its last, and its reasons.
fn runs_of(statement: Statement) -> List<(Int, Int, Text)> {
  statement.unverified.map(run => {
    (Int(run.first_period), run.end_period - 1, run.doubts.map(doubt => "{doubt}").join("; "))
  })
}

test "what a fast exit reported ahead of time isn't billed when that period comes" {
  link = run_with_fast_clock(:exit(1), delivered: [610, 670], dropped: 1270)
  statement = link.ledger.cycle.statement(7)
  expect statement.usage == Usage { entered: packets(1), delivered: packets(0) }
  expect runs_of(statement) == [(10, 11, "exit 1 didn't report"), (12, 13, "exit 1 was reset")]
  expect link.rejections == [(668, :early), (728, :early)]
}

test "what a fast entry reported ahead of time hides no loss when that period comes" {
  link = run_with_fast_clock(:entry(1), delivered: [610, 670, 1270], dropped: 1280)
  statement = link.ledger.cycle.statement(7)
  expect statement.usage == Usage { entered: packets(2), delivered: packets(1) }
  expect runs_of(statement) == [(10, 11, "entry 1 didn't report"), (12, 13, "entry 1 was reset")]
}

fn Link.close_all(edit self, now: Moment) -> List<Int> {
  var periods = List<Int>()
  while @ledger.close_next(now) is some(closed) { periods.push(closed.period) }
  periods
}

test "a wild time closes no period later than the latest that was reported" {
  var link = Link {}
  wild = at(6_000_000)
  expect link.close_all(wild).size == 0

  link.read(:entry(1), at(787), 787)
  expect link.close_all(wild) == [10, 11, 12]
  expect link.ledger.cycle.statement(7).unverified_count() == 3

  reading = counted(1, 100)
  for meter in [MeterId.entry(1), :exit(1)] {
    link.ledger.submit(Report { meter, schedule: minutes(), period: 13, reading }, at(847))
  }

  expect link.ledger.close_next(at(847))?.is_settled() == true
  expect link.ledger.cycle.statement(7).usage.delivered == packets(1)
}

test "a packet that a wrong clock colored hides no loss once a restart puts the clock right" {
  var link = Link { entry: Entry.new(1, minutes(), flow_count: 8, now: at(10)) }
  frame = link.admit(at(70))  // It's really 656.
  link.entry = Entry.new(1, minutes(), flow_count: 8, now: at(657))
  _ = link.exit.deliver(frame, at(660))
  for second in [667, 727] {
    for meter in [MeterId.entry(1), :exit(1)] { link.read(meter, at(second), second) }
    if second == 667 { _ = link.admit(at(670)) }  // This one is dropped.
  }

  expect link.close_all(at(727)) == [10, 11]
  statement = link.ledger.cycle.statement(7)
  expect runs_of(statement) == [(10, 11, "entry 1 was reset")] and statement.usage == Usage {}
}
