import ../tests/helpers {
  at, counted, is_void, minutes, report_of, submit_on_time, unverified_periods,
}

fn new_ledger() -> Ledger {
  Ledger.new(minutes(), [:entry(1), :exit(1)], 0, max_wait: 100s)
}

fn Ledger.submit_both(edit self, period: Period) {
  submit_on_time(edit self, :exit(1), period)
  submit_on_time(edit self, :entry(1), period)
}

fn billed(cycle: Cycle) -> i128 { cycle.statement(7).usage.delivered.bytes }

test "a period closes as soon as it has drained and all its reports are in" {
  var ledger = new_ledger()
  ledger.submit_both(0)
  expect ledger.close_next(at(66) - 1us) is none
  expect ledger.close_next(at(66))?.is_settled() == true
  expect ledger.close_next(at(66)) is none
  expect billed(ledger.cycle) == 100 and ledger.open.is_empty()
}

test "a missing report holds up later periods only until the wait is over" {
  var ledger = new_ledger()
  ledger.submit_both(1)
  submit_on_time(edit ledger, :entry(1), 0)
  expect ledger.close_next(at(166) - 1us) is none
  closed = ledger.close_next(at(166))
  expect closed?.period == 0 and is_void(closed, [:missing(:exit(1))])
  expect ledger.close_next(at(166))?.period == 1
  expect billed(ledger.cycle) == 100 and unverified_periods(ledger.cycle.statement(7)) == [0]
}

test "a period that nobody reported is unverified, and not taken for an idle one" {
  var ledger = new_ledger()
  expect ledger.close_next(at(166)) is none
  submit_on_time(edit ledger, :exit(1), 1)
  expect is_void(ledger.close_next(at(166)), [:missing(:entry(1)), :missing(:exit(1))])
}

test "a period with no meters enrolled is settled as idle, after the wait and a later report" {
  var ledger = Ledger.new(minutes(), [], 0, max_wait: 100s)
  expect ledger.close_next(at(166)) is none
  ledger.enroll(:exit(1), from: 1)
  submit_on_time(edit ledger, :exit(1), 1)
  expect ledger.close_next(at(166) - 1us) is none
  expect ledger.close_next(at(166)) is some(closed)
    and closed.is_settled()
    and closed.flows.is_empty()
}

test "reports that are sent again aren't billed again, in this cycle or the next" {
  var ledger = new_ledger()
  for period in [0, 1, 0] { ledger.submit_both(period) }
  _ = ledger.close_next(at(126))
  expect billed(ledger.end_cycle()) == 100

  expect ledger.submit_both(0) fails :period_closed
  ledger.submit_both(1)
  _ = ledger.close_next(at(126))
  expect billed(ledger.end_cycle()) == 100
}

test "reports and conflicts that are waiting when a cycle ends are kept for the next" {
  var ledger = new_ledger()
  for period in 0..3 { ledger.submit_both(period) }
  submit_on_time(edit ledger, :exit(1), 2, counted(1, 99))
  _ = ledger.close_next(at(186))
  expect billed(ledger.end_cycle()) == 100

  expect ledger.close_next(at(186))?.is_settled() == true
  expect is_void(ledger.close_next(at(186)), [:conflicting(:exit(1))])
  expect billed(ledger.cycle) == 100 and unverified_periods(ledger.cycle.statement(7)) == [2]
}

test "one exit can take over from another" {
  var ledger = new_ledger()
  ledger.retire(:exit(1), from: 1)
  ledger.enroll(:exit(2), from: 1)
  expect submit_on_time(edit ledger, :exit(2), 0) fails :not_enrolled
  expect submit_on_time(edit ledger, :exit(1), 1) fails :not_enrolled

  ledger.submit_both(0)
  submit_on_time(edit ledger, :entry(1), 1)
  submit_on_time(edit ledger, :exit(2), 1)
  while ledger.close_next(at(126)) is not none {}
  expect billed(ledger.cycle) == 200
}

test "a meter that's retired after it reported still counts" {
  var ledger = new_ledger()
  ledger.submit_both(0)
  ledger.retire(:exit(1), from: 0)
  _ = ledger.close_next(at(66))
  expect billed(ledger.cycle) == 100
}

test "a meter on another schedule is rejected" {
  var ledger = new_ledger()
  foreign = Report { ..report_of(:exit(1), 0), schedule: Schedule.new(60s, 4s, 1s) }
  expect ledger.submit(foreign, at(66)) fails :wrong_schedule
}

test "a report is early until its period has drained by its arrival plus the skew" {
  var ledger = new_ledger()
  expect ledger.submit(report_of(:exit(1), 10), at(665) - 1us) fails :early
  expect ledger.open.is_empty()
  expect ledger.submit(report_of(:exit(1), 10), at(665)) succeeds
  expect "{Rejection.early}" == "the report came before its period had drained"
}

test "every other reason comes before being early" {
  var ledger = Ledger.new(minutes(), [:entry(1), :exit(1)], 10, max_wait: 30s)
  foreign = Report { ..report_of(:exit(1), 10), schedule: Schedule.new(60s, 4s, 1s) }
  expect ledger.submit(foreign, at(600)) fails :wrong_schedule
  expect ledger.submit(report_of(:exit(1), 9), at(600)) fails :period_closed
  expect ledger.submit(report_of(:exit(2), 10), at(600)) fails :not_enrolled
}

test "an early report doesn't conflict with the true one" {
  var ledger = new_ledger()
  ledger.submit_both(0)
  expect ledger.submit(report_of(:exit(1), 0, :reset), at(30)) fails :early
  expect ledger.close_next(at(66))?.is_settled() == true
}
