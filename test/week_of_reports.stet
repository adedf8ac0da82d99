// Replaying a week of 1,000 meters' reports takes a few seconds, whether the ledger is asked to
// close periods after each report or once a period.

import delivered { Ledger, MeterId, Report, Schedule }
import tasks

const period_count = 10_080

// It takes about 1 s when it's optimized, but a script isn't, and may run on a slow machine.
const max_cpu_time = 30s

fn main() {
  for reports_per_try in [1000, 1] {
    began = Clock.monotonic()
    limits = tasks.Limits { cpu: :total(max_cpu_time) }
    settled = tasks.isolated(limits: limits, () => replay(reports_per_try))
    Console.print("trying every {reports_per_try} took {Clock.monotonic() - began}")
    if settled != period_count { panic("not every period settled") }
  }
}

// Returns how many periods settled.
fn replay(reports_per_try: Int) -> Int {
  schedule = Schedule.new(60s, max_delay: 5s, max_skew: 1s)
  meters = List.filled_by(500, number => MeterId.entry(number))
    + List.filled_by(500, number => MeterId.exit(number))

  var ledger = Ledger.new(schedule, meters, 10, max_wait: 30s), settled = 0
  for period in 10..10 + period_count {
    now = schedule.drained_at(period) + 1s
    for i, meter in meters {
      ledger.submit(Report { meter, schedule, period, reading: :counted(Map()) }, now)
      if (i + 1) % reports_per_try != 0 { continue }
      while ledger.close_next(now) is some(closed) {
        if closed.is_settled() { settled += 1 }
      }
    }
  }

  settled
}
