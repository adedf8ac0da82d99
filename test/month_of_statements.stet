// All of a month's statements take a few seconds, with 1,000 meters that each lose one report in
// 1,000, and even if some that nobody uses are dead.

import delivered { Cycle, Ledger, MeterId, Report, Schedule }
import random
import tasks

const pair_count = 500
const period_count = 43_200

// It takes about 1 s when it's optimized, but a script isn't, and may run on a slow machine.
const max_cpu_time = 30s

// `missed` has the periods that each pair of an entry and an exit lost a report for.
type Month { cycle: Cycle, missed: List<Set<Int>> }

fn main() {
  expect_statements(flow_count: 200_000, live_count: 500)
  expect_statements(flow_count: 50_000, live_count: 480)
}

fn expect_statements(flow_count: Size, live_count: Size) {
  month = run_month(flow_count, live_count)
  began = Clock.monotonic()
  tasks.isolated(limits: tasks.Limits { cpu: :total(max_cpu_time) }, () => {
    for flow in 0..flow_count {
      if month.cycle.statement(flow).unverified_count() != month.missed[flow % live_count].size {
        panic("flow {flow} has the wrong unverified periods")
      }
    }
  })

  Console.print("{flow_count} statements took {Clock.monotonic() - began}")
}

// The flows are spread over the first `live_count` pairs. The other exits never report.
fn run_month(flow_count: Size, live_count: Size) -> Month {
  schedule = Schedule.new(60s, max_delay: 5s, max_skew: 1s)
  pairs = List.filled_by(pair_count, number => [MeterId.entry(number), :exit(number)].list())
  var ledger = Ledger.new(schedule, pairs.flat_map(pair => pair), 10, max_wait: 30s)
  for flow in 0..flow_count { ledger.set_route(flow, pairs[flow % live_count], from: 9) }

  var rng = random.new(1), missed = List.filled(pair_count, Set<Int>())
  for period in 10..10 + period_count {
    now = schedule.drained_at(period)
    for number, pair in pairs {
      for meter in pair {
        if (meter is :exit(_) and number >= live_count) or rng.below(1000) == 0 {
          missed[number].add(period)
        } else {
          ledger.submit(Report { meter, schedule, period, reading: :counted(Map()) }, now)
        }
      }
    }

    _ = ledger.close_next(now + 30s) else panic("the wait is over")
  }

  Month { cycle: ledger.end_cycle(), missed }
}
