// Exit 1 stays silent for 1,000 periods, and that mustn't cost memory for each flow in each period.

import delivered { Flow, Ledger, MeterId, Reading, Report, Schedule, Tally }
import runtime
import tasks

const first_route: List<MeterId> = [:entry(1), :exit(1)]
const second_route: List<MeterId> = [:entry(2), :exit(2)]
const max_growth = 10_000_000

fn main() {
  schedule = Schedule.new(60s, max_delay: 5s, max_skew: 1s)
  var ledger = Ledger.new(schedule, first_route + second_route, 10, max_wait: 0s)
  ledger.set_route(7, first_route, from: 9)
  ledger.set_route(8, second_route, from: 9)
  for flow in 100..100_100 { ledger.set_route(flow, first_route, from: 9) }
  for flow in 100_100..200_100 { ledger.set_route(flow, second_route, from: 9) }

  // All but flows 7, 8 and 9 are idle.
  run(edit ledger, [uniform_reading([7, 9], 3), uniform_reading([8], 3), uniform_reading([8], 2)])
  expect_runs(ledger, 100, [(1000, "exit 1 didn't report")])
  expect_runs(ledger, 1_048_575, [(1000, "exit 1 didn't report")])
  expect_runs(ledger, 100_100, [])
  if ledger.cycle.statement(8).usage.delivered.bytes != 200_000 { panic("flow 8's bill is wrong") }

  // Now 2,000 flows stray to entry 1, and 2,000 have counts that loss can't explain, every period.
  first_cycle = ledger.end_cycle()
  strays = List<Flow>.filled_by(2000, i => 100_100 + i)
  odd = List<Flow>.filled_by(2000, i => 150_000 + i)
  run(edit ledger, [uniform_reading(strays, 3), uniform_reading([], 0), uniform_reading(odd, 2)])
  expect_runs(ledger, 100_100, [(1000, "exit 1 didn't report")])
  expect_runs(ledger, 150_000, [(1000, "loss can't explain the counts for flow 150000")])

  // The first cycle is kept until here, or the second could grow unseen in the memory that it
  // frees.
  if first_cycle.statement(100).unverified_count() != 1000 { panic("the first cycle changed") }
}

// Entry 1, entry 2 and exit 2 give these readings for each period.
fn run(edit ledger: Ledger, readings: [Reading; 3]) {
  schedule = ledger.cycle.schedule
  var after_first = 0
  for count in 0..1000 {
    period = ledger.cycle.end_period
    now = schedule.drained_at(period)
    for i, meter in [MeterId.entry(1), :entry(2), :exit(2)] {
      ledger.submit(Report { meter, schedule, period, reading: readings[i] }, now)
    }

    _ = ledger.close_next(now) else panic("the wait is over")
    if count == 0 { after_first = resident_bytes() }
  }

  growth = resident_bytes() - after_first
  Console.print("grew by {growth} bytes, from {after_first}")
  if growth > max_growth { panic("the ledger grew too much") }
}

// A reading in which each of these flows has `count` packets of 100 bytes.
fn uniform_reading(flows: [Flow], count: u64) -> Reading {
  :counted(Map.of(flows, flow => (flow, Tally { packets: count, bytes: 100 * count })))
}

// Each run is its length and its one reason.
fn expect_runs(ledger: Ledger, flow: Flow, expected: [(Int, Text)]) {
  runs = ledger.cycle.statement(flow).unverified.map(run => {
    (run.end_period - run.first_period, run.doubts.map(doubt => "{doubt}").join("; "))
  })

  if runs != expected { panic("flow {flow} has the wrong unverified periods") }
}

fn resident_bytes() -> Int {
  _ = tasks.sleep(50ms)  // The runtime only samples it now and then.
  runtime.read(:resident) else panic("the runtime doesn't know its memory")
}
