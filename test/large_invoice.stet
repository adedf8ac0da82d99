// An invoice of 300,000 shuffled statements takes a few seconds at most, whether they're for many
// flows or for one.

import delivered { Flow, Invoice, Ledger, MeterId, Report, Schedule, Statement, Tally, Total }
import random
import tasks

const meters: List<MeterId> = [:entry(1), :exit(1)]
const max_cpu_time = 3s

fn main() {
  expect_invoice(flow_count: 100_000, cycle_count: 3)
  expect_invoice(flow_count: 1, cycle_count: 300_000)
}

fn expect_invoice(flow_count: Size, cycle_count: Size) {
  statements = shuffled_statements(flow_count, cycle_count)
  began = Clock.monotonic()
  limits = tasks.Limits { cpu: :total(max_cpu_time) }
  invoice = tasks.isolated(limits: limits, () => Invoice.new(statements))
  Console.print("{flow_count} flows in {cycle_count} cycles took {Clock.monotonic() - began}")

  if invoice.lines.size != flow_count { panic("there isn't a line for each flow") }
  for flow, line in invoice.lines {
    if line.flow != flow or line.usage.delivered.bytes != 1000 * cycle_count {
      panic("flow {flow}'s line is wrong")
    }
  }

  packets = flow_count * cycle_count
  if invoice.total.delivered != Total { packets, bytes: 1000 * packets } { panic("wrong total") }
  if invoice.total.lost() != Total {} { panic("nothing was lost") }
}

// Each flow has one packet of 1,000 bytes delivered in each cycle.
fn shuffled_statements(flow_count: Size, cycle_count: Size) -> List<Statement> {
  schedule = Schedule.new(60s, max_delay: 5s, max_skew: 1s)
  flows = List<Flow>.filled_by(flow_count, flow => flow)
  tallies = Map.of(flows, flow => (flow, Tally { packets: 1, bytes: 1000 }))

  var ledger = Ledger.new(schedule, meters, 0, max_wait: 0s), statements = List<Statement>()
  for period in 0..cycle_count {
    now = schedule.drained_at(period)
    for meter in meters {
      ledger.submit(Report { meter, schedule, period, reading: :counted(tallies) }, now)
    }

    _ = ledger.close_next(now) else panic("both reports are in")
    cycle = ledger.end_cycle()
    for flow in flows { statements.push(cycle.statement(flow)) }
  }

  var rng = random.new(1)
  rng.shuffle(edit statements)
  statements
}
