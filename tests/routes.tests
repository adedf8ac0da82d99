// Three flows over two entries and two exits, from period 10 on. Flow 7's route is entry 1 and exit
// 1, and flow 8's is entry 2 and exit 2. Flow 9 has no route, and travels as flow 7 does.

import delivered { ClosedPeriod, Flow, Ledger, MeterId, Reading, Tally, Total }
import ./helpers { minutes, submit_on_time, unverified_periods, words }

const first_route: List<MeterId> = [:entry(1), :exit(1)]
const second_route: List<MeterId> = [:entry(2), :exit(2)]

type Readings = Map<MeterId, Reading>

fn new_ledger() -> Ledger {
  var ledger = Ledger.new(minutes(), first_route + second_route, 10, max_wait: 30s)
  ledger.set_route(7, first_route, from: 9)
  ledger.set_route(8, second_route, from: 9)
  ledger
}

// So many packets of 100 bytes for each flow.
fn reading_of(counts: [(Flow, u64)]) -> Reading {
  :counted(Map.of(counts, ((flow, count)) => (flow, Tally { packets: count, bytes: 100 * count })))
}

// Each flow sends three packets, and two are delivered.
fn usual() -> Readings {
  Readings.of_pairs([
    (:entry(1), reading_of([(7, 3), (9, 3)])),
    (:entry(2), reading_of([(8, 3)])),
    (:exit(1), reading_of([(7, 2), (9, 2)])),
    (:exit(2), reading_of([(8, 2)])),
  ])
}

fn but(take readings: Readings, meter: MeterId, reading: Reading?) -> Readings {
  if reading is some(other) { readings[meter] = other } else { readings.swap_remove(meter) }
  readings
}

// It only waits if a report is missing.
fn close(edit ledger: Ledger, readings: Readings) -> ClosedPeriod {
  period = ledger.cycle.end_period
  for meter, reading in readings { submit_on_time(edit ledger, meter, period, reading) }
  wait = if readings.size < 4 { 30s } else { 0s }
  ledger.close_next(minutes().drained_at(period) + wait) else panic("still open")
}

fn billed(ledger: Ledger, flow: Flow) -> i128 { ledger.cycle.statement(flow).usage.delivered.bytes }

fn unverified(ledger: Ledger, flow: Flow) -> List<Int> {
  unverified_periods(ledger.cycle.statement(flow))
}

// The closed period and the flow's statement both give just these reasons, and no figures.
fn expect_unverified(ledger: Ledger, closed: ClosedPeriod, flow: Flow, reasons: Str) {
  expect words(closed.doubts_about(flow)) == reasons and not closed.flows.has(flow)
  run = ledger.cycle.statement(flow).unverified.last() else panic("none is listed")
  expect run.end_period == closed.period + 1 and words(run.doubts) == reasons
}

test "a reset meter voids only the flows that may use it, even idle ones" {
  var ledger = new_ledger()
  ledger.set_route(21, second_route, from: 9)
  ledger.set_route(22, first_route, from: 9)
  closed = close(edit ledger, but(usual(), :exit(2), :reset))

  expect closed.flows.keys() == [7] and closed.doubts_about(7).is_empty()
  expect closed.flows[7].entered == Total { packets: 3, bytes: 300 }
  expect closed.flows[7].delivered == Total { packets: 2, bytes: 200 }
  expect closed.flows[7].lost() == Total { packets: 1, bytes: 100 }
  for flow in [8, 9, 20, 21] {
    expect_unverified(ledger, closed, flow, "exit 2 was reset")
    expect billed(ledger, flow) == 0
  }

  expect closed.doubts_about(22).is_empty() and unverified(ledger, 22).is_empty()
  expect not closed.is_settled() and words(closed.doubts()) == "exit 2 was reset"
}

test "a flow may use both routes in the period that its route changes" {
  is_taken_away = each(false, true)
  var ledger = new_ledger()
  ledger.set_route(7, [:entry(1), :exit(2)], from: 11)
  if is_taken_away { ledger.remove_route(7, from: 12) }
  moved = but(but(usual(), :exit(1), none), :exit(2), reading_of([(7, 2), (8, 2)]))

  _ = close(edit ledger, usual())
  closed = close(edit ledger, moved)
  expect_unverified(ledger, closed, 7, "exit 1 didn't report")
  _ = close(edit ledger, moved)
  expect unverified(ledger, 7) == if is_taken_away { [11, 12].list() } else { [11].list() }
  expect billed(ledger, 7) == if is_taken_away { 200 } else { 400 }
  expect billed(ledger, 8) == 600
}

fn one_stray() -> Readings {
  but(but(usual(), :exit(1), reading_of([(7, 1), (9, 2)])), :exit(2), reading_of([(7, 1), (8, 2)]))
}

test "a flow that strays still settles if no meter is bad" {
  var ledger = new_ledger()
  closed = close(edit ledger, one_stray())
  expect closed.is_settled() and closed.strayed() == [7] and billed(ledger, 7) == 200
}

test "a flow that strays has no route for that period alone" {
  var ledger = new_ledger()
  closed = close(edit ledger, but(one_stray(), :entry(2), :reset))
  for flow in [7, 8, 9] { expect_unverified(ledger, closed, flow, "entry 2 was reset") }
  expect close(edit ledger, but(usual(), :entry(2), :reset)).strayed().is_empty()
  expect unverified(ledger, 7) == [10] and billed(ledger, 7) == 200
}

test "reports that differ don't void a flow that neither shows" {
  var ledger = new_ledger()
  submit_on_time(edit ledger, :exit(2), 10, reading_of([(8, 1)]))
  closed = close(edit ledger, usual())
  expect closed.flows.keys() == [7] and closed.strayed().is_empty() and billed(ledger, 7) == 200
}

test "a flow strays if any of the reports that differ shows it" {
  var ledger = new_ledger()
  var readings = [reading_of([(8, 2)]), reading_of([(8, 1)])].list()
  readings.insert(each(0, 1, 2), reading_of([(7, 1), (8, 2)]))
  for reading in readings { submit_on_time(edit ledger, :exit(2), 10, reading) }
  closed = close(edit ledger, but(usual(), :exit(2), none))
  expect closed.strayed() == [7]
  expect_unverified(ledger, closed, 7, "exit 2 sent reports that differ")
}

test "counts that loss can't explain void only their flow, and only if no meter already does" {
  too_many = but(usual(), :exit(1), reading_of([(7, 2), (9, 4)]))
  var ledger = new_ledger()
  var closed = close(edit ledger, too_many)
  expect closed.flows.keys().sorted() == [7, 8]
  expect_unverified(ledger, closed, 9, "loss can't explain the counts for flow 9")

  closed = close(edit ledger, but(too_many, :exit(2), :reset))
  expect closed.flows.keys() == [7] and words(closed.doubts()) == "exit 2 was reset"
  for flow in [8, 9] { expect_unverified(ledger, closed, flow, "exit 2 was reset") }
}

test "a statement gives its own flow's runs, whatever route is given afterward" {
  var ledger = new_ledger()
  silent = but(usual(), :exit(1), none)
  periods = [silent, silent, but(silent, :entry(1), :reset), usual(), silent].map(
    readings => close(edit ledger, readings)
  )
  if each(false, true) { ledger.set_route(7, second_route, from: 9) }
  expect words(periods[4].doubts_about(7)) == "exit 1 didn't report"

  cycle = ledger.end_cycle()
  expect "{cycle.statement(7)}" == """
    Flow 7, 1970-01-01T00:10:00.000Z to 1970-01-01T00:15:00.000Z
      entered    300 bytes, 3 packets
      lost       100 bytes, 1 packet
      delivered  200 bytes, 2 packets
      unverified 4 periods, not included
        1970-01-01T00:10:00.000Z to 1970-01-01T00:12:00.000Z: exit 1 didn't report
        1970-01-01T00:12:00.000Z to 1970-01-01T00:13:00.000Z: entry 1 was reset; exit 1 didn't report
        1970-01-01T00:14:00.000Z to 1970-01-01T00:15:00.000Z: exit 1 didn't report
    """
  expect "{cycle.statement(8)}" == """
    Flow 8, 1970-01-01T00:10:00.000Z to 1970-01-01T00:15:00.000Z
      entered    1500 bytes, 15 packets
      lost       500 bytes, 5 packets
      delivered  1000 bytes, 10 packets
      unverified 0 periods, not included
    """
  expect unverified(ledger, 7).is_empty() and unverified(ledger, 8).is_empty()
}

test "a route needs an entry and an exit, and enrolls neither" {
  var ledger = new_ledger()
  expect ledger.set_route(9, [:entry(1)], from: 9) fails :no_exit
  expect ledger.set_route(9, [:exit(1)], from: 9) fails :no_entry
  expect ledger.set_route(9, [], from: 9) fails :no_entry
  ledger.set_route(9, [:entry(1), :exit(1), :exit(3)], from: 10)
  expect submit_on_time(edit ledger, :exit(3), 10, :reset) fails :not_enrolled

  closed = close(edit ledger, but(usual(), :exit(2), :reset))
  expect_unverified(ledger, closed, 9, "exit 2 was reset")
  _ = close(edit ledger, but(usual(), :exit(2), :reset))
  expect unverified(ledger, 9) == [10] and billed(ledger, 9) == 200
}
