// Compares which flows settle, and with what figures or reasons, with a slow model that keeps every
// report and every flow's route in every period. A second ledger gets the same reports, and no
// routes.

import delivered { ClosedPeriod, Cycle, Doubt, Flow, Ledger, MeterId, Reading, Tally, Usage }
import random
import ./helpers { minutes, submit_on_time }

const period_count = 16
const flows: List<Flow> = [0, 1, 2, 1_048_575]

// In the order of their reasons. Exit 3 is never enrolled.
const meters: List<MeterId> = [:entry(1), :entry(2), :exit(1), :exit(2), :exit(3)]
const enrolled: List<MeterId> = [:exit(2), :entry(2), :exit(1), :entry(1)]

type Model {
  // A flow and period that aren't here have no route.
  routes: Map<(Flow, Int), List<MeterId>> = Map(),
  readings: Map<(MeterId, Int), List<Reading>> = Map(),
  first_open: Int = 0,
}

fn Model.set_route(edit self, flow: Flow, route: List<MeterId>?, from: Int) {
  for period in max(from, @first_open)..period_count {
    key = (flow, period)
    if route is not some(given) {
      @routes.swap_remove(key)
    } else if period > from {
      @routes[key] = given
    } else if @routes.has(key) {
      @routes[key] += given
    }
  }
}

fn Model.sent(self, meter: MeterId, period: Int) -> List<Reading> {
  @readings.get((meter, period)) else []
}

fn tally_of(reading: Reading, flow: Flow) -> Tally {
  :counted(tallies) = reading else return Tally {}
  tallies.get(flow) else Tally {}
}

fn Model.strays(self, flow: Flow, period: Int) -> Bool {
  route = @routes.get((flow, period)) else return false
  meters.any(meter => {
    not route.has(meter) and @sent(meter, period).any(sent => tally_of(sent, flow) != Tally {})
  })
}

fn Model.meter_doubts(self, usable: [MeterId], period: Int) -> List<Doubt> {
  var doubts = List<Doubt>()
  for meter in meters.filter(meter => usable.has(meter) and enrolled.has(meter)) {
    sent = @sent(meter, period)
    if sent.is_empty() { doubts.push(:missing(meter)) }
    if sent.first() is some(:reset) { doubts.push(:reset(meter)) }
    if sent.any(reading => reading != sent[0]) { doubts.push(:conflicting(meter)) }
  }

  doubts
}

fn Model.sums(self, flow: Flow, period: Int) -> Usage {
  var usage = Usage {}
  for meter in meters {
    tally = tally_of(@sent(meter, period).first() else continue, flow)
    edit total = if meter is :entry(_) { usage.entered } else { usage.delivered }
    total.packets += tally.packets
    total.bytes += tally.bytes
  }

  usage
}

fn Model.doubts(self, flow: Flow, period: Int) -> List<Doubt> {
  usable = if @strays(flow, period) { meters } else { @routes.get((flow, period)) else meters }
  doubts = @meter_doubts(usable, period)
  sums = @sums(flow, period)

  // Every packet here has 100 bytes.
  if doubts.is_empty() and sums.delivered.packets > sums.entered.packets {
    return [:inconsistent(flow)]
  }

  doubts
}

fn Model.expect_period(self, closed: ClosedPeriod) {
  period = closed.period
  var all_doubts = @meter_doubts(meters, period)
  for flow in flows {
    doubts = @doubts(flow, period)
    is_billed = doubts.is_empty() and @sums(flow, period) != Usage {}
    expect closed.doubts_about(flow) == doubts
    expect closed.flows.get(flow) == if is_billed { @sums(flow, period) } else { none }
    if doubts is [:inconsistent(_)] { all_doubts += doubts }
  }

  expect closed.doubts() == all_doubts and closed.is_settled() == all_doubts.is_empty()
  expect closed.strayed() == flows.filter(flow => @strays(flow, period))
}

fn Model.expect_statement(self, cycle: Cycle, flow: Flow) {
  var runs = List<(Int, Int, List<Doubt>)>(), settled = List<Usage>()
  for period in cycle.first_period..cycle.end_period {
    doubts = @doubts(flow, period)
    if doubts.is_empty() {
      settled.push(@sums(flow, period))
    } else if edit runs.last() is some(run) and run.1 == period and run.2 == doubts {
      run.1 += 1
    } else {
      runs.push((period, period + 1, doubts))
    }
  }

  statement = cycle.statement(flow)
  expect statement.unverified.map(run => (Int(run.first_period), Int(run.end_period), run.doubts))
    == runs
  expect statement.usage.entered.bytes == settled.sum(usage => usage.entered.bytes)
  expect statement.usage.delivered.bytes == settled.sum(usage => usage.delivered.bytes)
}

type World { rng: random.Rng, model: Model = Model {}, ledger: Ledger, unrouted: Ledger }

// The call may name a closed period, and the route may have repeats or be refused.
fn World.change_a_route(edit self) {
  flow = flows[@rng.below(flows.size)]
  from = @model.first_open + @rng.between(-3, 3)
  route = List.filled_by(@rng.between(1, 4), _ => meters[@rng.below(meters.size)])
  if @rng.chance(0.1) {
    @ledger.remove_route(flow, from)
    @model.set_route(flow, none, from)
  } else if route.all(meter => meter is :entry(_)) or route.all(meter => meter is :exit(_)) {
    expect @ledger.set_route(flow, route, from) fails _
  } else {
    @ledger.set_route(flow, route, from)
    @model.set_route(flow, route, from)
  }
}

fn World.report(edit self, meter: MeterId, period: Int) {
  var tallies = Map<Flow, Tally>()
  for flow in flows.reversed() {
    is_on_route = @model.routes.get((flow, period))?.has(meter) else true
    packets = u64(@rng.below(if meter is :entry(_) { 6 } else { 3 }))
    if @rng.chance(if is_on_route { 0.8 } else { 0.15 }) {
      tallies[flow] = Tally { packets, bytes: 100 * packets }
    }
  }

  reading: Reading = if @rng.chance(0.08) { :reset } else { :counted(tallies) }
  for _ in 0..@rng.between(1, 2) {
    submit_on_time(edit @ledger, meter, period, reading)
    submit_on_time(edit @unrouted, meter, period, reading)
    @model.readings.get_or_insert((meter, period), []).push(reading)
  }
}

fn World.close(edit self) -> ClosedPeriod {
  now = minutes().drained_at(@model.first_open)
  closed = @ledger.close_next(now) else panic("the wait is over")
  unrouted = @unrouted.close_next(now) else panic("the wait is over")
  @model.first_open += 1

  // Routes make no difference to a flow that settles without them.
  for flow in flows.filter(flow => unrouted.doubts_about(flow).is_empty()) {
    expect closed.doubts_about(flow).is_empty()
      and closed.flows.get(flow) == unrouted.flows.get(flow)
  }

  closed
}

test "closed periods and statements agree with a slow model" (seed: u64) {
  ledger = Ledger.new(minutes(), enrolled, 0, max_wait: 0s)
  var world = World { rng: random.new(seed), ledger, unrouted: ledger }
  var periods = List<ClosedPeriod>(), cycles = List<Cycle>()
  for period in 0..period_count {
    is_silent = world.rng.chance(0.05)
    for meter in enrolled {
      if world.rng.chance(0.5) { world.change_a_route() }
      if is_silent { continue }
      count = if world.rng.chance(0.85) { 1 } else { world.rng.below(4) }
      for _ in 0..count { world.report(meter, period) }
    }

    if world.rng.chance(0.15) { cycles.push(world.ledger.end_cycle()) }

    // A period that nobody reported stays open until a later one is reported.
    if meters.all(meter => world.model.sent(meter, period).is_empty()) {
      expect world.ledger.close_next(minutes().drained_at(period)) is none
    } else {
      while world.model.first_open <= period { periods.push(world.close()) }
    }
  }

  // They're checked last, since no later call may change them.
  for closed in periods { world.model.expect_period(closed) }
  for cycle in cycles + [world.ledger.cycle] {
    for flow in flows { world.model.expect_statement(cycle, flow) }
  }
}
