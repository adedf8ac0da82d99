// Runs the package in a simulated network that knows the fate of every packet, and compares the
// ledger with that. Periods are only microseconds long, so that packets often land on their edges.

import delivered {
  ClosedPeriod, Cycle, Entry, Exit, Flow, Ledger, MeterId, Report, Schedule, Total, Usage,
}
import random
import ./helpers { backbone, detoured, ipv4_packet, ipv6_packet, unverified_periods, with_headroom }

const router_count = 3
const flow_count = 4
const period_count = 30

// These are all in ticks of one microsecond.
type Ticks = Int where 0 <= it <= 6
data Timing { max_delay: Ticks, max_skew: Ticks, slack: Ticks }

fn Timing.period_length(self) -> Int { @max_delay + 2 * @max_skew + 1 + @slack }

fn moment(tick: Int) -> Moment { Moment.epoch() + tick * 1us }

// What goes wrong with the routers.
type Fault = resets | wrong_clocks

data Router {
  entry: Entry,
  exit: Exit,
  clock: Int = 0,
  // How far its meters' time is from `clock`, until the tick at which that's put right.
  error: Int = 0,
  corrected_at: Int = 0,
  next_to_read: Int = 0,
  // The last period that was read by a wrong clock.
  misread: Int? = none,
}

fn Router.now(self) -> Moment { moment(@clock + @error) }

fn Router.restart(edit self, number: Int, schedule: Schedule) {
  @entry = Entry.new(number, schedule, flow_count, @now())
  @exit = Exit.new(number, schedule, flow_count, @now())
}

data Trip {
  arrives: Int,
  entry: Int,
  router: Int,
  frame: List<u8>,
  packet: List<u8>,
  flow: Flow,
  period: Int,
  // Whether a wrong clock chose its color.
  is_stray: Bool,
}

// A flow keeps to one entry and one exit, from some time in this period until its next route.
data Route { from: Int, entry: Int, exit: Int }

type Network {
  timing: Timing,
  schedule: Schedule,
  // How much longer than the stated bound a packet may really take.
  excess_delay: Int,
  fault: Fault,
  rng: random.Rng,
  routers: List<Router>,
  ledger: Ledger,
  // Each flow's routes so far. A flow that has none sends each packet its own way.
  routes: Map<Flow, List<Route>> = Map(),
  tick: Int = 0,
  trips: List<Trip> = [],
  mail: List<(Int, Report)> = [],
  outcomes: List<ClosedPeriod> = [],
  cycles: List<Cycle> = [],
  // What really happened in each period, and the meters that lost its counters or its report.
  truth: Map<Int, Map<Flow, Usage>> = Map(),
  dropped: Map<(Int, Flow), Total> = Map(),
  spoiled: Map<Int, List<MeterId>> = Map(),
  // Periods that a stray could still be counted in, at an exit with a slower clock, when its entry
  // had already reported them. No meter can tell, as README.md says.
  exposed: Set<Int> = Set(),
  // The flow and the entry of each stray, by the period that its exit counted it in.
  strays: Map<Int, List<(Flow, Int)>> = Map(),
}

fn run(
  timing: Timing,
  seed: u64,
  excess_delay: Int = 0,
  fault: Fault = :resets,
  routed_flows: Int = 0,
) -> Network {
  length = timing.period_length()
  schedule = Schedule.new(length * 1us, timing.max_delay * 1us, timing.max_skew * 1us)
  routers = List.filled_by(router_count, number => Router {
    entry: Entry.new(number, schedule, flow_count, moment(-length)),
    exit: Exit.new(number, schedule, flow_count, moment(-length)),
  })

  meters = routers.map(router => router.entry.id()) + routers.map(router => router.exit.id())
  ledger = Ledger.new(schedule, meters, 0, max_wait: 4 * length * 1us)
  var network = Network {
    timing,
    schedule,
    excess_delay,
    fault,
    rng: random.new(seed),
    routers,
    ledger,
  }

  for flow in 0..routed_flows { network.reroute(flow, -1) }
  for _ in 0..(period_count + 5) * length { network.step() }
  network.cycles.push(network.ledger.end_cycle())
  expect network.outcomes.size >= period_count
  network
}

fn Network.step(edit self) {
  for number in 0..router_count {
    // Clocks jump about within the skew, even backward.
    @routers[number].clock = @tick + @rng.between(0, @timing.max_skew)
    if @tick < @routers[number].corrected_at {
      @misread_meters(number)
      continue
    }

    if @routers[number].error != 0 { @correct_clock(number) }
    @read_meters(number)
    if @rng.below(60 * @timing.period_length()) != 0 { continue }
    match @fault {
      :resets => @reset_a_meter(number)
      :wrong_clocks => @upset_clock(number)
    }
  }

  // Routes change at any time at which all the clocks agree on the period.
  period = @tick / @timing.period_length()
  if period == (@tick + @timing.max_skew) / @timing.period_length() {
    for flow in @routes.keys() {
      if @rng.below(4 * @timing.period_length()) == 0 { @reroute(flow, period) }
    }
  }

  for _ in 0..@rng.below(3) { @send_packet() }
  @deliver_packets()
  @update_ledger()
  @tick += 1
}

fn Network.reroute(edit self, flow: Flow, from: Int) {
  route = Route { from, entry: @rng.below(router_count), exit: @rng.below(router_count) }
  @ledger.set_route(flow, [:entry(route.entry), :exit(route.exit)], from)
  @routes.get_or_insert(flow, []).push(route)
}

fn Network.spoil(edit self, period: Int, meters: [MeterId]) {
  @spoiled.get_or_insert(period, []).extend(meters)
}

// Whether a meter that lost its counters or its report was on the flow's route at any time in the
// period.
fn Network.is_spoiled_for(self, flow: Flow, period: Int) -> Bool {
  @spoiled.get(period) is some(bad) and @may_use_any(flow, period, bad)
}

// Whether a stray was counted in this period, though its entry wasn't on its flow's route then. No
// ledger can tell, as README.md says.
fn Network.has_unseen_stray(self, period: Int) -> Bool {
  strays = @strays.get(period) else return false
  strays.any(((flow, entry)) => not @may_use_any(flow, period, [:entry(entry)]))
}

fn Network.may_use_any(self, flow: Flow, period: Int, meters: [MeterId]) -> Bool {
  routes = @routes.get(flow) else return true
  for i, route in routes {
    is_in_use = route.from <= period <= (routes.get(i + 1)?.from else period)
    if is_in_use and (meters.has(:entry(route.entry)) or meters.has(:exit(route.exit))) {
      return true
    }
  }

  false
}

fn Network.read_meters(edit self, number: Int) {
  now = moment(@routers[number].clock)
  for period in @routers[number].next_to_read..=@schedule.last_drained(now) {
    @post(@routers[number].entry.report(period, now))
    @post(@routers[number].exit.report(period, now))
    @routers[number].next_to_read = period + 1
  }
}

// A router doesn't know that its clock is wrong, and reads whichever period seems to have drained.
fn Network.misread_meters(edit self, number: Int) {
  edit router = @routers[number]
  now = router.now()
  period = @schedule.last_drained(now)
  if router.misread == period { return }
  router.misread = period

  // A clock that has stepped back may ask for a period whose color has been used again.
  reports = [
    router.entry.report(period, now) catch :overwritten { return },
    router.exit.report(period, now) catch :overwritten { return },
  ]

  for report in reports {
    @mail.push((@tick + @rng.below(3 * @timing.period_length()), report))
  }
}

// Reports are lost, repeated and reordered.
fn Network.post(edit self, report: Report) {
  copies = if @rng.chance(0.01) { 0 } else { @rng.between(1, 2) }
  if copies == 0 { @spoil(report.period, [report.meter]) }
  for _ in 0..copies {
    @mail.push((@tick + @rng.below(3 * @timing.period_length()), report))
  }
}

fn Network.reset_a_meter(edit self, number: Int) {
  edit router = @routers[number]
  now = moment(router.clock)
  how = @rng.below(4)
  match how {
    0 => router.entry.reset(now)
    1 => router.exit.reset(now)
    2 => router.entry = Entry.new(number, @schedule, flow_count, now)
    else => router.exit = Exit.new(number, @schedule, flow_count, now)
  }

  margin = if how < 2 { @timing.max_skew } else { @timing.max_delay + 2 * @timing.max_skew }
  last_spoiled = (router.clock + margin) / @timing.period_length()
  meter: MeterId = if how % 2 == 0 { :entry(number) } else { :exit(number) }
  for period in router.next_to_read..=last_spoiled { @spoil(period, [meter]) }
}

// The router's clock goes far out, perhaps in a restart, and stays so for up to a period. If the
// run has time to recover, it may last for four, so that its meters report figures.
fn Network.upset_clock(edit self, number: Int) {
  length = @timing.period_length()
  edit router = @routers[number]
  distance = @rng.between(6 * length, if @rng.chance(0.5) { 12 * length } else { 1 << 50 })
  router.error = if @rng.chance(0.5) { distance } else { -distance }
  is_long = @tick < (period_count - 4) * length and @rng.chance(0.5)
  router.corrected_at = @tick + @rng.between(1, if is_long { 4 * length } else { length })
  if @rng.chance(0.5) { router.restart(number, @schedule) }

  // It may spoil fewer than these, depending on how soon its meters are next called.
  corrected_in = (router.corrected_at + @timing.max_skew) / length
  for period in router.next_to_read..=corrected_in + 2 {
    @spoil(period, [:entry(number), :exit(number)])
  }
}

// The clock is put right, perhaps in a restart.
fn Network.correct_clock(edit self, number: Int) {
  edit router = @routers[number]
  router.error = 0
  if @rng.chance(0.5) { router.restart(number, @schedule) }
}

// Each packet has its own overhead.
fn Network.send_packet(edit self) {
  flow: Flow = @rng.below(flow_count)
  size = @rng.between(41, 90)
  packet = if @rng.chance(0.5) { ipv4_packet(size) } else { ipv6_packet(size) }
  var frame = with_headroom(packet) + @rng.bytes(@rng.below(4))

  route: Route? = @routes.get(flow)?.last()
  entry = route?.entry else @rng.below(router_count)
  edit router = @routers[entry]
  sent_size = router.entry.admit(edit frame, flow, backbone(), router.now()) catch :late {
    // From one wrong time to another, a clock may step back by less than a leap.
    expect router.error != 0
    return
  }

  frame.truncate(sent_size)
  is_stray = router.error != 0
  period = router.clock / @timing.period_length()
  if is_stray and @schedule.last_drained(moment(@tick)) < router.next_to_read - 1 {
    @exposed.add(router.next_to_read - 1)
  }

  record(edit @truth.get_or_insert(period, Map()).get_or_insert(flow, Usage {}).entered, size)

  if @rng.chance(0.2) {
    record(edit @dropped.get_or_insert((period, flow), Total {}), size)
    return
  }

  arrives = @tick + @rng.between(0, @timing.max_delay + @excess_delay)
  if @rng.chance(0.5) { frame = detoured(frame, @rng.below(3)) }
  @trips.push(Trip {
    arrives,
    entry,
    router: route?.exit else @rng.below(router_count),
    frame,
    packet,
    flow,
    period,
    is_stray,
  })
}

fn Network.deliver_packets(edit self) {
  for trip in @trips {
    if trip.arrives != @tick { continue }
    edit router = @routers[trip.router]
    delivery = router.exit.deliver(trip.frame, router.now()) catch :late {
      expect @excess_delay > 0 or trip.is_stray or router.error != 0
      record(edit @dropped.get_or_insert((trip.period, trip.flow), Total {}), trip.packet.size)
      continue
    }

    expect delivery.packet == trip.packet and delivery.flow == trip.flow
    if trip.is_stray {
      @strays.get_or_insert(delivery.period, []).push((trip.flow, trip.entry))
    }

    record(edit @truth[trip.period][trip.flow].delivered, trip.packet.size)
  }

  tick = @tick
  @trips.retain(trip => trip.arrives > tick)
}

fn record(edit total: Total, size: Int) {
  total.packets += 1
  total.bytes += size
}

fn Network.update_ledger(edit self) {
  for (arrives, report) in @mail {
    if arrives != @tick { continue }
    @ledger.submit(report, moment(@tick)) catch reason {
      expect match reason {
        :period_closed => report.period < @outcomes.size
        :early => @fault is :wrong_clocks
        :wrong_schedule | :not_enrolled => false
      }
    }
  }

  tick = @tick
  @mail.retain(((arrives, _)) => arrives > tick)

  // A cycle may end at any time, even while reports are waiting.
  if @rng.below(8 * @timing.period_length()) == 0 { @cycles.push(@ledger.end_cycle()) }
  while @ledger.close_next(moment(tick)) is some(closed) {
    expect closed.period == @outcomes.size
    @outcomes.push(closed)
  }
}

fn Network.true_usage(self, flow: Flow, periods: [Int]) -> Usage {
  usages = periods.map(period => (@truth.get(period) else Map()).get(flow) else Usage {})
  Usage {
    entered: sum_of(usages.map(usage => usage.entered)),
    delivered: sum_of(usages.map(usage => usage.delivered)),
  }
}

fn sum_of(totals: [Total]) -> Total {
  Total { packets: totals.sum(total => total.packets), bytes: totals.sum(total => total.bytes) }
}

// The flows that settled have their true figures, and the others have none.
fn Network.expect_exact(self, closed: ClosedPeriod) {
  truth = @truth.get(closed.period) else Map()
  expect closed.flows == truth.filter((flow, _) => closed.doubts_about(flow).is_empty())
  for flow, usage in closed.flows {
    expect usage.lost() == (@dropped.get((closed.period, flow)) else Total {})
  }
}

test "a period is exact, unless it lost a counter or a report" (timing: Timing, seed: u64) {
  network = run(timing, seed)
  for period, outcome in network.outcomes {
    expect outcome.is_settled() == not network.spoiled.has(period)
    network.expect_exact(outcome)
  }
}

test "a flow that keeps to its route is exact, unless a meter on it is bad" (
  timing: Timing,
  seed: u64,
) {
  network = run(timing, seed, routed_flows: flow_count - 1)
  for period, outcome in network.outcomes {
    expect outcome.strayed().is_empty()
    for flow in 0..flow_count {
      expect outcome.doubts_about(flow).is_empty() == not network.is_spoiled_for(flow, period)
    }

    network.expect_exact(outcome)
  }
}

test "wrong clocks void only nearby periods, and the rest are exact" (timing: Timing, seed: u64) {
  network = run(timing, seed, fault: :wrong_clocks, routed_flows: each(0, flow_count - 1))
  for period, outcome in network.outcomes {
    if network.exposed.has(period) { continue }
    expect outcome.is_settled() or network.spoiled.has(period)
    if not network.has_unseen_stray(period) { network.expect_exact(outcome) }
  }
}

test "a statement bills just what was delivered in unspoiled periods" (timing: Timing, seed: u64) {
  network = run(timing, seed, routed_flows: each(0, flow_count - 1))
  periods = List.filled_by(network.outcomes.size, period => Int(period))
  var next_period = 0
  for cycle in network.cycles {
    expect cycle.first_period == next_period
    next_period = cycle.end_period

    covered = periods[cycle.first_period..cycle.end_period]
    for flow in 0..flow_count {
      whole = covered.filter(period => not network.is_spoiled_for(flow, period))
      spoiled = covered.filter(period => network.is_spoiled_for(flow, period))
      statement = cycle.statement(flow)
      expect statement.usage == network.true_usage(flow, whole)
      expect unverified_periods(statement) == spoiled
    }
  }

  expect next_period == periods.size
}

test "delays past the bound never bill more than was delivered" (
  timing: Timing,
  seed: u64,
  excess: u8,
) {
  excess_delay = 1 + Int(excess) % (3 * timing.period_length())
  network = run(timing, seed, excess_delay, routed_flows: each(0, flow_count - 1))
  for flow in 0..flow_count {
    expect network.cycles.sum(cycle => cycle.statement(flow).usage.delivered.bytes)
      <= network.true_usage(flow, network.truth.keys()).delivered.bytes
  }
}

test "the simulated network has losses, several cycles, and both kinds of period" {
  network = run(Timing { max_delay: 5, max_skew: 2, slack: 0 }, 1)
  expect network.outcomes.count(outcome => outcome.is_settled()) >= 15
  expect not network.spoiled.is_empty() and not network.dropped.is_empty()
  expect network.cycles.size > 1
}

test "with routes, the simulated network bills flows in periods that have a bad meter" {
  network = run(Timing { max_delay: 5, max_skew: 2, slack: 0 }, 1, routed_flows: flow_count - 1)
  expect network.outcomes.any(outcome => not outcome.is_settled() and not outcome.flows.is_empty())
  expect network.routes.all((_, routes) => routes.size > 2)
}
