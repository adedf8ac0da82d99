// Runs the package in a simulated network that knows the fate of every packet, and compares the
// ledger with that. Periods are only microseconds long, so that packets often land on their edges.

import delivered {
  ClosedPeriod, Cycle, Entry, Exit, Flow, Ledger, MeterId, Report, Schedule, Total, Usage,
}
import random
import ./helpers { backbone, detoured, ipv4_packet, ipv6_packet, unverified_periods, with_headroom }

const router_count = 3
const flow_count = 4
const period_count = 30

// These are all in ticks of one microsecond.
type Ticks = Int where 0 <= it <= 6
data Timing { max_delay: Ticks, max_skew: Ticks, slack: Ticks }

fn Timing.period_length(self) -> Int { @max_delay + 2 * @max_skew + 1 + @slack }

fn moment(tick: Int) -> Moment { Moment.epoch() + tick * 1us }

// What goes wrong with the routers.
type Fault = resets | wrong_clocks

// The ways for a meter to lose its counters while its clock is right.
type Wipe = reset_entry | reset_exit | restart_entry | restart_exit

// The times that an entry was given in its successful calls: the last, and the highest since it was
// made or last leapt.
data CallTimes { last: Moment, highest: Moment }

fn CallTimes.new(made: Moment) -> CallTimes { CallTimes { last: made, highest: made } }

fn CallTimes.is_leap(self, now: Moment, schedule: Schedule) -> Bool {
  max(now - @last, @last - now) > schedule.period_length * 3
}

fn CallTimes.add(edit self, now: Moment, schedule: Schedule) {
  @highest = if @is_leap(now, schedule) { now } else { max(@highest, now) }
  @last = now
}

// Whether the clock has gone back by more than the skew, but by too little for a leap.
fn CallTimes.has_stepped_back(self, now: Moment, schedule: Schedule) -> Bool {
  @highest - now > schedule.max_skew and not @is_leap(now, schedule)
}

data Router {
  entry: Entry,
  exit: Exit,
  entry_calls: CallTimes,
  clock: Int = 0,
  // How far its meters' time is from `clock`, until the tick at which that's put right.
  error: Int = 0,
  corrected_at: Int = 0,
  next_to_read: Int = 0,
  // The last period that was read by a wrong clock.
  misread: Int? = none,
  refused_count: Int = 0,
}

fn Router.now(self) -> Moment { moment(@clock + @error) }

fn Router.restart_entry(edit self, number: Int, schedule: Schedule) {
  @entry = Entry.new(number, schedule, flow_count, @now())
  @entry_calls = CallTimes.new(@now())
}

fn Router.restart(edit self, number: Int, schedule: Schedule) {
  @restart_entry(number, schedule)
  @exit = Exit.new(number, schedule, flow_count, @now())
}

fn Router.reset_entry(edit self, schedule: Schedule) {
  @entry.reset(@now())
  @entry_calls.add(@now(), schedule)
}

fn Router.read_entry(edit self, period: Int, schedule: Schedule) -> Report {
  report = @entry.report(period, @now())
  @entry_calls.add(@now(), schedule)
  report
}

// Returns false if the entry refuses the packet. It may only do so when its clock has gone from one
// wrong time back to another, by less than a leap.
fn Router.admit(edit self, edit frame: List<u8>, flow: Flow, schedule: Schedule) -> Bool {
  size = @entry.admit(edit frame, flow, backbone(), @now()) catch :late {
    expect @error != 0 and @entry_calls.has_stepped_back(@now(), schedule)
    @refused_count += 1
    return false
  }

  @entry_calls.add(@now(), schedule)
  frame.truncate(size)
  true
}

// A customer's packet that an entry admitted. `period` is the one that it really entered in.
data Packet {
  bytes: List<u8>,
  flow: Flow,
  entry: Int,
  period: Int,
  // Whether a wrong clock chose its color.
  is_miscolored: Bool,
}

data Trip { packet: Packet, frame: List<u8>, exit: Int, arrives: Int }

// A flow keeps to one entry and one exit, from some time in this period until its next route.
data Route { from: Int, entry: Int, exit: Int }

type Network {
  timing: Timing,
  schedule: Schedule,
  // How much longer than the stated bound a packet may really take.
  excess_delay: Int,
  fault: Fault,
  rng: random.Rng,
  routers: List<Router>,
  ledger: Ledger,
  // Each flow's routes so far. A flow that has none sends each packet its own way.
  routes: Map<Flow, List<Route>> = Map(),
  tick: Int = 0,
  trips: List<Trip> = [],
  mail: List<(Int, Report)> = [],
  outcomes: List<ClosedPeriod> = [],
  cycles: List<Cycle> = [],
  // What really happened in each period, and the meters that lost its counters or its report.
  truth: Map<Int, Map<Flow, Usage>> = Map(),
  dropped: Map<(Int, Flow), Total> = Map(),
  spoiled: Map<Int, List<MeterId>> = Map(),
  // Periods that a miscolored packet could still be counted in, at an exit with a slower clock,
  // when its entry had already reported them. No meter can tell, as README.md says.
  exposed: Set<Int> = Set(),
  // The miscolored packets that were delivered, by the period that their exit counted them in.
  miscolored: Map<Int, List<Packet>> = Map(),
}

fn run(
  timing: Timing,
  seed: u64,
  excess_delay: Int = 0,
  fault: Fault = :resets,
  routed_flows: Int = 0,
) -> Network {
  length = timing.period_length()
  schedule = Schedule.new(length * 1us, timing.max_delay * 1us, timing.max_skew * 1us)
  routers = List.filled_by(router_count, number => Router {
    entry: Entry.new(number, schedule, flow_count, moment(-length)),
    exit: Exit.new(number, schedule, flow_count, moment(-length)),
    entry_calls: CallTimes.new(moment(-length)),
  })

  meters = routers.map(router => router.entry.id()) + routers.map(router => router.exit.id())
  ledger = Ledger.new(schedule, meters, 0, max_wait: 4 * length * 1us)
  var network = Network {
    timing,
    schedule,
    excess_delay,
    fault,
    rng: random.new(seed),
    routers,
    ledger,
  }

  for flow in 0..routed_flows { network.reroute(flow, -1) }
  for _ in 0..(period_count + 5) * length { network.step() }
  network.cycles.push(network.ledger.end_cycle())
  expect network.outcomes.size >= period_count
  network
}

fn Network.step(edit self) {
  for number in 0..router_count {
    // Clocks jump about within the skew, even backward.
    @routers[number].clock = @tick + @rng.between(0, @timing.max_skew)
    if @tick < @routers[number].corrected_at {
      @misread_meters(number)
      continue
    }

    if @routers[number].error != 0 { @correct_clock(number) }
    @read_meters(number)
    if @rng.below(60 * @timing.period_length()) != 0 { continue }
    match @fault {
      :resets => @wipe_a_meter(number)
      :wrong_clocks => @upset_clock(number)
    }
  }

  // Routes change at any time at which all the clocks agree on the period.
  period = @tick / @timing.period_length()
  if period == (@tick + @timing.max_skew) / @timing.period_length() {
    for flow in @routes.keys() {
      if @rng.below(4 * @timing.period_length()) == 0 { @reroute(flow, period) }
    }
  }

  for _ in 0..@rng.below(3) { @send_packet() }
  @deliver_packets()
  @update_ledger()
  @tick += 1
}

fn Network.reroute(edit self, flow: Flow, from: Int) {
  route = Route { from, entry: @rng.below(router_count), exit: @rng.below(router_count) }
  @ledger.set_route(flow, [:entry(route.entry), :exit(route.exit)], from)
  @routes.get_or_insert(flow, []).push(route)
}

fn Network.spoil(edit self, period: Int, meters: [MeterId]) {
  @spoiled.get_or_insert(period, []).extend(meters)
}

// Whether a meter that lost its counters or its report was on the flow's route at any time in the
// period.
fn Network.is_spoiled_for(self, flow: Flow, period: Int) -> Bool {
  @spoiled.get(period) is some(bad) and @may_use_any(flow, period, bad)
}

// The flows that had a miscolored packet counted in this period, though its entry wasn't on their
// route then. No ledger can tell, as README.md says.
fn Network.flows_with_unseen_wrong_color(self, period: Int) -> List<Flow> {
  packets = @miscolored.get(period) else return []
  packets
    .filter(packet => not @may_use_any(packet.flow, period, [:entry(packet.entry)]))
    .map(packet => packet.flow)
}

fn Network.may_use_any(self, flow: Flow, period: Int, meters: [MeterId]) -> Bool {
  routes = @routes.get(flow) else return true
  for i, route in routes {
    is_in_use = route.from <= period <= (routes.get(i + 1)?.from else period)
    if is_in_use and (meters.has(:entry(route.entry)) or meters.has(:exit(route.exit))) {
      return true
    }
  }

  false
}

fn Network.read_meters(edit self, number: Int) {
  now = moment(@routers[number].clock)
  for period in @routers[number].next_to_read..=@schedule.last_drained(now) {
    @post(@routers[number].read_entry(period, @schedule))
    @post(@routers[number].exit.report(period, now))
    @routers[number].next_to_read = period + 1
  }
}

// A router doesn't know that its clock is wrong, and reads whichever period seems to have drained.
fn Network.misread_meters(edit self, number: Int) {
  edit router = @routers[number]
  now = router.now()
  period = @schedule.last_drained(now)
  if router.misread == period { return }
  router.misread = period

  // A clock that has stepped back may ask for a period whose color has been used again.
  reports = [
    router.read_entry(period, @schedule) catch :overwritten { return },
    router.exit.report(period, now) catch :overwritten { return },
  ]

  for report in reports {
    @mail.push((@tick + @rng.below(3 * @timing.period_length()), report))
  }
}

// Reports are lost, repeated and reordered.
fn Network.post(edit self, report: Report) {
  copies = if @rng.chance(0.01) { 0 } else { @rng.between(1, 2) }
  if copies == 0 { @spoil(report.period, [report.meter]) }
  for _ in 0..copies {
    @mail.push((@tick + @rng.below(3 * @timing.period_length()), report))
  }
}

fn Network.wipe_a_meter(edit self, number: Int) {
  edit router = @routers[number]
  now = moment(router.clock)
  wipe = Wipe.all[@rng.below(Wipe.all.size)]
  match wipe {
    :reset_entry => router.reset_entry(@schedule)
    :reset_exit => router.exit.reset(now)
    :restart_entry => router.restart_entry(number, @schedule)
    :restart_exit => router.exit = Exit.new(number, @schedule, flow_count, now)
  }

  is_reset = wipe is :reset_entry | :reset_exit
  margin = if is_reset { @timing.max_skew } else { @timing.max_delay + 2 * @timing.max_skew }
  last_spoiled = (router.clock + margin) / @timing.period_length()
  meter = if wipe is :reset_entry | :restart_entry { router.entry.id() } else { router.exit.id() }
  for period in router.next_to_read..=last_spoiled { @spoil(period, [meter]) }
}

// The router's clock goes far out, perhaps in a restart, and stays so for up to a period. If the
// run has time to recover, it may last for four, so that its meters report figures.
fn Network.upset_clock(edit self, number: Int) {
  length = @timing.period_length()
  edit router = @routers[number]
  distance = @rng.between(6 * length, if @rng.chance(0.5) { 12 * length } else { 1 << 50 })
  router.error = if @rng.chance(0.5) { distance } else { -distance }
  is_long = @tick < (period_count - 4) * length and @rng.chance(0.5)
  router.corrected_at = @tick + @rng.between(1, if is_long { 4 * length } else { length })
  if @rng.chance(0.5) { router.restart(number, @schedule) }

  // It may spoil fewer than these, depending on how soon its meters are next called.
  corrected_in = (router.corrected_at + @timing.max_skew) / length
  for period in router.next_to_read..=corrected_in + 2 {
    @spoil(period, [:entry(number), :exit(number)])
  }
}

// The clock is put right, perhaps in a restart.
fn Network.correct_clock(edit self, number: Int) {
  edit router = @routers[number]
  router.error = 0
  if @rng.chance(0.5) { router.restart(number, @schedule) }
}

fn Network.send_packet(edit self) {
  flow: Flow = @rng.below(flow_count)
  size = @rng.between(41, 90)
  bytes = if @rng.chance(0.5) { ipv4_packet(size) } else { ipv6_packet(size) }
  var frame = with_headroom(bytes) + @rng.bytes(@rng.below(4))

  entry = @current_route(flow)?.entry else @rng.below(router_count)
  edit router = @routers[entry]
  if not router.admit(edit frame, flow, @schedule) { return }

  period = router.clock / @timing.period_length()
  packet = Packet { bytes, flow, entry, period, is_miscolored: router.error != 0 }
  @record_entry(packet)
  if @rng.chance(0.2) { @record_drop(packet) } else { @start_trip(packet, frame) }
}

fn Network.current_route(self, flow: Flow) -> Route? { @routes.get(flow)?.last() }

// Each packet has its own delay and overhead.
fn Network.start_trip(edit self, packet: Packet, take frame: List<u8>) {
  arrives = @tick + @rng.between(0, @timing.max_delay + @excess_delay)
  if @rng.chance(0.5) { frame = detoured(frame, @rng.below(3)) }
  exit = @current_route(packet.flow)?.exit else @rng.below(router_count)
  @trips.push(Trip { packet, frame, exit, arrives })
}

fn Network.deliver_packets(edit self) {
  tick = @tick
  for trip in @trips.filter(trip => trip.arrives == tick) { @end_trip(trip) }
  @trips.retain(trip => trip.arrives > tick)
}

fn Network.end_trip(edit self, trip: Trip) {
  packet = trip.packet
  edit router = @routers[trip.exit]
  delivery = router.exit.deliver(trip.frame, router.now()) catch :late {
    expect @excess_delay > 0 or packet.is_miscolored or router.error != 0
    @record_drop(packet)
    return
  }

  expect delivery.packet == packet.bytes and delivery.flow == packet.flow
  @record_delivery(packet, counted_in: delivery.period)
}

fn Network.record_entry(edit self, packet: Packet) {
  edit flows = @truth.get_or_insert(packet.period, Map())
  record(edit flows.get_or_insert(packet.flow, Usage {}).entered, packet)

  last_reported = @routers[packet.entry].next_to_read - 1
  if packet.is_miscolored and @schedule.last_drained(moment(@tick)) < last_reported {
    @exposed.add(last_reported)
  }
}

fn Network.record_drop(edit self, packet: Packet) {
  record(edit @dropped.get_or_insert((packet.period, packet.flow), Total {}), packet)
}

fn Network.record_delivery(edit self, packet: Packet, counted_in: Int) {
  record(edit @truth[packet.period][packet.flow].delivered, packet)
  if packet.is_miscolored { @miscolored.get_or_insert(counted_in, []).push(packet) }
}

fn record(edit total: Total, packet: Packet) {
  total.packets += 1
  total.bytes += packet.bytes.size
}

fn Network.update_ledger(edit self) {
  for (arrives, report) in @mail {
    if arrives != @tick { continue }
    @ledger.submit(report, moment(@tick)) catch reason {
      expect match reason {
        :period_closed => report.period < @outcomes.size
        :early => @fault is :wrong_clocks
        :wrong_schedule | :not_enrolled => false
      }
    }
  }

  tick = @tick
  @mail.retain(((arrives, _)) => arrives > tick)

  // A cycle may end at any time, even while reports are waiting.
  if @rng.below(8 * @timing.period_length()) == 0 { @cycles.push(@ledger.end_cycle()) }
  while @ledger.close_next(moment(tick)) is some(closed) {
    expect closed.period == @outcomes.size
    @outcomes.push(closed)
  }
}

fn Network.true_usage(self, flow: Flow, periods: [Int]) -> Usage {
  usages = periods.map(period => (@truth.get(period) else Map()).get(flow) else Usage {})
  Usage {
    entered: sum_of(usages.map(usage => usage.entered)),
    delivered: sum_of(usages.map(usage => usage.delivered)),
  }
}

fn sum_of(totals: [Total]) -> Total {
  Total { packets: totals.sum(total => total.packets), bytes: totals.sum(total => total.bytes) }
}

// The flows that settled have their true figures, unless they're excused, and the others have none.
fn Network.expect_exact(self, closed: ClosedPeriod, excused: [Flow] = []) {
  truth = @truth.get(closed.period) else Map()
  checked = closed.flows.filter((flow, _) => not excused.has(flow))
  expect checked
    == truth.filter((flow, _) => closed.doubts_about(flow).is_empty() and not excused.has(flow))
  for flow, usage in checked {
    expect usage.lost() == (@dropped.get((closed.period, flow)) else Total {})
  }
}

test "a period is exact, unless it lost a counter or a report" (timing: Timing, seed: u64) {
  network = run(timing, seed)
  for period, outcome in network.outcomes {
    expect outcome.is_settled() == not network.spoiled.has(period)
    network.expect_exact(outcome)
  }
}

test "a flow that keeps to its route is exact, unless a meter on it is bad" (
  timing: Timing,
  seed: u64,
) {
  network = run(timing, seed, routed_flows: flow_count - 1)
  for period, outcome in network.outcomes {
    expect outcome.strayed().is_empty()
    for flow in 0..flow_count {
      expect outcome.doubts_about(flow).is_empty() == not network.is_spoiled_for(flow, period)
    }

    network.expect_exact(outcome)
  }
}

fn Network.expect_exact_despite_wrong_clocks(self) {
  for period, outcome in @outcomes {
    if @exposed.has(period) { continue }
    expect outcome.is_settled() or @spoiled.has(period)
    @expect_exact(outcome, excused: @flows_with_unseen_wrong_color(period))
  }
}

test "wrong clocks void only nearby periods, and the rest are exact" (timing: Timing, seed: u64) {
  network = run(timing, seed, fault: :wrong_clocks, routed_flows: each(0, flow_count - 1))
  network.expect_exact_despite_wrong_clocks()
}

// Random runs seldom need either exception, so a long search found the seeds of these two tests.
test "an entry whose wrong clock steps back refuses packets, and the rest are exact" {
  network = run(Timing { max_delay: 4, max_skew: 2, slack: 1 }, 36_670, fault: :wrong_clocks)
  expect network.routers.any(router => router.refused_count > 0)
  network.expect_exact_despite_wrong_clocks()
}

test "an unseen wrong color can change its own flow's figures, and the rest are exact" {
  timing = Timing { max_delay: 6, max_skew: 2, slack: 0 }
  network = run(timing, 3044, fault: :wrong_clocks, routed_flows: flow_count - 1)
  expect network.outcomes.any(outcome => {
    network.flows_with_unseen_wrong_color(outcome.period).any(flow => {
      outcome.flows.get(flow) is some(usage) and usage != network.true_usage(flow, [outcome.period])
    })
  })

  network.expect_exact_despite_wrong_clocks()
}

test "a statement bills just what was delivered in unspoiled periods" (timing: Timing, seed: u64) {
  network = run(timing, seed, routed_flows: each(0, flow_count - 1))
  periods = List.filled_by(network.outcomes.size, period => Int(period))
  var next_period = 0
  for cycle in network.cycles {
    expect cycle.first_period == next_period
    next_period = cycle.end_period

    covered = periods[cycle.first_period..cycle.end_period]
    for flow in 0..flow_count {
      whole = covered.filter(period => not network.is_spoiled_for(flow, period))
      spoiled = covered.filter(period => network.is_spoiled_for(flow, period))
      statement = cycle.statement(flow)
      expect statement.usage == network.true_usage(flow, whole)
      expect unverified_periods(statement) == spoiled
    }
  }

  expect next_period == periods.size
}

test "delays past the bound never bill more than was delivered" (
  timing: Timing,
  seed: u64,
  excess: u8,
) {
  excess_delay = 1 + Int(excess) % (3 * timing.period_length())
  network = run(timing, seed, excess_delay, routed_flows: each(0, flow_count - 1))
  for flow in 0..flow_count {
    expect network.cycles.sum(cycle => cycle.statement(flow).usage.delivered.bytes)
      <= network.true_usage(flow, network.truth.keys()).delivered.bytes
  }
}

test "the simulated network has losses, several cycles, and both kinds of period" {
  network = run(Timing { max_delay: 5, max_skew: 2, slack: 0 }, 1)
  expect network.outcomes.count(outcome => outcome.is_settled()) >= 15
  expect not network.spoiled.is_empty() and not network.dropped.is_empty()
  expect network.cycles.size > 1
}

test "with routes, the simulated network bills flows in periods that have a bad meter" {
  network = run(Timing { max_delay: 5, max_skew: 2, slack: 0 }, 1, routed_flows: flow_count - 1)
  expect network.outcomes.any(outcome => not outcome.is_settled() and not outcome.flows.is_empty())
  expect network.routes.all((_, routes) => routes.size > 2)
}
