// Runs the package in a simulated network that knows the fate of every packet, and compares the
// ledger with that. Periods are only microseconds long, so that packets often land on their edges.

import delivered { Cycle, Entry, Exit, Flow, Ledger, Outcome, Report, Schedule, Total, Usage }
import random
import ./helpers { backbone, detoured, ipv4_packet, ipv6_packet, with_headroom }

const router_count = 3
const flow_count = 4
const period_count = 30

// These are all in ticks of one microsecond.
type Ticks = Int where 0 <= it <= 6
data Timing { max_delay: Ticks, max_skew: Ticks, slack: Ticks }

fn Timing.period_length(self) -> Int { @max_delay + 2 * @max_skew + 1 + @slack }

fn moment(tick: Int) -> Moment { Moment.epoch() + tick * 1us }

data Router { entry: Entry, exit: Exit, clock: Int = 0, next_to_read: Int = 0 }
data Trip { arrives: Int, router: Int, frame: List<u8>, packet: List<u8>, flow: Flow, period: Int }

type Network {
  timing: Timing,
  schedule: Schedule,
  // How much longer than the stated bound a packet may really take.
  excess_delay: Int,
  rng: random.Rng,
  routers: List<Router>,
  ledger: Ledger,
  tick: Int = 0,
  trips: List<Trip> = [],
  mail: List<(Int, Report)> = [],
  outcomes: List<Outcome> = [],
  cycles: List<Cycle> = [],
  // What really happened in each period, and the periods that lost a counter or a report.
  truth: Map<Int, Map<Flow, Usage>> = Map(),
  dropped: Map<(Int, Flow), Total> = Map(),
  spoiled: Set<Int> = Set(),
}

fn run(timing: Timing, seed: u64, excess_delay: Int = 0) -> Network {
  length = timing.period_length()
  schedule = Schedule.new(length * 1us, timing.max_delay * 1us, timing.max_skew * 1us)
  routers = List.filled_by(router_count, number => Router {
    entry: Entry.new(number, schedule, flow_count, moment(-length)),
    exit: Exit.new(number, schedule, flow_count, moment(-length)),
  })

  meters = routers.map(router => router.entry.id()) + routers.map(router => router.exit.id())
  ledger = Ledger.new(schedule, meters, 0, max_wait: 4 * length * 1us)
  var network = Network { timing, schedule, excess_delay, rng: random.new(seed), routers, ledger }
  for _ in 0..(period_count + 5) * length { network.step() }
  network.cycles.push(network.ledger.end_cycle())
  expect network.outcomes.size >= period_count
  network
}

fn Network.step(edit self) {
  for number in 0..router_count {
    // Clocks jump about within the skew, even backward.
    @routers[number].clock = @tick + @rng.between(0, @timing.max_skew)
    @read_meters(number)
    if @rng.below(60 * @timing.period_length()) == 0 { @reset_a_meter(number) }
  }

  for _ in 0..@rng.below(3) { @send_packet() }
  @deliver_packets()
  @update_ledger()
  @tick += 1
}

fn Network.read_meters(edit self, number: Int) {
  now = moment(@routers[number].clock)
  for period in @routers[number].next_to_read..=@schedule.last_drained(now) {
    @post(@routers[number].entry.report(period, now))
    @post(@routers[number].exit.report(period, now))
    @routers[number].next_to_read = period + 1
  }
}

// Reports are lost, repeated and reordered.
fn Network.post(edit self, report: Report) {
  copies = if @rng.chance(0.01) { 0 } else { @rng.between(1, 2) }
  if copies == 0 { @spoiled.add(report.period) }
  for _ in 0..copies {
    @mail.push((@tick + @rng.below(3 * @timing.period_length()), report))
  }
}

fn Network.reset_a_meter(edit self, number: Int) {
  edit router = @routers[number]
  now = moment(router.clock)
  match @rng.below(4) {
    0 => router.entry.reset(now)
    1 => router.exit.reset(now)
    2 => router.entry = Entry.new(number, @schedule, flow_count, now)
    else => router.exit = Exit.new(number, @schedule, flow_count, now)
  }

  last_begun = (router.clock + @timing.max_skew) / @timing.period_length()
  for period in router.next_to_read..=last_begun { @spoiled.add(period) }
}

// Each packet takes a route of its own, with its own overhead.
fn Network.send_packet(edit self) {
  flow: Flow = @rng.below(flow_count)
  size = @rng.between(41, 90)
  packet = if @rng.chance(0.5) { ipv4_packet(size) } else { ipv6_packet(size) }
  var frame = with_headroom(packet) + @rng.bytes(@rng.below(4))

  edit router = @routers[@rng.below(router_count)]
  frame.truncate(router.entry.admit(edit frame, flow, backbone(), moment(router.clock)))
  period = router.clock / @timing.period_length()
  record(edit @truth.get_or_insert(period, Map()).get_or_insert(flow, Usage {}).entered, size)

  if @rng.chance(0.2) {
    record(edit @dropped.get_or_insert((period, flow), Total {}), size)
    return
  }

  arrives = @tick + @rng.between(0, @timing.max_delay + @excess_delay)
  if @rng.chance(0.5) { frame = detoured(frame, @rng.below(3)) }
  @trips.push(Trip { arrives, router: @rng.below(router_count), frame, packet, flow, period })
}

fn Network.deliver_packets(edit self) {
  for trip in @trips {
    if trip.arrives != @tick { continue }
    edit router = @routers[trip.router]
    delivery = router.exit.deliver(trip.frame, moment(router.clock)) catch :late {
      expect @excess_delay > 0
      continue
    }

    expect delivery.packet == trip.packet and delivery.flow == trip.flow
    record(edit @truth[trip.period][trip.flow].delivered, trip.packet.size)
  }

  tick = @tick
  @trips.retain(trip => trip.arrives > tick)
}

fn record(edit total: Total, size: Int) {
  total.packets += 1
  total.bytes += size
}

fn Network.update_ledger(edit self) {
  for (arrives, report) in @mail {
    if arrives != @tick { continue }
    @ledger.submit(report) catch :period_closed { expect report.period < @outcomes.size }
  }

  tick = @tick
  @mail.retain(((arrives, _)) => arrives > tick)

  // A cycle may end at any time, even while reports are waiting.
  if @rng.below(8 * @timing.period_length()) == 0 { @cycles.push(@ledger.end_cycle()) }
  while @ledger.close_next(moment(tick)) is some(closed) {
    expect closed.period == @outcomes.size
    @outcomes.push(closed.outcome)
  }
}

fn Network.true_usage(self, flow: Flow, periods: [Int]) -> Usage {
  usages = periods.map(period => (@truth.get(period) else Map()).get(flow) else Usage {})
  Usage {
    entered: sum_of(usages.map(usage => usage.entered)),
    delivered: sum_of(usages.map(usage => usage.delivered)),
  }
}

fn sum_of(totals: [Total]) -> Total {
  Total { packets: totals.sum(total => total.packets), bytes: totals.sum(total => total.bytes) }
}

test "a period is exact, unless it lost a counter or a report" (timing: Timing, seed: u64) {
  network = run(timing, seed)
  for period, outcome in network.outcomes {
    expect (outcome is :unverified(_)) == network.spoiled.has(period)
    :settled(flows) = outcome else continue
    expect flows == (network.truth.get(period) else Map())
    for flow, usage in flows {
      expect usage.lost() == (network.dropped.get((period, flow)) else Total {})
    }
  }
}

test "a statement bills just what was delivered in unspoiled periods" (timing: Timing, seed: u64) {
  network = run(timing, seed)
  periods = List.filled_by(network.outcomes.size, period => Int(period))
  var next_period = 0
  for cycle in network.cycles {
    expect cycle.first_period == next_period
    next_period = cycle.end_period

    covered = periods[cycle.first_period..cycle.end_period]
    whole = covered.filter(period => not network.spoiled.has(period))
    spoiled = covered.filter(period => network.spoiled.has(period))
    for flow in 0..flow_count {
      statement = cycle.statement(flow)
      expect statement.usage == network.true_usage(flow, whole)
      expect statement.unverified.map(period => Int(period)) == spoiled
    }
  }

  expect next_period == periods.size
}

test "delays past the bound never bill more than was delivered" (
  timing: Timing,
  seed: u64,
  excess: u8,
) {
  network = run(timing, seed, excess_delay: 1 + Int(excess) % (3 * timing.period_length()))
  for flow in 0..flow_count {
    expect network.cycles.sum(cycle => cycle.statement(flow).usage.delivered.bytes)
      <= network.true_usage(flow, network.truth.keys()).delivered.bytes
  }
}

test "the simulated network has losses, several cycles, and both kinds of period" {
  network = run(Timing { max_delay: 5, max_skew: 2, slack: 0 }, 1)
  expect network.outcomes.count(outcome => outcome is :settled(_)) >= 15
  expect not network.spoiled.is_empty() and not network.dropped.is_empty()
  expect network.cycles.size > 1
}
