// A ledger can't be saved, so README.md has a caller log its calls and replay them after a restart.

import delivered { Cycle, Flow, Ledger, MeterId, Period, Reading, Report, Statement }
import random
import ./helpers { counted, minutes, report_of }

const meters: List<MeterId> = [:entry(1), :exit(1), :exit(2)]
const flows: List<Flow> = [7, 8]

type Call =
  | enroll(MeterId, Period)
  | retire(MeterId, Period)
  | set_route(Flow, List<MeterId>, Period)
  | remove_route(Flow, Period)
  | submit(Report, Moment)
  | close_next(Moment)
  | end_cycle

// `log` has just the calls that changed the ledger.
type Caller { ledger: Ledger, ended: List<Cycle> = [], log: List<Call> = [] }

fn Caller.new(first_period: Period) -> Caller {
  Caller { ledger: Ledger.new(minutes(), meters, first_period, max_wait: 30s) }
}

fn Caller.make(edit self, call: Call) {
  match call {
    :enroll(meter, from) => @ledger.enroll(meter, from)
    :retire(meter, from) => @ledger.retire(meter, from)
    :set_route(flow, route, from) => @ledger.set_route(flow, route, from)
    :remove_route(flow, from) => @ledger.remove_route(flow, from)
    :submit(report, arrived) => @ledger.submit(report, arrived) catch _ { return }
    :close_next(now) => if @ledger.close_next(now) is none { return }
    :end_cycle => @ended.push(@ledger.end_cycle())
  }

  @log.push(call)
}

fn Caller.draw_call(self, edit rng: random.Rng) -> Call {
  meter = meters[rng.below(meters.size)]
  flow = flows[rng.below(flows.size)]
  period = @ledger.cycle.end_period + rng.between(-1, 2)
  now = minutes().drained_at(period) + rng.between(-2, 40) * 1s
  reading: Reading = if rng.chance(0.1) { :reset } else { counted(1, 100, flow) }
  match rng.below(24) {
    0 | 1 => :enroll(meter, period)
    2 => :retire(meter, period)
    3 | 4 => :set_route(flow, [:entry(1), :exit(rng.between(1, 2))], period)
    5 => :remove_route(flow, period)
    6 => :end_cycle
    7..=11 => :close_next(now)
    else => :submit(report_of(meter, period, reading), now)
  }
}

// Those of each cycle from this one on, including the running one.
fn Caller.statements(self, first_cycle: Int = 0) -> List<Statement> {
  cycles = @ended[first_cycle..] + [@ledger.cycle]
  cycles.flat_map(cycle => flows.map(flow => cycle.statement(flow)))
}

fn run(seed: u64) -> Caller {
  var caller = Caller.new(10), rng = random.new(seed)
  for _ in 0..200 { caller.make(caller.draw_call(edit rng)) }
  caller
}

test "replaying the log gives the same statements" (seed: u64) {
  before = run(seed)
  var after = Caller.new(10)
  for call in before.log { after.make(call) }
  expect after.statements() == before.statements()
}

test "a log that's cut at the end of a cycle gives the same later statements" (seed: u64) {
  before = run(seed)
  cut = before.log.find_where(call => call is :end_cycle) else return
  first_period = before.ended[0].end_period

  var after = Caller.new(first_period)
  for at, call in before.log {
    is_kept = match call {
      :submit(report, _) => report.period >= first_period
      :close_next(_) | :end_cycle => at > cut
      else => true
    }

    if is_kept { after.make(call) }
  }

  expect after.statements() == before.statements(first_cycle: 1)
}
