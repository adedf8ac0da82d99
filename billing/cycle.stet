// Adds closed periods up into statements.

import ../metering/schedule { Period, Schedule }
import ../metering/tunnel { Flow }
import ./closed_period { ClosedPeriod }
import ./doubt { Doubt, doubts_on }
import ./doubt_timeline { DoubtTimeline, has_exact_doubts }
import ./meter_doubts { MeterDoubts }
import ./routes { Route, Routes }
import ./statement { Statement, UnverifiedRun }
import ./timeline { FlowTimelines }
import ./usage { Usage, usage_of }

// A run of consecutive periods, such as a month's. It keeps one total for each flow.
pub type Cycle {
  pub readonly schedule: Schedule,
  pub readonly first_period: Period,
  // The first period that it doesn't cover.
  pub readonly end_period: Period,
  pub readonly flows: Map<Flow, Usage> = Map(),
  // A bad meter is recorded once for all flows, and a statement works out what it meant for one.
  meter_doubts: MeterDoubts = MeterDoubts.new(),
  // The periods in which loss couldn't explain a flow's counts.
  inconsistent: FlowTimelines<Bool> = FlowTimelines.new(),
  // The periods in which a flow strayed, at least where that gave it more reasons.
  strays: FlowTimelines<Bool> = FlowTimelines.new(),
  // These go on past `end_period`, and the next cycle inherits them.
  internal readonly routes: Routes = Routes.new(),
}
  claim @first_period <= @end_period
  claim every flow: Flow, period: Int {
    @first_period <= period < @end_period
      or (@meter_doubts.at(period).is_empty()
        and @inconsistent.at(flow, period) is none
        and @strays.at(flow, period) is none)
  }

internal fn Cycle.new(schedule: Schedule, first_period: Period) -> Cycle {
  Cycle { schedule, first_period, end_period: first_period }
}

// The empty cycle that follows this one.
internal fn Cycle.next(self) -> Cycle {
  claim result.is_empty_at(@schedule, @end_period)
  claim every flow: Flow, period: Period {
    period < @end_period or identical(result.routes.of(flow, period), @routes.of(flow, period))
  }

  var next = Cycle { ..Cycle.new(@schedule, @end_period), routes: @routes }
  next.routes.forget_before(@end_period)
  next
}

internal fn Cycle.set_route(edit self, flow: Flow, take route: Route, from: Period) {
  claim @has_same_past(old self)

  @routes.set(flow, route, from, first_open: @end_period)
}

internal fn Cycle.remove_route(edit self, flow: Flow, from: Period) {
  claim @has_same_past(old self)

  @routes.remove(flow, from, first_open: @end_period)
}

internal fn Cycle.add_period(edit self, closed: ClosedPeriod) {
  proved require closed.period == @end_period and identical(closed.routes, @routes)

  claim @is_after_adding(old self, closed)

  add_usage(edit @flows, closed.flows)
  @meter_doubts.add(closed.period, closed.meter_doubts)
  add_inconsistent(edit @inconsistent, closed)
  add_strays(edit @strays, closed)
  @end_period += 1
}

fn add_usage(edit totals: Map<Flow, Usage>, flows: Map<Flow, Usage>) {
  claim every flow: Flow {
    is_sum(usage_of(totals, flow), usage_of(old totals, flow), usage_of(flows, flow))
  }

  for flow, usage in flows {
    invariant every other: Flow {
      spec added = if _rest.has(other) { Usage {} } else { usage_of(flows, other) }
      is_sum(usage_of(totals, other), usage_of(old totals, other), added)
    }

    totals.get_or_insert(flow, Usage {}).add(usage)
  }
}

fn add_inconsistent(edit inconsistent: FlowTimelines<Bool>, closed: ClosedPeriod) {
  proved require inconsistent.is_over_by(closed.period)

  claim every flow: Flow, period: Int {
    spec is_added = period == closed.period and closed.inconsistent.has(flow)
    inconsistent.at(flow, period)
      == if is_added { true } else { (old inconsistent).at(flow, period) }
  }

  for flow in closed.inconsistent {
    invariant every other: Flow, period: Int {
      spec is_added =
        period == closed.period and closed.inconsistent.has(other) and not _rest.has(other)
      inconsistent.at(other, period)
        == if is_added { true } else { (old inconsistent).at(other, period) }
    }

    inconsistent.add(flow, closed.period, closed.period + 1, true)
  }
}

// Straying that gives a flow no more reasons is left out, unless it just extends a run. So a flow
// that strays around a dead meter takes no room, however often it does.
fn add_strays(edit strays: FlowTimelines<Bool>, closed: ClosedPeriod) {
  proved require strays.is_over_by(closed.period)

  claim every flow: Flow, period: Int {
    if period != closed.period or not closed.strays.has(flow) {
      strays.at(flow, period) == (old strays).at(flow, period)
    } else {
      strays.at(flow, period) is not none or not has_doubt_off_route(closed, flow)
    }
  }

  for flow in closed.strays {
    invariant every other: Flow, period: Int {
      if period != closed.period or not closed.strays.has(other) or _rest.has(other) {
        strays.at(other, period) == (old strays).at(other, period)
      } else {
        strays.at(other, period) is not none or not has_doubt_off_route(closed, other)
      }
    }

    if strays.at(flow, closed.period - 1) is not none or has_doubt_off_route(closed, flow) {
      strays.add(flow, closed.period, closed.period + 1, true)
    }
  }
}

fn has_doubt_off_route(closed: ClosedPeriod, flow: Flow) -> Bool {
  route = closed.routes.of(flow, closed.period)
  closed.meter_doubts.any(doubt => not doubt.is_on(route))
}

pub fn Cycle.statement(self, flow: Flow) -> Statement {
  claim result.usage == usage_of(@flows, flow)
  claim every period: Period { result.doubts_in(period) == @doubts_about(flow, period) }
  claim every i, run in result.unverified {
    run.first_period < run.end_period
      and not run.doubts.is_empty()
      and (i == 0 or result.unverified[i - 1].end_period <= run.first_period)
  }

  claim result.flow == flow and result.schedule == @schedule
  claim result.start == @schedule.start_of(@first_period)
  claim result.end == @schedule.start_of(@end_period)

  Statement {
    flow,
    schedule: @schedule,
    start: @schedule.start_of(@first_period),
    end: @schedule.start_of(@end_period),
    usage: @flows.get(flow) else Usage {},
    unverified: @unverified(flow).runs.map(run => {
      UnverifiedRun { first_period: run.first, end_period: run.end, doubts: run.value }
    }),
  }
}

// The flow's reasons in each period in which it has any.
fn Cycle.unverified(self, flow: Flow) -> DoubtTimeline {
  claim every period: Int {
    has_exact_doubts(result, period, @doubts_about(flow, period))
  }

  var unverified = DoubtTimeline.new(), first: Int = @first_period
  while first < @end_period {
    invariant every period: Int {
      period >= first or has_exact_doubts(unverified, period, @doubts_about(flow, period))
    }

    // Only the meters' doubts change from `first` up to `end`.
    end = @next_change(flow, first)
    if @inconsistent.at(flow, first) is not none {
      unverified.add(first, end, [:inconsistent(flow)])
    } else {
      @meter_doubts.list_in(edit unverified, @route_in_force(flow, first), first, end)
    }

    first = end
  }

  unverified
}

// A flow has no route in a period in which it strayed.
fn Cycle.route_in_force(self, flow: Flow, period: Int) -> read Route? {
  if @strays.at(flow, period) is none { @routes.of(flow, period) } else { none }
}

// The next period in which a flow's route may differ, or whether it strayed or was inconsistent.
fn Cycle.next_change(self, flow: Flow, period: Int) -> Int {
  claim result <= @end_period and (result > period or @end_period <= period)
  claim every later in period..result {
    identical(@route_in_force(flow, later), @route_in_force(flow, period))
      and identical(@inconsistent.at(flow, later), @inconsistent.at(flow, period))
  }

  route_ends = @routes.next_change(flow, period, limit: @end_period)
  straying_ends = @strays.next_change(flow, period, limit: route_ends)
  @inconsistent.next_change(flow, period, limit: straying_ends)
}

// The claims above are written in terms of these definitions, which are never compiled.

// Why a flow is unverified in a period. It's empty if the flow settled.
internal spec fn Cycle.doubts_about(self, flow: Flow, period: Int) -> [Doubt] {
  if @inconsistent.at(flow, period) is not none { return [Doubt.inconsistent(flow)] }
  doubts_on(@route_in_force(flow, period), @meter_doubts.at(period))
}

// It covers the same periods, and every flow has the same totals and reasons.
internal spec fn Cycle.has_same_past(self, before: Cycle) -> Bool {
  @schedule == before.schedule
    and @first_period == before.first_period
    and @end_period == before.end_period
    and identical(@flows, before.flows)
    and every flow: Flow, period: Period {
      @doubts_about(flow, period) == before.doubts_about(flow, period)
    }
}

internal spec fn Cycle.is_empty_at(self, schedule: Schedule, period: Period) -> Bool {
  @schedule == schedule
    and @first_period == period
    and @end_period == period
    and @flows.is_empty()
    and every flow: Flow, other: Period { @doubts_about(flow, other).is_empty() }
}

// One more period is covered. Each flow gains just its usage and its reasons in that period.
internal spec fn Cycle.is_after_adding(self, before: Cycle, closed: ClosedPeriod) -> Bool {
  @schedule == before.schedule
    and @first_period == before.first_period
    and @end_period == before.end_period + 1
    and identical(@routes, before.routes)
    and (every flow: Flow {
      is_sum(usage_of(@flows, flow), usage_of(before.flows, flow), usage_of(closed.flows, flow))
    })
    and every flow: Flow, period: Period {
      if period == before.end_period {
        @doubts_about(flow, period) == closed.doubts_about(flow)
      } else {
        @doubts_about(flow, period) == before.doubts_about(flow, period)
      }
    }
}

spec fn is_sum(sum: Usage, a: Usage, b: Usage) -> Bool {
  sum.entered.packets == a.entered.packets + b.entered.packets
    and sum.entered.bytes == a.entered.bytes + b.entered.bytes
    and sum.delivered.packets == a.delivered.packets + b.delivered.packets
    and sum.delivered.bytes == a.delivered.bytes + b.delivered.bytes
}
